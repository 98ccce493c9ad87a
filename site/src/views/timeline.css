.graph { --labels: min(17rem, 42%); position: relative; margin-block: 0.9rem 1.4rem }

.stop {
  display: block;
  width: 100%;
  height: 1.9rem;
  min-height: 0;
  padding: 0;
  border-radius: 0;
  font: 0.82rem var(--font-code);
  text-align: start;
}

.stop span {
  display: block;
  width: var(--labels);
  padding-inline: 0.5rem 1rem;
  overflow: hidden;
  text-overflow: ellipsis;
  white-space: nowrap;
}

.stop:hover span { text-decoration: underline }
.unverified { background: var(--hatch) }

svg {
  position: absolute;
  top: 0;
  left: var(--labels);
  width: calc(100% - var(--labels) - 1.25rem);
  height: 100%;
  overflow: visible;
  pointer-events: none;
}

text { fill: var(--muted-foreground); font-size: 0.75rem; text-anchor: middle }
.tick { stroke: var(--border) }
.leg { stroke: var(--tone); stroke-width: 2; stroke-linecap: round }
.leg.kind-delay { stroke-width: 5 }
.leg.kind-doubtful { stroke-dasharray: 7 5 }
.leg.kind-disagreement { stroke-width: 3; stroke-dasharray: 0 6 }
circle { fill: var(--prompt); stroke: var(--prompt); stroke-width: 2 }
.hollow { fill: var(--sheet) }

.legend {
  display: flex;
  flex-wrap: wrap;
  gap: 0.2rem 1rem;
  margin-block: 0;
  padding: 0;
  font-size: 0.82rem;
  color: var(--muted-foreground);
}

.legend li { display: flex; align-items: center; gap: 0.4rem; margin: 0 }
.legend li::before { content: ""; width: 1.2rem; border-top: 2px solid var(--tone) }
.legend .kind-delay::before { border-top-width: 5px }
.legend .kind-doubtful::before { border-top-style: dashed }
.legend .kind-disagreement::before { border-top: 3px dotted var(--tone) }

.legend .shading::before {
  height: 0.9rem;
  border: 1px solid var(--border);
  background: var(--hatch);
}

@media (max-width: 40rem) {
  text { font-size: 0.6rem }
}
