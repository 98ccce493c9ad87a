.ladder { padding: 0 0 0.75rem; overflow: clip }
header { justify-content: space-between; padding: 1.25rem }
ol { margin: 0; padding: 0; list-style: none }

li {
  display: grid;
  grid-template-columns: 7.5rem 3.5rem minmax(0, 1fr);
  margin: 0;
  padding-inline: 1rem 1.25rem;
}

.body { display: grid; gap: 0.2rem; align-content: center; padding-block: 0.7rem; overflow-wrap: anywhere }
.server { font: 700 0.98rem/1.8rem var(--font-code) }
.written, .meaning { color: var(--muted-foreground) }

.when { display: grid; align-content: start; padding-top: 0.7rem; text-align: end }
.when strong { font: 700 0.98rem/1.8rem var(--font-code) }
.when small { color: var(--muted-foreground) }

/* The rail is solid where time passed, and dotted where only the clocks moved. */
.rail { position: relative; display: grid; place-items: start center }

.rail::before {
  content: "";
  position: absolute;
  inset-block: 0;
  border-left: 2px solid var(--tone, var(--prompt));
}

li:first-child .rail::before { top: 1.5rem }
li:last-child .rail::before { height: 1.5rem }

.node {
  position: relative;
  display: grid;
  place-items: center;
  width: 1.8rem;
  height: 1.8rem;
  margin-top: 0.7rem;
  border: 2px solid var(--prompt);
  border-radius: 50%;
  background: var(--prompt);
  color: var(--sheet);
  font-weight: 700;
}

.amount { align-self: center; color: var(--tone); font-family: var(--font-code); text-align: end }
.meaning strong { color: var(--tone) }

.gap.kind-prompt .body { padding-block: 0.2rem }
.gap.kind-prompt .meaning strong { font-weight: 400 }
.gap:not(.kind-prompt) .amount { font-weight: 700 }
.gap:not(.kind-prompt) .meaning strong { display: block }

.gap:not(.kind-prompt) .meaning {
  padding: 0.7rem 0.9rem;
  border-radius: 8px;
  background: color-mix(in srgb, var(--tone) 11%, var(--sheet));
  color: var(--foreground);
}

.gap.kind-delay .rail::before { border-left-width: 10px; border-radius: 5px }
.gap:is(.kind-doubtful, .kind-disagreement) .rail::before { border-left: 4px dotted var(--tone) }

.row { --gap: 0.5rem }

.unverified { background: var(--hatch) }
.hop:focus { outline: 2px solid var(--ring); outline-offset: -2px }
.unverified .node { border-style: dashed; background: var(--sheet); color: var(--prompt) }

.border { display: flex; gap: 0.75rem; align-items: center; padding: 0.7rem 1.25rem; background: var(--prompt); color: var(--sheet); overflow-wrap: anywhere }
.border :global(svg) { flex: none; width: 1.5rem; height: 1.5rem }

.note { margin-top: 0.25rem; padding: 0.7rem 0.9rem; border-radius: 8px; background: var(--warning-soft) }
.note strong { display: block; color: var(--warning) }

.origin h3 { font-size: 1.1rem; line-height: 1.8rem }

footer { margin-top: 0.75rem; padding: 1rem 1.25rem 0.25rem; border-top: 3px double var(--border) }
.sum { display: flex; flex-wrap: wrap; gap: 0 1rem; font-family: var(--font-code) }
.sum span { color: var(--tone) }

/* On a phone, each time moves above its rung. */
@media (max-width: 40rem) {
  li { grid-template-columns: 3rem minmax(0, 1fr); padding-inline: 0.25rem 0.75rem }
  .rail { grid-area: 1 / 1 / span 2 }
  .when { display: flex; gap: 0.5rem; align-items: baseline }
  .amount { text-align: start }
  .body { padding-top: 0.1rem }
}
