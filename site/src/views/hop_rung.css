.hop:focus { outline: 2px solid var(--ring); outline-offset: -2px }

.body { padding-block: 0.7rem }
.row { gap: 0.1rem 0.5rem }
.server, .when strong { font: 700 0.98rem/1.8rem var(--font-code) }
.lookalike .link { white-space: normal; text-align: start }
.origin h3, .run h3 { font-size: 1.1rem; line-height: 1.8rem }
.written, .when small { color: var(--muted-foreground) }
.when { display: grid; align-content: start; padding-top: 0.7rem; text-align: end }

.node {
  position: relative;
  display: grid;
  place-items: center;
  min-width: 1.8rem;
  height: 1.8rem;
  margin-top: 0.7rem;
  border: 2px solid var(--prompt);
  border-radius: 1rem;
  background: var(--prompt);
  color: var(--sheet);
  font-size: 0.85rem;
  font-weight: 700;
}

.unverified .node { border-style: dashed; background: var(--sheet); color: var(--prompt) }

@media (max-width: 40rem) {
  .when { display: flex; gap: 0.5rem; align-items: baseline }
  .body { padding-top: 0 }
}
