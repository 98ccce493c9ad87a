.body { padding-block: 0.7rem }
.body > :global(.row) { gap: 0.1rem 0.5rem }
.when strong { font: 700 0.98rem/1.8rem var(--font-code) }
.written, .when small { color: var(--muted-foreground) }
.when { display: grid; align-content: start; padding-top: 0.7rem; text-align: end }

.node {
  position: relative;
  display: grid;
  place-items: center;
  min-width: 1.8rem;
  height: 1.8rem;
  margin-top: 0.7rem;
  border: 2px solid var(--prompt);
  border-radius: 1rem;
  background: var(--prompt);
  color: var(--sheet);
  font-size: 0.85rem;
  font-weight: 700;
}

.unverified .node { border-style: dashed; background: var(--sheet); color: var(--prompt) }

@media (max-width: 40rem) {
  .when { display: flex; gap: 0.5rem; align-items: baseline }
  .body { padding-top: 0 }
}
