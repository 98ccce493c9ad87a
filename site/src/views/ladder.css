.ladder { padding: 0 0 0.75rem; overflow: clip }
header { justify-content: space-between; padding: 1.25rem }

ol { margin: 0; padding: 0; list-style: none; overflow-wrap: anywhere }

/* Rungs and gaps share three columns, which are a time, the rail and a body. */
ol > :global(li) {
  display: grid;
  grid-template-columns: 7.5rem 3.5rem minmax(0, 1fr);
  margin: 0;
  padding-inline: 1rem 1.25rem;
}

ol :global(.unverified) { background: var(--hatch) }
ol :global(.body) { display: grid; gap: 0.3rem; align-content: center }
ol :global(.note) { padding: 0.7rem 0.9rem; border-radius: 8px; background: var(--warning-soft) }
ol :global(.note strong) { display: block; color: var(--warning) }

ol :global(.rail) { position: relative; display: grid; place-items: start center }
ol :global(li:first-child .rail::before) { top: 1.5rem }
ol :global(li:last-child .rail::before) { height: 1.5rem }

ol :global(.rail::before) {
  content: "";
  position: absolute;
  inset-block: 0;
  border-left: var(--rail, 2px solid) var(--tone, var(--prompt));
}

ol > li.border {
  display: flex;
  gap: 0.75rem;
  align-items: center;
  padding: 0.7rem 1.25rem;
  background: var(--prompt);
  color: var(--sheet);
}

.border :global(svg) { flex: none; width: 1.5rem; height: 1.5rem }

footer { margin-top: 0.75rem; padding: 1rem 1.25rem 0.25rem; border-top: 3px double var(--border) }
.sum { display: flex; flex-wrap: wrap; gap: 0 1rem; font-family: var(--font-code) }
.sum span { color: var(--tone) }

/* On a phone, each time moves above its body. */
@media (max-width: 40rem) {
  ol > :global(li) { grid-template-columns: 3rem minmax(0, 1fr); padding-inline: 0.25rem 0.75rem }
  ol :global(.rail) { grid-area: 1 / 1 / span 2 }
}
