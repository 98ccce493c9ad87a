/* The rail is thick where time passed, and dotted where only the clocks moved. */
.kind-delay { --rail: 10px solid }
.kind-doubtful, .kind-disagreement { --rail: 4px dotted }

.amount, .body { padding-block: 0.5rem }
.amount { color: var(--tone); font-family: var(--font-code); text-align: end }
.meaning { color: var(--muted-foreground) }
.meaning strong { color: var(--tone) }

.kind-prompt .meaning strong { margin-inline-end: 0.4rem; font-weight: 400 }
.gap:not(.kind-prompt) .amount { align-self: center; font-weight: 700 }
.gap:not(.kind-prompt) .meaning strong { display: block }

.gap:not(.kind-prompt) .meaning {
  padding: 0.7rem 0.9rem;
  border-radius: 8px;
  background: color-mix(in srgb, var(--tone) 11%, var(--sheet));
  color: var(--foreground);
}

@media (max-width: 40rem) {
  .amount { padding-bottom: 0; text-align: start }
  .body { padding-top: 0.1rem }
}
