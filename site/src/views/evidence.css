.evidence {
  margin-top: 0.25rem;
  border: 1px solid var(--border);
  border-radius: 8px;
  background: var(--sheet);
  overflow: clip;
}

dl {
  display: flex;
  flex-wrap: wrap;
  gap: 0.6rem 2rem;
  margin: 0;
  padding: 0.75rem 0.9rem;
  border-bottom: 1px solid var(--border);
}

dd { margin: 0; font: 0.9rem var(--font-code) }
