.my-servers { --gap: 0.75rem }

.primary { height: auto; white-space: normal; overflow-wrap: anywhere }

.mine { margin-inline-start: auto }

.mine[aria-pressed="true"] {
  border-color: var(--prompt);
  background: var(--selected);
  color: var(--prompt);
}
