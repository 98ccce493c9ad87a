@import "stet/look";

@palette { color: #1f4e9c; gray: warm }

/* The colors are those of an airmail envelope. Each kind of wait has one, wherever it's drawn. */
:root {
  --font-heading: "Iowan Old Style", Charter, Georgia, "Liberation Serif", serif;
  --font-code: ui-monospace, "SF Mono", Consolas, "Liberation Mono", monospace;
  --font-size: 15px;
  --paper: light-dark(#f7f3ea, #17181c);
  --sheet: light-dark(#fffefb, #212329);
  --prompt: light-dark(#1f4e9c, #8fb4f5);
  --delay: light-dark(#b92f24, #ff8f80);
  --clock: light-dark(#7440b3, #c7a3f7);
  --hatch: repeating-linear-gradient(
    135deg,
    light-dark(#5a4a2a24, #ffffff1a) 0 1px,
    light-dark(#5a4a2a0d, #ffffff05) 1px 8px
  );
}

html, body { background: var(--paper) }
h1, h2, h3 { margin: 0; font-family: var(--font-heading) }
p { margin: 0 }

.kind-prompt { --tone: var(--prompt) }
.kind-delay { --tone: var(--delay) }
.kind-doubtful, .kind-disagreement { --tone: var(--clock) }

.panel {
  padding: 1.25rem;
  border: 1px solid var(--border);
  border-radius: 12px;
  background: var(--sheet);
}

.panel h2 { font-size: 1.3rem }

@media (max-width: 40rem) {
  .panel { padding: 1rem }
}
