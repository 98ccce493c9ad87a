.page::before {
  content: "";
  display: block;
  height: 10px;
  background: repeating-linear-gradient(
    135deg,
    var(--delay) 0 22px,
    transparent 22px 38px,
    var(--prompt) 38px 60px,
    transparent 60px 76px
  );
}

.masthead, main {
  max-width: 84rem;
  margin-inline: auto;
  padding-inline: clamp(0.75rem, 3vw, 2rem);
}

.masthead {
  margin-block: 0;
  display: flex;
  flex-wrap: wrap;
  align-items: center;
  gap: 0.25rem 0.6rem;
  padding-block: 1.25rem;
}

.masthead :global(svg) { width: 1.7rem; height: 1.7rem; color: var(--delay) }
.masthead h1 { margin-inline-end: auto; font-size: 1.6rem }
.masthead p { color: var(--muted-foreground) }

/* The whole page takes a dropped file, and shows that only while one is held over it. */
.page :global(.drop-zone) {
  display: block;
  min-height: calc(100dvh - 6rem);
  padding: 0;
  border: none;
  text-align: start;
}

.page :global(.drop-zone.dropping) { outline: 3px dashed var(--prompt); outline-offset: -6px }

main {
  display: grid;
  grid-template-columns: minmax(0, 1fr);
  gap: 1rem 1.5rem;
  padding-bottom: 4rem;
}

@media (min-width: 62rem) {
  main { grid-template-columns: 24rem minmax(0, 1fr); align-items: start }
}

@media (min-width: 62rem) and (min-height: 46rem) {
  .inputs { position: sticky; top: 1rem }
}

@media print {
  .page { print-color-adjust: exact }
  .inputs { display: none }
  main { display: block }
}
