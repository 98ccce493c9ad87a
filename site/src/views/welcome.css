.welcome { padding: 0.5rem clamp(0rem, 2vw, 1.5rem) }

h2 { font-size: clamp(2rem, 4vw, 3rem); line-height: 1.08 }
h2 em { display: block; color: var(--delay) }
h3 { margin-block: 1.75rem 0.75rem; font-size: 1.15rem }

.lead { max-width: 38rem; margin-top: 0.9rem; font-size: 1.05rem; color: var(--muted-foreground) }

.samples { display: grid; grid-template-columns: repeat(auto-fit, minmax(17rem, 1fr)); gap: 1rem }

.envelope {
  display: grid;
  grid-template-columns: 1fr;
  gap: 0.1rem;
  padding: 0.75rem 0.9rem;
  border: 5px solid transparent;
  border-radius: 6px;
  background:
    linear-gradient(var(--sheet), var(--sheet)) padding-box,
    repeating-linear-gradient(
      135deg,
      var(--delay) 0 10px,
      var(--sheet) 10px 20px,
      var(--prompt) 20px 30px,
      var(--sheet) 30px 40px
    ) border-box;
  box-shadow: 0 1px 4px #0002;
  text-align: start;
  transition: rotate 0.15s, box-shadow 0.15s;
}

.envelope:hover { rotate: -1deg; box-shadow: 0 6px 16px #0003 }
.envelope strong { font: 700 1.25rem var(--font-heading) }

.postage {
  display: grid;
  place-items: center;
  justify-self: end;
  width: 2.6rem;
  height: 3rem;
  border: 2px dotted var(--prompt);
  background: var(--selected);
  color: var(--prompt);
  font-size: 1.3rem;
}

dl { display: flex; flex-wrap: wrap; gap: 0.75rem 2.5rem }
dt { font-weight: 600; color: var(--foreground) }
dd { margin: 0; color: var(--muted-foreground) }
