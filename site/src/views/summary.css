.outcome-delayed { --tone: var(--delay) }
.outcome-clocks { --tone: var(--clock) }
.outcome-prompt { --tone: var(--prompt) }
.outcome-unknown { --tone: var(--muted-foreground) }

.summary { overflow-wrap: anywhere }

.summary h2 {
  margin-block: 0.9rem 0.4rem;
  font-size: clamp(1.3rem, 2.4vw, 1.8rem);
  line-height: 1.2;
  outline: none;
}

.row { clear: both }
.detail { flex: 1 1 16rem }
.alert, .message-id { margin-top: 0.75rem }
.message-id bdi { font-family: var(--font-code) }

/* A message can have hundreds of recipients. */
.letter {
  display: -webkit-box;
  -webkit-box-orient: vertical;
  -webkit-line-clamp: 5;
  overflow: hidden;
  color: var(--muted-foreground);
}

.letter strong { display: block; color: var(--foreground) }

.postmark {
  float: right;
  display: flex;
  align-items: center;
  gap: 0.25rem;
  margin: 0 0 0.5rem 1rem;
  color: var(--tone);
  rotate: -9deg;
}

.postmark svg { width: 4rem; fill: none; stroke: currentColor; stroke-width: 1.5 }

.postmark span {
  display: grid;
  place-items: center;
  width: 7.6em;
  height: 7.6em;
  border: 5px double;
  border-radius: 50%;
  font: 700 0.85rem/1.2 var(--font-code);
  letter-spacing: 0.06em;
  text-align: center;
  text-transform: uppercase;
}

dl {
  display: flex;
  flex-wrap: wrap;
  gap: 0.75rem 2.5rem;
  margin: 1.1rem 0 0;
  padding-top: 1rem;
  border-top: 1px solid var(--border);
}

dd { margin: 0; font: 700 1.35rem var(--font-heading) }

@media (max-width: 40rem) {
  .postmark svg { display: none }
  .postmark span { font-size: 0.62rem }
  dl { display: grid; grid-template-columns: 1fr 1fr; column-gap: 1rem }
}
