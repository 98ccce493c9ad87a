.hop:focus { outline: 2px solid var(--ring); outline-offset: -2px }

.server { font: 700 0.98rem/1.8rem var(--font-code) }
.lookalike .link { white-space: normal; text-align: start }
