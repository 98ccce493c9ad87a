.inbox { --gap: 0.75rem; --code-min-height: 14rem; --code-max-height: 14rem }

@media (max-width: 62rem) {
  .inbox { --code-min-height: 7rem; --code-max-height: 7rem }
}
