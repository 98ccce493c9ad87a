.inbox { --gap: 0.75rem; --code-min-height: 14rem; --code-max-height: 14rem }
