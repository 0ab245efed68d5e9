.add-line { margin-top: 0.75rem }
.add-line :global(input) { width: 100%; max-width: none; min-height: 2.75rem }
small { margin-inline-start: auto; color: var(--muted-foreground) }
