section { grid-column: 1 / -1 }
section :global(tr) { height: auto }
section :global(tr:not(:has([aria-current]))) { --row-background: var(--panel) }
section :global(th), section :global(td) { height: auto; padding: 6px; font-size: 0.82rem }
.alarm { color: var(--alarm) }
.what { white-space: normal }
