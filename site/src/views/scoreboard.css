.verdict { display: flex; align-items: center; gap: 12px; font-size: 0.82rem; line-height: 1.3 }
.verdict b { color: var(--good); font-size: 2.1rem; line-height: 1 }
.warmer b { color: var(--truck) }
.losing b { color: var(--alarm) }

section :global(tr) { --row-background: var(--panel); height: auto }
section :global(th), section :global(td) { height: auto; padding: 4px 6px; background: none; font-size: 0.82rem }
section :global(td:nth-child(2)) { color: var(--ice) }
section :global(td:nth-child(3)) { color: var(--twin) }
