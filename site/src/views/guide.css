.guide { width: 42rem; max-width: calc(100vw - 20px) }
h2 { margin: 0 }
h3 { margin: 14px 0 4px; color: var(--ice); font-size: 0.95rem }
ol, ul { margin: 0 }
