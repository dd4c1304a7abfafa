label { --owner: var(--ice); font-weight: 400 }
.timers { --owner: var(--twin) }
b { color: var(--owner) }
input { width: 100% }
