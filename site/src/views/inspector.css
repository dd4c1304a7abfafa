.stages { display: flex; gap: 4px; margin: 0; padding: 0; list-style: none }

.stages li {
  flex: auto;
  margin: 0;
  padding-top: 4px;
  border-top: 4px solid var(--line);
  color: var(--muted-foreground);
  font-size: 0.72rem;
  text-align: center;
  white-space: nowrap;
}

.stages [aria-current=step] { border-color: var(--stage); color: var(--stage) }

/* The sentence changes as the clock runs, and mustn't move the buttons below it. */
.why { min-height: 3lh; font-size: 0.82rem }
.why.alarm { color: var(--alarm) }

.jam { display: flex; flex-flow: row nowrap; align-items: center; gap: 12px; white-space: nowrap }
.jam select { flex: 1 }
.overrides { display: flex; flex-wrap: wrap; align-items: center; gap: 8px }
.overrides > button + label { margin-left: auto }
.repair { margin-left: 8px }

.figures { display: grid; grid-template-columns: repeat(3, 1fr); gap: 6px 10px; margin: 0 }
dt { color: var(--muted-foreground); font-size: 0.75rem; font-weight: 400 }
dd { margin: 0; font-size: 1rem; font-weight: 600 }
.inferred dd { color: var(--ice) }
