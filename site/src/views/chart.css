figure { display: flex; flex: 1; flex-direction: column; min-width: 0; margin: 0 }

figcaption {
  display: flex;
  flex-wrap: wrap;
  align-items: baseline;
  justify-content: space-between;
  gap: 0 12px;
  margin: 0;
  color: inherit;
}

small { color: var(--muted-foreground); font-weight: 400 }
.legend { flex-basis: 100% }

.plot {
  position: relative;
  flex: 1;
  min-height: var(--plot-height, 64px);
  margin: 12px 14px 18px 28px;
  color: var(--muted-foreground);
  font-size: 0.7rem;
  touch-action: pan-y;
}

svg { position: absolute; inset: 0; width: 100%; height: 100%; overflow: visible }
path { fill: none; stroke: var(--pen); stroke-width: 1.6; stroke-linejoin: round; vector-effect: non-scaling-stroke }
.swatch { height: 3px; background: var(--pen) }

.pen-console { --pen: var(--ice) }
.pen-timers { --pen: var(--twin); stroke-width: 1.1 }
.pen-actual { --pen: #66788b; stroke-width: 3 }
.mark { --pen: var(--gas); stroke-width: 1; stroke-dasharray: 4 4 }
.cursor { --pen: white; stroke-width: 1 }

.level { position: absolute; inset-inline: 0; border-top: 1px solid var(--line) }
.level span { position: absolute; right: calc(100% + 6px); white-space: nowrap; translate: 0 -50% }
.time { position: absolute; top: calc(100% + 3px); white-space: nowrap; translate: -50% }
