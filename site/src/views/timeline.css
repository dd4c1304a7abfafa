.lanes { display: grid; flex: 1 }
.lane { display: grid; grid-template-columns: 262px 1fr; align-items: center; min-height: 24px }
.lane > .note { padding-left: 6px }
.door-lane { border-top: 1px solid var(--line) }

.turn { padding-left: 6px; font-size: 0.82rem }

.heading {
  display: grid;
  grid-template-columns: 20px 62px 44px 1fr;
  align-items: center;
  gap: 8px;
  min-height: 24px;
  margin-right: 6px;
  padding: 0 6px;
  border-radius: 5px;
  font-size: 0.8rem;
  white-space: nowrap;
}

.heading:hover, .heading[aria-pressed=true] { background: var(--muted) }
.heading b { color: var(--stage) }
.bar { position: relative; height: 7px; border-radius: 2px; background: var(--line) }
.fill { display: block; height: 100%; border-radius: 2px; background: #d8f2ff }
.notch { position: absolute; inset-block: -3px; width: 2px; background: var(--gas) }
.estimate { text-align: right }
.standing { color: var(--muted-foreground) }
.standing.danger { color: var(--alarm) }

.axis, .track { position: relative; height: 100% }
.axis > * { position: absolute; top: 3px; color: var(--muted-foreground); font-size: 0.75rem; translate: -50% }
.axis > b { color: var(--foreground) }
.track:focus-visible { outline: 1px solid var(--ice); outline-offset: -1px }
.past { position: absolute; inset-block: 0; border-right: 1px solid #ffffffa0; background: #00000038 }
.block { position: absolute; inset-block: 4px 6px; min-width: 3px; border-radius: 3px }

/* A block's hover card is placed by this, and is made to look like a tooltip. */
.anchor { display: block; height: 100% }

.block :global(.block-tip [role=dialog]) {
  width: max-content;
  min-width: 0;
  padding: 4px 8px;
  border: 0;
  border-radius: 6px;
  background: var(--foreground);
  color: var(--background);
  font-size: 0.82rem;
}

/* The pointer's tip takes the place of the keyboard's. */
.lanes:has(.block:hover [role=tooltip]) .block:not(:hover) :global(.block-tip) { display: none }

.kind-truck { background: #7d92a8 }
.kind-defrost { background: var(--gas) }
.kind-booked { border: 1.5px dashed var(--gas); background: #ff944722 }
.kind-manual { background: var(--good) }
.kind-isolated { background: repeating-linear-gradient(135deg, var(--isolated) 0 2px, #f5a3d022 2px 6px) }
.kind-repair { border-radius: 99px; background: var(--isolated) }
.block.kind-repair { inset-block: 8px 10px }
.swatch.kind-repair { height: 6px }
.kind-timer { inset-block: auto 1px; background: var(--twin) }
.block.kind-timer, .swatch.kind-timer { height: 3px }

/* A phone keeps each coil's name and estimate, and leaves the rest of the row to the time axis. */
@media (max-width: 760px) {
  .lane { grid-template-columns: 84px 1fr }
  .lane > .note { font-size: 0.7rem; line-height: 1.1 }
  .heading { grid-template-columns: 16px 1fr; gap: 4px; min-height: 32px }
  .corner { visibility: hidden }
  .bar, .standing, .axis > .minor { display: none }
}
