@import "stet/look";

@palette { color: #38bdf8; gray: cool }

:root {
  --font-size: 14px;
  --radius: 8px;
  --night: #08111c;
  --panel: #0f1c2b;
  --line: #22364b;
  --ice: #6fd3ff;
  --gas: #ff9447;
  --twin: #c3a2ff;
  --truck: #e8cd7a;
  --alarm: #ff8585;
  --good: #6ee7b0;
  --isolated: #f5a3d0;
}

/* The console is always dark, whatever the device prefers. */
html, body { background: var(--night); font-variant-numeric: tabular-nums }

.dark {
  --background: var(--night);
  --card: var(--panel);
  --popover: #16283b;
  --secondary: #1e334a;
  --muted: #1a2d41;
  --accent: #274059;
  --border: var(--line);
}

/* Each stage has one color, wherever it's shown. */
.stage-cooling { --stage: var(--ice) }
.stage-pumping_out { --stage: var(--truck) }
.stage-melting { --stage: var(--gas) }
.stage-draining { --stage: var(--good) }
.stage-chilling { --stage: #93aaff }
.stage-isolated { --stage: var(--isolated) }

.panel {
  display: flex;
  flex-direction: column;
  gap: 12px;
  min-width: 0;
  padding: 16px;
  border: 1px solid var(--line);
  border-radius: 14px;
  background: var(--panel);
}

.panel > header {
  display: flex;
  flex-wrap: wrap;
  align-items: center;
  justify-content: space-between;
  gap: 4px 16px;
}

.panel h2 { margin: 0; font-size: 1.05rem }
.panel h3 { margin: 0; font-size: 0.875rem }
.panel p { margin: 0 }
.note { color: var(--muted-foreground); font-size: 0.8rem }

.paused svg * { animation-play-state: paused !important }

@media (prefers-reduced-motion: reduce) {
  svg * { animation: none !important }
}

.legend {
  display: flex;
  flex-wrap: wrap;
  gap: 2px 14px;
  margin: 0;
  padding: 0;
  color: var(--muted-foreground);
  font-size: 0.78rem;
  list-style: none;
}

.legend li { display: flex; align-items: center; gap: 6px; margin: 0 }
.swatch { width: 16px; height: 11px; border-radius: 3px }
