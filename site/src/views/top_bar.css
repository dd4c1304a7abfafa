header {
  position: sticky;
  top: 0;
  z-index: 5;
  display: flex;
  flex-wrap: wrap;
  align-items: center;
  gap: 8px 14px;
  padding: 12px 0;
  background: var(--night);
}

.logo { width: 34px; height: 34px; color: var(--ice) }
hgroup { flex: 1 1 260px; margin: 0 }
h1 { margin: 0; font-size: 1.3rem; line-height: 1.2 }
p { margin: 0 }
.clock { font-size: 1.6rem; font-weight: 600; white-space: nowrap }
.clock small { color: var(--muted-foreground); font-size: 0.85rem; font-weight: 400 }
.controls { display: flex; flex-wrap: wrap; align-items: center; gap: 8px }
.play { min-width: 6rem }

@media (max-width: 760px) {
  header { position: static }
  .clock { flex: 1 }
  .controls { flex-basis: 100%; order: 1 }
  .controls > button { flex: 1 }
  .segmented { flex-basis: 100%; order: 1 }
  .segmented button { flex: 1 }
}
