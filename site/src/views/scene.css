.bays {
  display: grid;
  grid-template-columns: repeat(3, 1fr);
  margin: 0;
  padding: 0;
  overflow-x: auto;
  border-radius: 10px;
}

.bay { min-width: 0; background: #0b1724 }
.picture { position: relative }
.picture > svg { display: block; width: 100%; height: auto }

/* This lies over its coil in the drawing. */
.coil {
  position: absolute;
  top: 11%;
  left: 1.5%;
  display: flex;
  align-items: end;
  justify-content: center;
  width: 47%;
  height: 44%;
  padding: 0 0 5px;
  border-radius: 10px;
}

.coil + .coil { left: 51.5% }
button.coil:hover { background: #ffffff0d }
.coil[aria-pressed=true] { background: #ffffff0a; box-shadow: inset 0 0 0 1.5px #ffffff8c }

.tag {
  padding: 2px 9px;
  border-radius: 99px;
  background: #08111ce0;
  font-size: 0.8rem;
  white-space: nowrap;
}

/* A repair's label can be wider than its coil. */
.stage-isolated .tag { border-radius: 11px; text-align: center; white-space: normal }

.tag b { color: var(--stage) }
.alarmed .tag { background: #8f1f26 }
.alarmed .tag b { color: inherit }
.jammed { display: inline; width: 12px; height: 12px; margin-left: 5px; vertical-align: -1px }

.footer { display: grid; grid-template-columns: 1fr auto; align-items: baseline; padding: 8px 14px 12px }
.footer .note { grid-column: 1 / -1 }
.bay + .bay .footer { border-left: 1px solid var(--line) }
.door-buttons { display: flex; flex-wrap: wrap; grid-column: 1 / -1; gap: 6px; margin-top: 8px }
.door-buttons [aria-pressed=true] { background: var(--truck); color: var(--night) }
.air { color: var(--ice); font-size: 1.05rem }
.air.warm { color: var(--alarm) }

.balance { display: flex; align-items: center; gap: 6px; font-size: 0.82rem }
.balance b, .flame { color: var(--gas) }
.balance.short { color: var(--alarm) }

@media (max-width: 760px) {
  .bays { grid-template-columns: repeat(3, 86%); scroll-snap-type: x mandatory }
  .bay { scroll-snap-align: center }
}
