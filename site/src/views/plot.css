.plot {
  display: grid;
  grid-template: "addresses field" minmax(0, 1fr) ". times" 1.9rem / var(--gutter) minmax(0, 1fr);
  --gutter: max(6rem, 2.25rem + 0.4rem * var(--label-length));
  flex: 1;
  min-height: 0;
  padding-right: 1rem;
  overflow-x: clip;
  user-select: none;
}

.field {
  grid-area: field;
  position: relative;
  overflow: clip;
  background: #0a0e16;
  box-shadow: 0 0 0 1px var(--border);
}

.tool-box { cursor: crosshair }
.tool-pan { cursor: grab }
.tool-pan:active { cursor: grabbing }

.box { position: absolute; outline: 1.5px solid white; box-shadow: 0 0 0 200vmax #0a0e1660 }
.layers { position: absolute; inset: 0; pointer-events: none }

.busy {
  position: absolute;
  inset: 0;
  display: flex;
  align-items: center;
  justify-content: center;
  gap: 0.6rem;
  margin: 0;
  background: #0a0e16b0;
}

canvas { position: absolute; max-width: none; image-rendering: pixelated }

.axis {
  position: relative;
  color: var(--muted-foreground);
  font-size: 0.7rem;
  font-variant-numeric: tabular-nums;
  white-space: nowrap;
}

.axis span { position: absolute }
.axis span::after { content: ""; position: absolute; background: currentColor }

.addresses { grid-area: addresses; cursor: ns-resize }
.addresses span { right: 0; padding-right: 9px; translate: 0 50% }
.addresses span::after { top: 50%; right: 0; width: 5px; height: 1px }

.addresses small {
  position: absolute;
  inset: 0 auto 0 0.4rem;
  font-size: inherit;
  text-align: center;
  writing-mode: vertical-rl;
  rotate: 180deg;
}

.times { grid-area: times; cursor: ew-resize }
.times span { padding-top: 7px; translate: -50% 0 }
.times span::after { top: 0; left: 50%; width: 1px; height: 5px }

/* A phone has no room for a margin, so the addresses are written over the plot's edge. */
@media (width < 36rem) {
  .plot { grid-template-columns: 1.5rem minmax(0, 1fr) }
  .addresses span { right: auto; left: 100%; padding: 0 0 0 7px; pointer-events: none }
  .addresses span::after { left: 0 }
  .addresses small { left: 0.2rem }
}
