.balls { pointer-events: none; color: white }
.twin { color: var(--twin) }
.ball { fill: currentColor; stroke: var(--night); stroke-width: 1.5 }
.twin .ball { r: 9px }
.tail { fill: none; stroke: currentColor; stroke-width: 2.5; stroke-linejoin: round; opacity: 0.24 }
.wedge { fill: #ffffff40; stroke: white; stroke-width: 1.5; stroke-linejoin: round }
.tangent { stroke: white; stroke-width: 1.5; stroke-dasharray: 5 4 }

.transport { display: flex; align-items: center; gap: 4px }

.readout {
  position: absolute;
  display: grid;
  margin: 0;
  color: var(--muted-foreground);
  font-size: 0.85rem;
  font-variant-numeric: tabular-nums;
  line-height: 1.3;
  pointer-events: none;
}

.readout strong { color: var(--foreground); font-size: 1rem; font-weight: 500 }
.count { left: 14px; top: 10px }
.verdict { left: 14px; bottom: 6px }
.gap { right: 14px; bottom: 6px; text-align: right }
.gap strong { color: var(--twin) }
.readout .chaotic { color: var(--chaos) }
.readout .orderly { color: var(--order) }

/* A small table has no room in its corners. */
@container (width < 560px) {
  .readout { position: static; display: flex; align-items: baseline; gap: 8px; padding: 1px 14px }
}
