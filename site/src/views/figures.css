.readout {
  display: grid;
  margin: 0;
  color: var(--muted-foreground);
  font-variant-numeric: tabular-nums;
  line-height: 1.3;
  pointer-events: none;
}

.readout strong { color: var(--foreground); font-weight: 500 }
.readout .chaotic { color: var(--chaos) }
.readout .orderly { color: var(--order) }
.gap { text-align: right }
.gap strong { color: var(--twin) }
.loss strong { color: var(--cue); font-weight: 500 }

/* On the ordinary page. */
.in-corners { position: relative }
.in-corners .readout { font-size: 0.85rem }
.in-corners .readout strong { font-size: 1rem }
.loss-corner { margin: 0; line-height: 1.3; pointer-events: none }

@container (width >= 560px) {
  .in-corners > p { position: absolute }
  .in-corners .count { left: 14px; top: 10px }
  .in-corners .verdict { left: 14px; bottom: 6px }
  .in-corners .gap { right: 14px; bottom: 6px }
  .loss-corner { right: 14px; top: 10px; text-align: right }
  .loss-corner strong { display: block }
}

/* A small table has no room in its corners, so each figure has a line below it. */
@container (width < 560px) {
  .in-corners .readout { display: flex; align-items: baseline; gap: 8px; padding: 1px 14px }
  .loss-corner { padding-inline: 14px }
}

/* In a presentation, a wall can reach the table's corners. The strip's height is a share of the
   table's width, which presentation.css sets aside as --strip. It's the same whichever figures are
   showing, so the table never moves. */
.in-strip { display: grid; grid-template-columns: 11fr 16fr 7fr }
.in-strip .picture { grid-column: 1 / -1 }

.in-strip .readout {
  place-content: start;
  min-width: 0;
  height: calc(var(--strip) * 100cqw);
  padding-top: 0.5em;
  font-size: calc(var(--strip) * 29cqw);
  white-space: nowrap;
}

.in-strip .readout strong { font-size: 1.15em }
.in-strip .gap { justify-content: end }

/* On a smaller table, the figures would be too small to read. */
@container (width < 560px) {
  .in-strip:not(.beside-chart) .readout { display: none }
}

@container (width < 420px) {
  .beside-chart .readout { display: none }
}
