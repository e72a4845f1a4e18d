.presentation {
  --large: clamp(1.15rem, min(3vw, 4.8dvh), 4rem);
  position: fixed;
  inset: 0;
  display: grid;
  grid-template: auto minmax(0, 1fr) auto / minmax(0, 1fr);
  gap: 6px;
  padding: 12px 16px;
}

header { display: flex; align-items: baseline; justify-content: space-between; gap: 1em; font-size: var(--large) }
.caption { min-width: 0; font-size: inherit; line-height: 1.15; overflow-wrap: anywhere }
.place { margin: 0; color: var(--muted-foreground); font-variant-numeric: tabular-nums; line-height: 1.15; white-space: nowrap }

/* The pictures keep their shape. Two go side by side or one above the other, whichever is larger. */
.pictures { --strip: 0; display: flex; flex-wrap: wrap; place-content: center; gap: 12px; container-type: size }
.figure { --fitted: calc(100cqh / (2 / 3 + var(--strip))); width: min(100cqw, var(--fitted)); container-type: inline-size }
.has-both .figure { width: max(min(50cqw - 6.5px, var(--fitted)), min(100cqw, (100cqh - 12px) / (4 / 3 + var(--strip)))) }

/* This share of the table's width is set aside below it, for the figures. */
.has-table { --strip: 0.07 }
.has-both { --strip: 0.1 }

/* A path can be lost during a drag, so its line keeps its room, or the table would move. */
footer { display: flex; align-items: center; gap: 4px 24px }
.facts { flex: 1; min-height: 1lh; margin: 0; font-size: calc(0.7 * var(--large)); font-variant-numeric: tabular-nums; white-space: nowrap }
.facts strong { color: var(--tone) }
.controls { display: flex; flex: 0 1 52em; flex-wrap: wrap; align-items: center; gap: 8px 14px }
.controls :global(select) { width: auto; min-height: 0; height: 2rem; padding-block: 0 }
nav { display: flex; gap: 4px; margin-left: auto }

@media (width < 1240px) {
  footer { display: grid; grid-template-columns: minmax(0, 1fr) }
  .facts { font-size: max(1.1rem, 0.7 * var(--large)) }
}

@media (width < 460px) {
  .facts { align-content: end; min-height: 2lh; white-space: normal }
}
