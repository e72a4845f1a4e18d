.paper { fill: var(--night); stroke: #ffffff26 }
.tick { stroke: var(--muted-foreground) }
text { fill: var(--muted-foreground); text-anchor: middle; dominant-baseline: central }
text.angle { text-anchor: end }

#chart { cursor: crosshair; touch-action: none }
.start { fill: var(--cue); stroke: var(--night); stroke-width: 2.5; cursor: grab }
.latest { fill: none; stroke: white; stroke-width: 2.5; pointer-events: none }
.twin .latest { stroke: var(--twin); r: 13px }

.zoom > :global(*) { position: static }
.zoom :global(button) { width: 1.7rem; min-width: 0; height: 1.7rem; min-height: 0; padding: 0 }

.legend { display: flex; flex: 1; flex-wrap: wrap; gap: 0 14px; margin: 0; padding: 0; list-style: none }
.legend li { margin: 0; color: var(--muted-foreground); font-variant-numeric: tabular-nums; white-space: nowrap }
.legend li::before { content: ""; display: inline-block; width: 8px; height: 8px; margin-right: 6px; border-radius: 50% }
.own::before { background: var(--ball) }
.orderly::before { background: linear-gradient(90deg, #67e9a8, #8867e9) }
.chaotic::before { background: var(--chaos) }

/* Any larger, and an angle of three digits would reach its axis's name. */
@container (width < 460px) {
  text { font-size: 17px }
}

@container (width < 560px) {
  .legend { order: 1; flex-basis: 100% }
  .zoom { margin-left: auto }
}
