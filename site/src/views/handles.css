.handle { fill: var(--night); stroke: white; stroke-width: 3; cursor: grab; outline: none }
.handle:is(:hover, :focus-visible, .is-held) { fill: white; r: 10px }
.handle:focus-visible { stroke: var(--ring); stroke-width: 5 }

.amount { width: 2.6em; color: var(--foreground); font-variant-numeric: tabular-nums }
.dissolve { min-width: 10em }

/* The hint changes during a drag, so its height mustn't, or the table would move under the hand. */
.hint { margin: 0; color: var(--muted-foreground) }

@container (width < 560px) {
  .hint { flex-basis: 100%; height: 2lh }
}
