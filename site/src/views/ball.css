.balls { pointer-events: none; color: white }
.twin { color: var(--twin) }
.ball { fill: currentColor; stroke: var(--night); stroke-width: 1.5 }
.twin .ball { r: 9px }
.tail { fill: none; stroke: currentColor; stroke-width: 2.5; stroke-linejoin: round; opacity: 0.24 }
.wedge { fill: #ffffff40; stroke: white; stroke-width: 1.5; stroke-linejoin: round }
.tangent { stroke: white; stroke-width: 1.5; stroke-dasharray: 5 4 }

.transport { display: flex; align-items: center; gap: 4px }
