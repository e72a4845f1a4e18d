.cloth { fill: var(--cloth); filter: drop-shadow(0 6px 28px #1fbf9a22) }
.wall { fill: none; stroke: var(--wall); stroke-width: 3; stroke-linejoin: round }

.ruler polyline { stroke: var(--wall); stroke-width: 1.5; opacity: 0.6 }
.ruler text { fill: var(--muted-foreground); text-anchor: middle; dominant-baseline: central }

#table { cursor: crosshair; touch-action: none }
#table.is-held { cursor: grabbing }
