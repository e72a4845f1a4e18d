.cue polyline { fill: none; stroke-linecap: round; stroke-linejoin: round; pointer-events: none }
.shadow { stroke: var(--night); stroke-width: 7; opacity: 0.7 }
.shaft { stroke: var(--cue); stroke-width: 3 }
.barbs { stroke: var(--night); stroke-width: 2.5 }

circle { fill: var(--cue); stroke: var(--night); stroke-width: 2; cursor: grab }
circle:hover { fill: white }

input { width: 5.3em }
