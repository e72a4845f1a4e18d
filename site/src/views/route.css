.chosen { pointer-events: none; stroke-linejoin: round }
.halo { fill: none; stroke: var(--night); stroke-width: 6; opacity: 0.6 }
.route { fill: none; stroke: var(--tone); stroke-width: 2.5 }
.mark { fill: var(--tone); stroke: var(--night); stroke-width: 2.5 }
