polygon { vector-effect: non-scaling-stroke; stroke-linejoin: round }
.cloth { fill: var(--cloth); stroke: #cfe3dc80 }
.route { fill: none; stroke: var(--tone); stroke-width: 1.5 }
