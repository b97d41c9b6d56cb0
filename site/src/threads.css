.sewn { cursor: pointer }
.lifted { opacity: 0.3 }
.arrowhead { fill: #8a5c0c; stroke: #5d3c05; stroke-width: 0.02; stroke-linejoin: round }
.trailing { pointer-events: none }

.steps { color: var(--guide) }
.steps.too-far { color: var(--broken) }
.steps polyline { fill: none; stroke: currentcolor; stroke-width: 0.04 }
.steps text { fill: currentcolor; font-size: 0.34px; paint-order: stroke; stroke: var(--linen); stroke-width: 0.12 }

.chalk-stroke line { stroke: var(--chalk); stroke-width: 0.1; stroke-linecap: round; stroke-dasharray: 0 0.2 }
.chalk-stroke path { fill: var(--chalk); stroke: white; stroke-width: 0.03; stroke-linejoin: round }
