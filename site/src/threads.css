.sewn { cursor: pointer }
.lifted { opacity: 0.3 }
.arrowhead { fill: #8a5c0c; stroke: #5d3c05; stroke-width: 0.02; stroke-linejoin: round }
.trailing { pointer-events: none }
