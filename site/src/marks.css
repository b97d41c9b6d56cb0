.is-open { --verdict: var(--ink) }
.is-met { --verdict: var(--met) }
.is-broken { --verdict: var(--broken) }

.tint { fill: var(--verdict); fill-opacity: 0.13; stroke: var(--verdict); stroke-opacity: 0.3; stroke-width: 0.02 }
.tint.is-broken { fill-opacity: 0.25; stroke-opacity: 1; stroke-width: 0.05 }

.count {
  fill: var(--verdict);
  font-size: 0.46px;
  paint-order: stroke;
  stroke: var(--linen);
  stroke-width: 0.11;
  stroke-linejoin: round;
}

.hole { cursor: pointer; outline: none }
.cursor { fill: transparent }
.hole:focus-visible .cursor { stroke: #111; stroke-width: 0.07; stroke-dasharray: 0.16 0.1 }
.eyelet { fill: #5d4a28 }
.ring { fill: none; stroke: var(--ink); stroke-width: 0.05 }

.length circle { fill: var(--verdict) }
.length text { fill: white; font-size: 0.42px }
.length.is-open text { fill: var(--bead-number) }

.hole .bead { fill: var(--bead); stroke: var(--bead-edge); stroke-width: 0.035 }

.offered .ring { fill: var(--guide); fill-opacity: 0.2; stroke: var(--guide); stroke-width: 0.1 }
.held .bead { fill: #ffe9a6; stroke: #d9620a; stroke-width: 0.09 }

.chalk-mark circle { fill: var(--chalk) }
.chalk-mark path { stroke: white; stroke-width: 0.035; stroke-linecap: round }

.ring-cross { stroke: var(--chalk); stroke-width: 0.15 }
.crossed .ring { stroke-opacity: 0.3 }

/* A crossed ring's own marks would blur its cross. */
.crossed .chalk-mark { opacity: 0.3 }
