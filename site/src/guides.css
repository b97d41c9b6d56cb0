polyline { fill: none; stroke-linecap: round }

.diamond { fill: var(--guide); fill-opacity: 0.08; stroke: var(--guide); stroke-opacity: 0.45; stroke-width: 0.03 }
.diamond.exact { fill: none; stroke-opacity: 0.25; stroke-width: 0.22; stroke-linejoin: round }

.strand { opacity: 0.4; stroke: #e58a1f; stroke-width: 0.3 }
.strand .in-front { stroke-width: 0.16 }

.veil { fill: var(--linen); opacity: 0.62; stroke: none; pointer-events: none }
.loop { stroke: var(--broken); stroke-width: 0.13; pointer-events: none }
.loop .in-front { stroke-width: 0.1; stroke-dasharray: 0.1 0.2 }
.loop .closing { stroke-width: 0.19; animation: throb 0.45s 6 alternate }

/* A loop of one stitch lies right under its rival, so it's made wide enough to show. */
.single .in-front polyline { stroke-width: 0.42; stroke-linecap: butt; stroke-dasharray: 0.14 0.16; stroke-opacity: 0.55 }

/* Only the halo moves, so the circle never fades. It's pale enough for a hole to show against it. */
.hinted { fill: none; stroke: #0033cc; stroke-width: 0.11 }
.halo { fill: none; stroke: #5fdcff; stroke-opacity: 0.6; animation: swell 0.45s 4 alternate }
.mistake { opacity: 0.6; stroke: var(--broken); stroke-width: 0.42 }

.overfilled { fill: var(--broken); fill-opacity: 0.25; stroke: var(--broken); stroke-width: 0.08 }
.rival { color: var(--broken) }
.wrong-cross { color: var(--chalk) }
.arrow polyline { stroke: currentcolor; stroke-width: 0.13 }
.arrow path { fill: currentcolor; stroke: var(--linen); stroke-width: 0.04; stroke-linejoin: round }

@keyframes throb { to { opacity: 0.25 } }
@keyframes swell { to { stroke-width: 0.44 } }

@media (prefers-reduced-motion: reduce) {
  .loop .closing, .halo { animation: none }
}
