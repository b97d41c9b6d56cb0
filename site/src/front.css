.front { --hole: #070b22 }

.stitches { filter: drop-shadow(0.03px 0.06px 0.04px rgb(0 0 0 / 0.7)) }

.miniature polyline { fill: none; stroke: var(--gold); stroke-width: 1.2px; vector-effect: non-scaling-stroke }

.silk { opacity: 0.5 }
.bare .silk { opacity: 0.14 }
.awake .silk { opacity: 1; transition: opacity 1.4s }
.silk-hatchling { --body: #2f9e6e; --wing: #e8843c; --belly: #e9d58a }
.silk-serpent { --body: #1f93b0; --wing: #e56a7a; --belly: #bfe8dc }
.silk-elder { --body: #8357b8; --wing: #d94f70; --belly: #d9bfe8 }
.silk-wyvern { --body: #4a78d8; --wing: #35b5a0; --belly: #cfe0f5 }
.silk-firedrake { --body: #c02a3e; --wing: #e2762f; --belly: #eab872 }

.body { fill: var(--body) }
.tone-shade { fill: color-mix(in oklab, var(--body) 76%, black) }
.tone-wing { fill: var(--wing) }
.tone-fold { fill: color-mix(in oklab, var(--wing) 82%, black) }
.tone-belly { fill: var(--belly) }
.tone-horn { fill: #f3e8c6 }

.eyelid { fill: none; stroke: #d9c27f; stroke-width: 0.07; stroke-linecap: round }
.bare .eyelid, .awake .eyelid { opacity: 0 }
.awake .eyelid { transition: opacity 0.3s 0.8s }

.eye { scale: 1 0 }
.awake .eye { scale: 1.15; transition: scale 0.4s 0.8s }
.eye path { fill: #ffe28a; stroke: #2a1a04; stroke-width: 0.04 }
.eye ellipse { fill: #1b1004 }

.spark { opacity: 0; fill: #ffcf5c; animation: rise 1.6s ease-out 4 }

@keyframes rise {
  from { opacity: 1 }
  to { fill: #ff5a2a; transform: translateY(-2px) }
}

@media (prefers-reduced-motion: reduce) {
  .spark { animation: none }
}
