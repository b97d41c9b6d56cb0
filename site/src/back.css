.back {
  --hole: #bba884;
  --guide: #1f6fd0;
  --met: #22703f;
  --broken: #c01f2f;
  font-weight: 700;
  text-anchor: middle;
  user-select: none;
  touch-action: pinch-zoom;
}

.back :global(text) { dominant-baseline: central }

.rulers, .tool-needle { fill: #6f5d3e; font-weight: 400 }
.tool-chalk { fill: var(--chalk) }

/* A hint's circle may pass behind these. */
.rulers { paint-order: stroke; stroke: var(--linen); stroke-width: 0.14; stroke-linejoin: round }

.silhouette { fill: #8a6a2a; opacity: 0.09 }

.shadow { fill: none; stroke: #a99369; stroke-width: 0.05; stroke-linecap: round; stroke-linejoin: round }
.shadow line { stroke-dasharray: 0.12 0.11 }
