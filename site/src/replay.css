.glimmer { opacity: 0.4; stroke: #9fc4ff; stroke-width: 0.06; stroke-linecap: round; stroke-dasharray: 0.02 0.16 }

.tip .glimmer { opacity: 1; stroke-width: 0.09 }
.tip circle { fill: #fff8dc; filter: drop-shadow(0 0 0.2px #ffd970) }
.submerged circle { fill: #9fc4ff }
.submerged :global(.needle) { opacity: 0.3 }

.scrubber { display: grid; grid-template-columns: auto minmax(0, 1fr); gap: 0.2rem 0.7rem; align-items: center; width: 100% }
.scrubber span { grid-column: 1 / -1; color: var(--muted-foreground); font-variant-numeric: tabular-nums }
