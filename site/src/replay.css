.glimmer { opacity: 0.4; stroke: #9fc4ff; stroke-width: 0.06; stroke-linecap: round; stroke-dasharray: 0.02 0.16 }

.tip .glimmer { opacity: 1; stroke-width: 0.09 }
.tip circle { fill: #fff8dc; filter: drop-shadow(0 0 0.2px #ffd970) }
.submerged circle { fill: #9fc4ff }
.submerged :global(.needle) { opacity: 0.3 }

.scrubber { gap: 0.2rem; width: 100% }
.scrubber span { color: var(--muted-foreground); font-weight: 400; font-variant-numeric: tabular-nums }
