.legend { display: grid; gap: 0.6rem; justify-items: start; font-size: 0.87rem }

ul { display: grid; gap: 0.55rem; margin: 0; padding: 0; list-style: none }

li {
  display: grid;
  grid-template-columns: 2.9rem 1fr;
  gap: 0.7rem;
  align-items: center;
  margin: 0;
  color: var(--muted-foreground);
  line-height: 1.35;
}

svg { width: 100%; border-radius: 0.4rem; background: var(--linen) }
text { fill: var(--bead-number); font-size: 13px; font-weight: 700; text-anchor: middle; dominant-baseline: central }
rect { fill: #d3cbc0; stroke: #8b8aa6 }

.bead { fill: var(--bead); stroke: var(--bead-edge) }
.ring { fill: none; stroke: var(--ink); stroke-width: 1.5 }
.thread { stroke: #b9851b; stroke-width: 2.6; stroke-linecap: round }
.dashes { stroke: #8f7b55; stroke-width: 1.3; stroke-dasharray: 3 2 }
circle.chalk-mark { fill: var(--chalk) }
path.chalk-mark { stroke: white }
.cross { stroke: var(--chalk); stroke-width: 2.6 }
