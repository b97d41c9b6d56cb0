.work {
  container-type: inline-size;
  display: grid;
  gap: 0.75rem;
  padding: 1rem;
  border: 1px solid rgb(236 199 101 / 0.2);
  border-radius: 0.9rem;
  background: rgb(255 240 210 / 0.04);
}

/* The title and the count share the middle column, so that neither has to wrap. */
.tally { display: grid; grid-template-columns: 1fr 2rem auto; gap: 0.1rem 0.9rem; align-items: center }
.tally h2, .tally .sewn { grid-column: span 2 }
.tally h2 { font-size: 1.2rem; font-weight: 400 }
.tally p { text-align: end; color: var(--muted-foreground); font-variant-numeric: tabular-nums; white-space: nowrap }
.tally strong { color: var(--gold); font-size: 1.15em }
.tally progress { width: 100%; height: 4px }
.tally small { color: var(--muted-foreground); font-size: 0.85rem; white-space: nowrap }

.buttons { display: flex; gap: 0.5rem }
.buttons button { flex: 1; min-width: 0; height: 2.6rem; padding: 0 0.4rem; line-height: 1.1; white-space: normal }
.buttons .brief { flex: 0 0 24% }
.buttons [aria-pressed="true"] { background: var(--chalk); color: white; box-shadow: inset 0 0 0 2px white }

@container (max-width: 20rem) {
  .buttons :global(svg) { display: none }
}

.toolbar { display: flex; flex-wrap: wrap; justify-content: space-between; margin: -0.2rem -0.4rem -0.4rem }
