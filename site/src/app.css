main {
  --hoop-size: min(100dvh - 4rem, 100vw - 29rem, 60rem);
  display: grid;
  grid-template:
    "table title" auto
    "table panel" 1fr
    / var(--hoop-size) 23rem;
  gap: 1rem 2.5rem;
  justify-content: center;
  padding: 2rem 1rem;

  /* The look's `dark` class would paint over the body's glow, down to where the content ends. */
  background: none;
}

header { grid-area: title }
.table { position: sticky; top: 2rem; grid-area: table; align-self: start; perspective: 160rem }
.side { display: grid; grid-area: panel; gap: 1.1rem; align-content: start }

h1 { color: var(--gold); font-size: 1.95rem; font-weight: 400; line-height: 1.15 }
header p { margin-top: 0.4rem; color: var(--muted-foreground) }

/* Below 67rem, an upright screen has more room for the hoop above the panel than beside it. */
@media (max-width: 52rem), (max-width: 67rem) and (orientation: portrait) {
  main {
    --hoop-size: min(100svh - 8.5rem, 100%);
    grid-template: "title" "table" "panel" / minmax(0, 38rem);
    padding: 1rem 0.5rem 2rem;
  }

  .table { position: static; justify-self: center; width: var(--hoop-size) }
  .side { padding-inline: 0.4rem }
  header { padding-inline: 0.5rem; text-align: center }
  h1 { font-size: 1.6rem }
}

/* A short screen has no room for the title above the hoop. */
@media (max-width: 52rem) and (max-height: 34rem) {
  main {
    --hoop-size: min(100svh - 1.5rem, 100%);
    grid-template-areas: "table" "title" "panel";
    padding-top: 0.75rem;
  }
}

/* A phone that's held sideways has room for the panel beside it. */
@media (min-width: 40rem) and (max-width: 52rem) and (max-height: 34rem) {
  main {
    --hoop-size: min(100svh - 1.5rem, 100vw - 20rem);
    grid-template: "table title" auto "table panel" 1fr / var(--hoop-size) minmax(0, 23rem);
    gap: 0.5rem;
  }

  .table { position: sticky; top: 0.75rem }
  h1 { font-size: 1.35rem }
  header p { display: none }
}
