.shelf { display: grid; grid-template-columns: repeat(5, minmax(0, 1fr)); gap: 0.45rem; align-items: start }

button {
  position: relative;
  display: grid;
  gap: 0.3rem;
  padding: 0;
  background: none;
  color: var(--muted-foreground);
  font-size: 0.76rem;
  line-height: 1.2;
  text-align: center;
  white-space: normal;
}

button > :global(svg) {
  width: 100%;
  height: auto;
  border: 2px solid #5d4227;
  border-radius: 18%;
  background: #1b2454;
  transition: border-color 0.15s;
}

button:hover > :global(svg) { border-color: #a5773f }
button[aria-pressed="true"] { color: var(--gold) }
button[aria-pressed="true"] > :global(svg) { border-color: var(--gold) }

.tick {
  position: absolute;
  inset: -0.3rem -0.2rem auto auto;
  width: 1.1rem;
  border-radius: 50%;
  background: var(--gold);
  color: #2b1b00;
  font-weight: 700;
  line-height: 1.1rem;
}
