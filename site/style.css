@import "stet/look";

@palette { color: #e2b44c; gray: warm }

:root {
  --gold: #ecc765;

  /* The back of the cloth and the legend's pictures of it share these. */
  --linen: #eee3cb;
  --ink: #24306b;
  --chalk: #a519b5;
  --bead: #f3c243;
  --bead-edge: #8a5c0c;
  --bead-number: #2b1b00;

  --font-heading: "Iowan Old Style", "Palatino Linotype", Palatino, Georgia, "Liberation Serif", serif;
  --font-size: 15px;
}

html { background: #141010 }
body { min-height: 100dvh; background: radial-gradient(circle at 35% 35%, #2a211d, #141010 75%) }
