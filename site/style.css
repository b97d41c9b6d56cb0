@import "stet/look";

@palette { color: #e2b44c; gray: warm }

:root {
  --gold: #ecc765;
  --chalk: #a519b5;
  --font-heading: "Iowan Old Style", "Palatino Linotype", Palatino, Georgia, "Liberation Serif", serif;
  --font-size: 15px;
}

html { background: #141010 }
body { min-height: 100dvh; background: radial-gradient(circle at 35% 35%, #2a211d, #141010 75%) }
