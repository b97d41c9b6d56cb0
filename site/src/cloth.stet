// What both sides of the cloth are drawn with.
import ./layout { Face, Point }

// Draw this once on the page. Every drawing refers to it by id.
pub view Materials() {
  <svg class="materials" aria-hidden="true">
    <defs>
      <pattern
        id="twist"
        width="0.13"
        height="1"
        patternUnits="userSpaceOnUse"
        patternTransform="skewX(-42)"
      >
        <rect width="0.13" height="1" fill="#e9b949"/>
        <rect width="0.035" height="1" fill="#9a6a14"/>
        <rect x="0.06" width="0.04" height="1" fill="#ffeaa0"/>
      </pattern>
      <linearGradient id="roundness" x2="0" y2="1">
        <stop offset="0" stop-color="#4a2c00" stop-opacity="0.5"/>
        <stop offset="0.4" stop-color="#fff6d0" stop-opacity="0.3"/>
        <stop offset="1" stop-color="#4a2c00" stop-opacity="0.6"/>
      </linearGradient>
      <pattern
        id="satin"
        width="0.09"
        height="1"
        patternUnits="userSpaceOnUse"
        patternTransform="rotate(32)"
      >
        <rect width="0.03" height="1" fill="#000" opacity="0.16"/>
      </pattern>
    </defs>
  </svg>
}

pub view Holes(face: Face) {
  // A dash of no length is drawn as its round cap, so one line makes a row of holes.
  for row in 0..face.size {
    <line class="holes" x1="0" y1={row} x2={F64(face.size) - 0.5} y2={row}/>
  }
}

// A straight length of twisted gold.
pub view Gold(from: Point, to: Point, thickness: F64 = 0.22) {
  (length, radius) = (from.distance_to(to), thickness / 2.0)

  <g class="gold" transform={from.facing(to)}>
    <rect
      fill="url(#twist)"
      y={-radius}
      width={length}
      height={thickness}
      rx={thickness}
      ry={radius}
    />
    <rect
      fill="url(#roundness)"
      y={-radius}
      width={length}
      height={thickness}
      rx={thickness}
      ry={radius}
    />
  </g>
}

pub view Needle(tip: Point) {
  <path
    class="needle"
    transform="translate({tip.x} {tip.y}) rotate(-55)"
    d="M0 0L0.4 -0.04L1.3 -0.065a0.065 0.065 0 0 1 0 0.13L0.4 0.04zM1.05 0l0.2 0.03v-0.06z"
  />
}
