// The front of the cloth: a gold dragon over silk.
import ./cloth { Gold, Holes }
import ./dragons { Dragon }
import ./layout { Face }
import ./silks

pub view Front(dragon: Dragon) {
  face = Face { size: dragon.size, side: :front }

  <svg
    class="front"
    viewBox={face.view_box()}
    role="img"
    aria-label="The {dragon.title}, stitched in gold"
  >
    <Holes face={face}/>
    <Silk dragon={dragon}/>
    <g class="stitches">
      for at, stitch in dragon.stitches() key at {
        <Gold from={face.place(stitch.start)} to={face.place(stitch.end)} thickness={0.22}/>
      }
    </g>
  </svg>
}

pub view Miniature(dragon: Dragon, is_awake: Bool) {
  face = Face { size: dragon.size, side: :front }

  <svg class="miniature" class.awake={is_awake} viewBox={face.view_box()} aria-hidden="true">
    <Silk dragon={dragon}/>
    for line in dragon.lines() { <polyline points={line}/> }
  </svg>
}

view Silk(dragon: Dragon) {
  outline = Face { size: dragon.size, side: :front }.points(dragon.outline())
  eye = silks.eye(dragon)

  <g class="silk silk-{dragon.name}">
    <polygon class="body" points={outline}/>
    for at, patch in silks.patches(dragon) key at {
      <polygon class="tone-{patch.tone.name}" points={patch.points}/>
    }
    <polygon fill="url(#satin)" points={outline}/>
  </g>
  <g class="eye" transform="translate({eye.x} {eye.y})">
    <path d="M-0.36 0.08Q-0.08 -0.36 0.38 -0.14Q0.12 0.34 -0.36 0.08"/>
    <ellipse cy="-0.02" rx="0.06" ry="0.16"/>
  </g>
}
