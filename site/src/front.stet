// The front of the cloth: a gold dragon over silk. It sleeps until its puzzle is solved.
import ./cloth { Gold, Holes }
import ./dragons { Dragon }
import ./finale
import ./layout { Face, Point }
import ./replay { Resewing }
import ./silks

pub view Front(dragon: Dragon) {
  face = Face { size: dragon.size, side: :front }

  <svg
    class="front"
    class.awake={finale.is_awake}
    class.bare={finale.is_showing}
    viewBox={face.view_box()}
    role="img"
    aria-label="The {dragon.title}, stitched in gold and {if finale.is_awake { "awake" } else { "asleep" }}"
  >
    <Holes face={face}/>
    <Silk dragon={dragon}/>
    <g class="stitches">
      if finale.is_showing {
        <Resewing face={face}/>
      } else {
        for at, stitch in dragon.stitches() key at {
          <Gold from={face.place(stitch.start)} to={face.place(stitch.end)}/>
        }
      }
    </g>
    if finale.is_awake { <Sparks snout={face.place(dragon.outline()[0])}/> }
  </svg>
}

pub view Miniature(dragon: Dragon, is_awake: Bool) {
  face = Face { size: dragon.size, side: :front }

  <svg class="miniature" class.awake={is_awake} viewBox={face.view_box()} aria-hidden="true">
    <Silk dragon={dragon}/>
    for line in dragon.lines() { <polyline points={line}/> }
  </svg>
}

view Silk(dragon: Dragon) {
  outline = Face { size: dragon.size, side: :front }.points(dragon.outline())
  eye = silks.eye(dragon)

  <g class="silk silk-{dragon.name}">
    <polygon class="body" points={outline}/>
    for at, patch in silks.patches(dragon) key at {
      <polygon class="tone-{patch.tone.name}" points={patch.points}/>
    }
    <polygon fill="url(#satin)" points={outline}/>
  </g>
  <g transform="translate({eye.x} {eye.y})">
    <path class="eyelid" d="M-0.36 0.08Q0.12 0.34 0.38 -0.14"/>
    <g class="eye">
      <path d="M-0.36 0.08Q-0.08 -0.36 0.38 -0.14Q0.12 0.34 -0.36 0.08"/>
      <ellipse cy="-0.02" rx="0.06" ry="0.16"/>
    </g>
  </g>
}

view Sparks(snout: Point) {
  <g transform="translate({snout.x - 0.2} {snout.y})">
    for spark in 0..12 {
      <circle
        class="spark"
        r={0.05 + 0.025 * F64(spark % 3)}
        style.rotate="{spark * 37 % 70 - 30}deg"
        style.animation-delay="{800 + spark * 130}ms"
      />
    }
  </g>
}
