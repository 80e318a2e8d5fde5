// The sign over the sidewalk, which spells a line for each dancer in bulbs.
import ./bulbs

// A character that has been typed in but not yet danced only glimmers.
pub type Glow = dark | dim | lit

pub data Sign { char: Char, glow: Glow }

const line_width = 620.0
const widest_pitch = 6.7

pub view Marquee(top: [Sign], bottom: [Sign], is_celebrating: Bool) {
  <g class="marquee" class.celebrating={is_celebrating}>
    <path class="crown" d="M-190 50 V36 H-160 V22 H-125 V8 H125 V22 H160 V36 H190 V50 Z"/>
    <text class="name" y="39">"THE RIALTO"</text>
    <path class="soffit" d="M-362 204 H362 L330 222 H-330 Z"/>
    <rect class="frame" x="-362" y="48" width="724" height="158" rx="12"/>
    <rect class="face" x="-340" y="68" width="680" height="118" rx="5"/>
    for phase in 0..3 {
      <rect
        class="chaser phase-{phase}"
        x="-351"
        y="58"
        width="702"
        height="138"
        rx="8"
        pathLength="270"
      />
    }
    <Line signs={top} y={98.5} class="ruby"/>
    <Line signs={bottom} y={156.0} class="player"/>
  </g>
}

view Line(signs: [Sign], y: F64, ...g) {
  // There are two empty columns between characters, and a long line is drawn smaller.
  live advance = bulbs.columns + 2
  live width = F64(signs.size * @advance - 3)
  live pitch = min(widest_pitch, line_width / max(@width, 1.0))

  <g
    ...
    transform="translate(0 {y}) scale({@pitch}) translate({-@width / 2.0} {-(bulbs.rows / 2)})"
  >
    for at, sign in signs key at {
      outline = bulbs.path(sign.char)
      <g
        class="sign {sign.glow.name}"
        data-char="{sign.char}"
        transform="translate({at * @advance} 0)"
      >
        <path class="halo" d={outline}/>
        <path class="glass" d={outline}/>
        <path class="filament" d={outline}/>
      </g>
    }
  </g>
}
