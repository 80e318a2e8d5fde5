// The street behind the dancers. It never changes, so it has a layer to itself.

// Where the buildings meet the sidewalk.
const curb = 404

pub view Street() {
  <Paints/>
  <rect x="-1600" width="3200" height={curb} fill="url(#sky)"/>
  for side in [-1, 1] {
    <g transform="scale({side} 1)"><Skyline offset={side * 30}/></g>
  }
  <Shop x={-685} name="DINER" class="diner"/>
  <Shop x={685} name="WIRES" class="telegraph"/>
  <Facade/>
  <Sidewalk/>
  for x in [-520, 520] { <Lamp x={x}/> }
}

view Paints() {
  <defs>
    <linearGradient id="sky" x2="0" y2="1">
      <stop stop-color="#0d0b26"/>
      <stop offset="1" stop-color="#3a2558"/>
    </linearGradient>
    <linearGradient id="pavement" x2="0" y2="1">
      <stop stop-color="#2e2750"/>
      <stop offset="0.75" stop-color="#191634"/>
      <stop offset="1" stop-color="#0d0b1e"/>
    </linearGradient>
    <linearGradient id="lobby" x2="0" y2="1">
      <stop stop-color="#5a2050"/>
      <stop offset="1" stop-color="#2a1234"/>
    </linearGradient>
    <linearGradient id="spill" x2="0" y2="1">
      <stop stop-color="#ffcf7d" stop-opacity="0.42"/>
      <stop offset="1" stop-color="#ffcf7d" stop-opacity="0"/>
    </linearGradient>
    <radialGradient id="glow">
      <stop stop-color="#ffcf7d" stop-opacity="0.5"/>
      <stop offset="1" stop-color="#ffcf7d" stop-opacity="0"/>
    </radialGradient>
    <pattern id="windows" width="78" height="102" patternUnits="userSpaceOnUse">
      <path
        fill="#2b2552"
        d="M8 8h10v16H8z M60 8h10v16H60z M34 42h10v16H34z M8 76h10v16H8z M60 42h10v16H60z M34 76h10v16H34z"
      />
      <path fill="#d9a653" opacity="0.55" d="M34 8h10v16H34z M8 42h10v16H8z M60 76h10v16H60z"/>
    </pattern>
    <pattern id="bricks" width="44" height="24" patternUnits="userSpaceOnUse">
      <path stroke="#000" opacity="0.2" d="M0 0.5h44 M0 12.5h44 M11 0v12 M33 12v12"/>
    </pattern>
    <filter id="wet" x="-50%" y="-20%" width="200%" height="140%">
      <feGaussianBlur stdDeviation="7 2"/>
    </filter>
  </defs>
}

view Skyline(offset: Int) {
  live outline =
    "M440 {curb} V{110 + offset} h120 V{170 - offset} h80 V90 h25 V66 h60 V90 h25 V190 h70"
      + " V{130 + offset} h160 V200 h90 V100 h150 V170 h130 V120 h250 V{curb} Z"

  <path fill="#17143a" d={@outline}/>
  <path fill="url(#windows)" d={@outline}/>
}

view Shop(x: Int, name: Str, ...g) {
  <g ... transform="translate({x} 0)">
    <rect fill="#1e1838" x="-170" y="232" width="340" height={curb - 232}/>
    <rect fill="#2c2450" x="-176" y="226" width="352" height="9"/>
    <text class="neon" y="272">{name}</text>
    for left in [-150, -44, 62] {
      <rect class="shop-window" x={left} y="312" width="88" height="72"/>
    }
    <path fill="#120f28" d="M-158 286 H158 L170 312 H-170 Z"/>
    <path class="awning" d="M-160 299 H162"/>
  </g>
}

view Facade() {
  <rect fill="#2f1a38" x="-450" width="900" height={curb}/>
  <rect fill="url(#bricks)" x="-450" width="900" height={curb}/>
  <ellipse fill="url(#glow)" cy="130" rx="540" ry="210"/>
  for x in [-432, 432] {
    <rect fill="#44284a" x={x - 22} width="44" height={curb}/>
    <path class="brass" opacity="0.45" d="M{x - 10} 0V380 M{x} 0V380 M{x + 10} 0V380"/>
  }
  <rect fill="#1b0f26" x="-250" y="222" width="500" height={curb - 222}/>
  for x in [-160, 0, 160] { <Doors x={x}/> }
  <Poster x={-330} title="TOE" class="toe"><circle r="15"/></Poster>
  <Poster x={330} title="HEEL" class="heel">
    <rect x="-29" y="-11" width="58" height="22" rx="11"/>
  </Poster>
  <path fill="url(#spill)" opacity="0.4" d="M-330 222 H330 L400 {curb} H-400 Z"/>
}

view Doors(x: Int) {
  <g transform="translate({x} 0)">
    <rect fill="url(#lobby)" opacity="0.5" x="-62" y="242" width="124" height={curb - 242}/>
    <path
      class="brass"
      opacity="0.5"
      d="M-62 {curb}V242H62V{curb} M0 242V{curb} M-62 378H62 M-9 312v26 M9 312v26"
    />
    <path class="brass" opacity="0.3" d="M-44 242 a44 44 0 0 0 88 0 M0 242l-31 31 M0 242l31 31"/>
  </g>
}

view Poster(x: Int, title: Str, children: view(), ...g) {
  <g ... transform="translate({x} 296)">
    <rect class="poster" x="-45" y="-48" width="90" height="124" rx="3"/>
    <g fill="#ffe9bd">children()</g>
    <text class="poster-title" y="54">{title}</text>
  </g>
}

view Sidewalk() {
  <rect x="-1600" y={curb} width="3200" height="120" fill="url(#pavement)"/>
  <g fill="url(#spill)" filter="url(#wet)">
    for x in [-160, 0, 160] { <rect x={x - 56} y={curb} width="112" height="110"/> }
    for x in [-330, 330] {
      <rect x={x - 40} y={curb} width="80" height="80" opacity="0.7"/>
    }
    for x in [-520, 520] { <rect x={x - 14} y={curb + 22} width="28" height="96"/> }
  </g>
  <g filter="url(#wet)" opacity="0.16">
    <rect fill="#ff5c8a" x="-775" y={curb + 4} width="180" height="56"/>
    <rect fill="#5cc8ff" x="595" y={curb + 4} width="180" height="56"/>
  </g>
  <g stroke="#0b0920" opacity="0.4">
    for slab in -9..=9 {
      <path d="M{slab * 150 + 75} {curb} L{slab * 200 + 100} 520"/>
    }
    <path d="M-1600 {curb}H1600 M-1600 430H1600 M-1600 484H1600"/>
  </g>
  for x in [-660, -120, 120, 690] { <ellipse class="puddle" cx={x} cy="458" rx="116" ry="17"/> }
}

view Lamp(x: Int) {
  <g transform="translate({x} 0)" fill="#0b0920">
    <circle fill="url(#glow)" cy="172" r="105"/>
    <path d="M-3 196h6l2 180h5l4 52h-28l4-52h5z M-19 152l19-17l19 17z M-11 190h22v7h-22z M-16 218h32v4h-32z"/>
    <path fill="#ffe9b8" d="M-15 152h30l-6 38h-18z"/>
  </g>
}
