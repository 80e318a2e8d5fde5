// Draws a dancer in a pose. Ruby has a skirt and an umbrella, and the player has a fedora.
import ./point { Point, joint, point }
import ./poses { Foot, Pose }
import ./score { Dancer }

const leg_bone = 50.0
const arm_bone = 31.0

// The upper body is drawn from the hip.
const shoulder = Point { x: 0.0, y: -54.0 }

pub view Figure(dancer: Dancer, pose: Pose) {
  live upper_body = "translate({pose.hip.svg()}) rotate({pose.lean.to_fixed(1)})"

  <g class="figure {dancer.name}">
    <g transform={@upper_body}>
      match dancer {
        :ruby => <Umbrella sway={pose.far_hand.x / 7.0}/>
        :player => <Arm hand={pose.far_hand} class="far"/>
      }
    </g>
    <Leg hip={pose.hip} foot={pose.far_foot} class="far"/>
    <Leg hip={pose.hip} foot={pose.near_foot} class="near"/>
    if dancer == :ruby { <path class="skirt" d={skirt(pose)}/> }
    <g transform={@upper_body}>
      match dancer {
        :ruby => <Ruby/>
        :player => <Player/>
      }
      <Arm hand={pose.near_hand} class="near"/>
    </g>
  </g>
}

view Leg(hip: Point, foot: Foot, ...g) {
  live knee = joint(hip, foot.ankle, leg_bone, 1.0)

  <g ...>
    <path class="leg" d="M{hip.svg()} L{@knee.svg()} L{foot.ankle.svg()}"/>
    <g transform="translate({foot.ankle.svg()}) rotate({foot.pitch.to_fixed(1)})">
      <path class="shoe" d="M-6 -3 H4 Q8 2 17 3 Q24 4 23 9 H-7 Z"/>
      <path class="taps" d="M-6 9 H0 M14 9 H22"/>
    </g>
  </g>
}

view Arm(hand: Point, ...g) {
  // An elbow points down, whichever side the hand is on.
  live wrist = shoulder.plus(hand)
  live elbow = joint(shoulder, @wrist, arm_bone, (-(hand.x + 25.0) / 10.0).clamp(-1.0, 1.0))

  <g ...>
    <path class="arm" d="M{shoulder.svg()} L{@elbow.svg()} L{@wrist.svg()}"/>
    <circle class="skin" r="5" transform="translate({@wrist.svg()})"/>
  </g>
}

// The hem follows the knees.
fn skirt(pose: Pose) -> Text {
  near = joint(pose.hip, pose.near_foot.ankle, leg_bone, 1.0)
  far = joint(pose.hip, pose.far_foot.ankle, leg_bone, 1.0)
  (back, front) = if near.x < far.x { (near, far) } else { (far, near) }
  back_hem = point(min(back.x - 18.0, pose.hip.x - 26.0), back.y - 6.0)
  front_hem = front.plus(point(14.0, -9.0))
  sag = back_hem.toward(front_hem, 0.5).plus(point(0.0, 16.0))
  waist = pose.hip.plus(point(pose.lean * 0.3, -18.0))
  "M{waist.svg()} h-8 L{back_hem.svg()} Q{sag.svg()} {front_hem.svg()} L{waist.plus(point(9.0, 0.0)).svg()} Z"
}

view Umbrella(sway: F64) {
  <g transform="translate(22 -40) rotate({(sway - 27.0).to_fixed(1)})">
    <path class="shaft" d="M0 -106 V10 a5 5 0 0 0 10 0"/>
    <path
      class="canopy"
      d="M-58 -66 Q-50 -100 0 -101 Q50 -100 58 -66 Q44 -75 29 -66 Q15 -75 0 -66 Q-15 -75 -29 -66 Q-44 -75 -58 -66 Z"
    />
    <path
      class="stripe"
      d="M0 -101 Q-25 -94 -29 -66 Q-15 -75 0 -66 Z M0 -101 Q50 -100 58 -66 Q44 -75 29 -66 Q25 -94 0 -101 Z"
    />
  </g>
  <Arm hand={point(22.0, 14.0)} class="far"/>
}

view Ruby() {
  <path class="skin" d="M-3 -70 h8 v14 h-8 z"/>
  <path class="coat" d="M-8 -14 L-11 -52 Q-10 -60 0 -60 Q10 -60 14 -45 L9 -14 Z"/>
  <path class="belt" d="M-9 -19 h19 v5 h-19 z"/>
  <circle class="hair" cx="-3" cy="-79" r="16"/>
  <circle class="hair" cx="-11" cy="-68" r="7"/>
  <Face/>
  <path class="hair" d="M-14 -84 Q-4 -101 16 -87 Q4 -86 -1 -80 Q-3 -70 -10 -68 Z"/>
  <circle class="linen" cx="-7" cy="-88" r="4"/>
}

view Player() {
  <path class="skin" d="M-3 -70 h9 v14 h-9 z"/>
  <path class="coat" d="M-16 10 L-13 -52 Q-12 -61 0 -61 Q13 -61 14 -50 L14 6 Z"/>
  <path class="linen" d="M3 -61 Q13 -60 14 -50 L13 -30 Z"/>
  <path class="bow" d="M5 -62 l12 7 v-8 l-12 8 z"/>
  <circle class="hair" cx="-1" cy="-80" r="13"/>
  <Face/>
  <g transform="rotate(-10 0 -88)">
    <path class="coat" d="M-13 -90 L-10 -106 Q1 -101 12 -106 L16 -90 L27 -87 Q2 -83 -21 -90 Z"/>
    <path class="belt" d="M-12 -95 h27 l1 5 h-29 z"/>
  </g>
}

view Face() {
  <ellipse class="skin" cx="4" cy="-78" rx="12" ry="13"/>
  <circle class="skin" cx="16" cy="-77" r="2.5"/>
  <circle class="hair" cx="10" cy="-80" r="1.6"/>
  <path class="smile" d="M6 -73 q3 4 8 1"/>
}
