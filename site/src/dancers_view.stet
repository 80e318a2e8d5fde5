// The two dancers, with their reflections and the water that they kick up.
import math { pi }

import ./choreography
import ./figure_view { Figure }
import ./morse { Step }
import ./poses
import ./score { Dancer }
import ./show

// A spark or a splash lasts this many beats.
const splash_beats = 3.0

pub view Dancers() {
  <g transform="translate(-128 456)"><OnSidewalk dancer={:ruby}/></g>
  <g transform="translate(128 456) scale(-1 1)"><OnSidewalk dancer={:player}/></g>
}

view OnSidewalk(dancer: Dancer) {
  live keys = show.playing.map(score => choreography.key_poses(score, dancer)) else []
  live pose = choreography.pose_at(@keys, show.beat)

  <g class="dancer {dancer.name}" class.resting={@keys.is_empty()}>
    <g class="reflection" transform="scale(1 -0.55)"><Figure dancer={dancer} pose={@pose}/></g>
    <ellipse class="shadow" cx={@pose.hip.x} rx="40" ry="5"/>
    <g class="body"><Figure dancer={dancer} pose={@pose}/></g>
    if show.playing is some(score) and not @keys.is_empty() {
      for at, step in score.steps key at {
        age = (show.beat - F64(score.beats[at])) / splash_beats
        if 0.0 <= age < 1.0 { <Landing step={step} age={age}/> }
      }
    }
  </g>
}

// `age` runs from 0 to 1.
view Landing(step: Step, age: F64) {
  match step {
    :dot => <Click x={poses.toe_click.near_foot.ankle.x + 7.0} age={age}/>
    :dash => <Splash x={poses.heel_splash.near_foot.ankle.x} age={age}/>
  }
}

view Click(x: F64, age: F64) {
  live burst = min(age * 2.5, 1.0)

  <g class="click" transform="translate({x} 0)" opacity={1.0 - age}>
    <ellipse rx={6.0 + 24.0 * age} ry={1.5 + 4.0 * age}/>
    for degrees in [-75, -38, 0, 38, 75] {
      <path
        transform="rotate({degrees})"
        d="M0 {-8.0 - 22.0 * @burst} v{-9.0 * (1.0 - @burst)}"
        opacity={1.0 - @burst}
      />
    }
  </g>
}

view Splash(x: F64, age: F64) {
  <g class="splash" transform="translate({x} 0)" opacity={1.0 - age * age}>
    <ellipse rx={12.0 + 70.0 * age} ry={2.0 + 12.0 * age}/>
    <ellipse rx={42.0 * age} ry={7.0 * age}/>
    for drop in -7..=7 {
      // The drops fan out, and every third one flies highest.
      height = 66.0 - 4.0 * F64(drop.abs()) - 17.0 * F64(drop.floor_mod(3))
      <circle
        cx={F64(drop) * (1.0 + 10.0 * age)}
        cy={-height * (age * pi).sin()}
        r={3.6 - 2.0 * age}
      />
    }
  </g>
}
