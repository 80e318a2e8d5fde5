// The shapes that a dancer's body makes. A dancer faces right, and stands on the origin.
import ./point { Point, mix, point }

// `pitch` is in degrees, and is positive when the toe points down.
pub data Foot { ankle: Point, pitch: F64 }

// `lean` is in degrees, and is positive forward. The hands are measured from the shoulders.
pub data Pose {
  hip: Point,
  lean: F64,
  near_foot: Foot,
  far_foot: Foot,
  near_hand: Point,
  far_hand: Point,
}

fn foot(x: F64, y: F64, pitch: F64) -> Foot { Foot { ankle: point(x, y), pitch } }

fn flat(x: F64) -> Foot { foot(x, -9.0, 0.0) }

fn on_toe(x: F64) -> Foot { foot(x, -23.0, 52.0) }

fn on_heel(x: F64) -> Foot { foot(x, -11.0, -42.0) }

pub const at_ease = Pose {
  hip: point(0.0, -107.0),
  lean: -1.0,
  near_foot: flat(-9.0),
  far_foot: flat(13.0),
  near_hand: point(-2.0, 50.0),
  far_hand: point(14.0, 58.0),
}

pub const toe_lifted = Pose {
  hip: point(0.0, -109.0),
  lean: 2.0,
  near_foot: foot(18.0, -48.0, 35.0),
  far_foot: foot(-6.0, -14.0, 15.0),
  near_hand: point(-14.0, 46.0),
  far_hand: point(28.0, 40.0),
}

pub const toe_click = Pose {
  hip: point(2.0, -101.0),
  lean: 7.0,
  near_foot: on_toe(30.0),
  far_foot: flat(-6.0),
  near_hand: point(-34.0, 38.0),
  far_hand: point(42.0, 22.0),
}

pub const heel_lifted = Pose {
  hip: point(-2.0, -111.0),
  lean: -6.0,
  near_foot: foot(56.0, -62.0, -30.0),
  far_foot: foot(-8.0, -17.0, 25.0),
  near_hand: point(-38.0, 20.0),
  far_hand: point(36.0, 8.0),
}

pub const heel_splash = Pose {
  hip: point(-4.0, -88.0),
  lean: 14.0,
  near_foot: on_heel(58.0),
  far_foot: flat(-18.0),
  near_hand: point(-58.0, -4.0),
  far_hand: point(56.0, -20.0),
}

// A letter ends with the legs crossed, and a hand to the brim.
pub const letter_end = Pose {
  hip: point(-2.0, -107.0),
  lean: -6.0,
  near_foot: on_toe(-24.0),
  far_foot: flat(4.0),
  near_hand: point(30.0, -27.0),
  far_hand: point(-6.0, 48.0),
}

pub const word_end = Pose {
  hip: point(4.0, -99.0),
  lean: -5.0,
  near_foot: on_toe(-46.0),
  far_foot: flat(24.0),
  near_hand: point(-52.0, -24.0),
  far_hand: point(58.0, -14.0),
}

pub const shrug = Pose {
  hip: point(0.0, -101.0),
  lean: -9.0,
  near_foot: flat(-7.0),
  far_foot: flat(11.0),
  near_hand: point(-40.0, 6.0),
  far_hand: point(40.0, 6.0),
}

pub const leap = Pose {
  hip: point(8.0, -132.0),
  lean: -4.0,
  near_foot: foot(-52.0, -76.0, 100.0),
  far_foot: foot(58.0, -58.0, 30.0),
  near_hand: point(-42.0, -44.0),
  far_hand: point(44.0, -42.0),
}

pub const ta_da = Pose {
  hip: point(18.0, -82.0),
  lean: 4.0,
  near_foot: on_toe(-58.0),
  far_foot: flat(52.0),
  near_hand: point(-44.0, -43.0),
  far_hand: point(60.0, -10.0),
}

pub fn Pose.on_other_foot(self) -> Pose {
  Pose {
    ..self,
    near_foot: @far_foot,
    far_foot: @near_foot,
    near_hand: @far_hand,
    far_hand: @near_hand,
  }
}

pub fn Pose.toward(self, other: Pose, share: F64) -> Pose {
  Pose {
    hip: @hip.toward(other.hip, share),
    lean: mix(@lean, other.lean, share),
    near_foot: @near_foot.toward(other.near_foot, share),
    far_foot: @far_foot.toward(other.far_foot, share),
    near_hand: @near_hand.toward(other.near_hand, share),
    far_hand: @far_hand.toward(other.far_hand, share),
  }
}

fn Foot.toward(self, other: Foot, share: F64) -> Foot {
  Foot { ankle: @ankle.toward(other.ankle, share), pitch: mix(@pitch, other.pitch, share) }
}
