// Turns a score into key poses for one dancer, and blends between them.
import ./morse { Pause, Step }
import ./poses { Pose }
import ./score { Dancer, Kind, Score, beats_for }

pub data KeyPose { beat: F64, pose: Pose }

// A foot is at its highest this many beats before it lands.
const lift = 0.45

pub fn key_poses(score: Score, dancer: Dancer) -> List<KeyPose> {
  reading = score.reading_of(dancer) else return []
  var keys: List<KeyPose> = [KeyPose { beat: F64(score.kind.count_in) - 1.5, pose: poses.at_ease }]
  for at, step in score.steps {
    beat = F64(score.beats[at])
    (lifted, landed) = step_poses(step, at)
    keys.push(KeyPose { beat: beat - lift, pose: lifted })
    keys.push(KeyPose { beat, pose: landed })

    // A dancer who has no break here holds still, in case the other has one.
    step_end = beat + F64(beats_for(step))
    next = score.beats.get(at + 1).map(start => F64(start))
    if next is some(next_beat) and rest_pose(reading.pauses[at]) is some(rest) {
      keys.push(KeyPose { beat: step_end - 0.7, pose: landed })
      keys.extend(held(rest, step_end + 0.2, next_beat - 1.0))
    } else {
      keys.push(KeyPose { beat: (next else step_end) - 0.85, pose: landed })
    }
  }

  keys
    + finish(score.kind, F64(score.end))
    + [KeyPose { beat: F64(score.length()), pose: poses.at_ease }]
}

// The feet take turns.
fn step_poses(step: Step, position: Int) -> (Pose, Pose) {
  (lifted, landed) = match step {
    :dot => (poses.toe_lifted, poses.toe_click)
    :dash => (poses.heel_lifted, poses.heel_splash)
  }

  if position % 2 == 0 {
    (lifted, landed)
  } else {
    (lifted.on_other_foot(), landed.on_other_foot())
  }
}

fn rest_pose(pause: Pause) -> Pose? {
  match pause {
    :no_break => none
    :letter_break => poses.letter_end
    :word_break => poses.word_end
  }
}

fn finish(kind: Kind, end: F64) -> List<KeyPose> {
  leave = end + F64(kind.finish) - 1.5
  match kind {
    :aside => []
    :solo => held(poses.word_end, end + 0.5, leave)
    :flop => held(poses.shrug, end + 1.0, leave)
    :duet => held(poses.leap, end + 0.7, end + 1.1) + held(poses.ta_da, end + 2.0, leave)
    :triumph => leaps(end + 0.7) + held(poses.ta_da, end + 10.0, leave)
  }
}

fn leaps(from: F64) -> List<KeyPose> {
  [0.0, 3.0, 6.0].flat_map(later => {
    held(poses.leap, from + later, from + later + 0.6)
      + [KeyPose { beat: from + later + 1.8, pose: poses.word_end }]
  })
}

fn held(pose: Pose, from: F64, until: F64) -> List<KeyPose> {
  [KeyPose { beat: from, pose }, KeyPose { beat: until, pose }]
}

pub fn pose_at(keys: [KeyPose], beat: F64) -> Pose {
  next = keys.find_where(key => key.beat > beat) else return poses.at_ease
  if next == 0 { return poses.at_ease }
  (from, to) = (keys[next - 1], keys[next])
  share = (beat - from.beat) / (to.beat - from.beat)

  // This curve starts and stops gently.
  from.pose.toward(to.pose, share * share * (3.0 - 2.0 * share))
}
