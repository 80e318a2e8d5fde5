import ./helpers { DuetStep, board_count, numbered_board, readings_of_duet, words }
import ./reading { Reading }

fn duet() -> Score {
  Score.duet(Reading.of(words("tea")), Reading.of(words("net")))
}

fn pose_of(dancer: Dancer, beat: F64) -> Pose { pose_at(key_poses(duet(), dancer), beat) }

test "on its beat, a dash is a heel splash and a dot is a toe click, on alternate feet" {
  dancer = each(Dancer.ruby, Dancer.player)
  expect pose_of(dancer, 4.0) == poses.heel_splash
  expect pose_of(dancer, 8.0) == poses.toe_click.on_other_foot()
  expect pose_of(dancer, 11.0) == poses.toe_click
  expect pose_of(dancer, 14.0) == poses.heel_splash.on_other_foot()
}

test "in a duet, each dancer marks only their own breaks" {
  expect pose_of(:ruby, 6.5) == poses.letter_end and pose_of(:player, 6.5) == poses.heel_splash
  expect pose_of(:ruby, 12.5) == poses.toe_click and pose_of(:player, 12.5) == poses.letter_end
}

test "in any duet, each dancer lands every step, and marks only their own breaks" (
  steps: List<DuetStep>,
) {
  (ruby, player) = readings_of_duet(steps)
  score = Score.duet(ruby, player)
  for (dancer, pauses) in [(Dancer.ruby, ruby.pauses), (Dancer.player, player.pauses)] {
    keys = key_poses(score, dancer)
    for at, beat in score.beats {
      pose = if ruby.steps[at] == :dot { poses.toe_click } else { poses.heel_splash }
      landed = if at % 2 == 0 { pose } else { pose.on_other_foot() }
      expect pose_at(keys, F64(beat)) == landed
      next = score.beats.get(at + 1) else continue
      expect pose_at(keys, F64(next) - 1.0)
        == [landed, poses.letter_end, poses.word_end][Int(pauses[at])]
    }
  }
}

test "a dancer is at ease before and after, and during the other's solo" {
  expect pose_of(:ruby, 0.0) == poses.at_ease and pose_of(:ruby, 30.0) == poses.at_ease
  expect pose_at(key_poses(Score.aside(:ruby, [:dash]), :player), 0.0) == poses.at_ease
}

test "key poses come in order, wherever the breaks are" {
  for number in 0..board_count by 7 {
    reading = numbered_board(number).reading()
    scores = [
      Score.duet(Reading.of(words("step")), reading),
      Score.alone(:flop, :player, reading),
      Score.alone(:triumph, :player, reading),
    ]
    for score in scores {
      keys = key_poses(score, :player)
      for at in 1..keys.size { expect keys[at - 1].beat < keys[at].beat }
    }
  }
}
