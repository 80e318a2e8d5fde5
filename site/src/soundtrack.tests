import ./helpers { DuetStep, readings_of_duet, words }
import ./reading { Reading }

fn reading(text: Str) -> Reading { Reading.of(words(text)) }

fn feet(score: Score, pan: F64) -> List<(Int, Sound)> {
  cues(score)
    .filter(cue => cue.pan == pan and cue.sound is :toe | :heel)
    .map(cue => (cue.beat, cue.sound))
}

test "a dot is a toe and a dash is a heel, and in a duet both dancers make the same sounds" {
  duet = Score.duet(reading("tea"), reading("net"))
  expect feet(duet, each(-0.4, 0.4)) == [(4, :heel), (8, :toe), (11, :toe), (14, :heel)]
}

test "each dancer's notes fall where that dancer's letters end" {
  all = cues(Score.duet(reading("tea"), reading("net")))
  expect all.filter(cue => cue.sound is :piano(_)).map(cue => cue.beat) == [4, 8, 14]
  expect all.filter(cue => cue.sound is :vibes(_)).map(cue => cue.beat) == [8, 11, 14]
}

// The beats on which a run of steps between breaks ends, if it's a letter.
fn letter_endings(score: Score, pauses: [morse.Pause]) -> List<Int> {
  var beats = List<Int>(), start = 0
  for at, pause in pauses {
    if pause == :no_break and at + 1 < pauses.size { continue }
    run = score.steps[start..at + 1]
    if Letter.all.any(letter => letter.steps == run) { beats.push(score.beats[at]) }
    start = at + 1
  }

  beats
}

test "in any duet, a note rings for each letter, and the band is done in time" (
  duet: List<DuetStep>,
) {
  (ruby, player) = readings_of_duet(duet)
  score = Score.duet(ruby, player)
  all = cues(score)
  expect all.filter(cue => cue.sound is :piano(_)).map(cue => cue.beat)
    == letter_endings(score, ruby.pauses)
  expect all.filter(cue => cue.sound is :vibes(_)).map(cue => cue.beat)
    == letter_endings(score, player.pauses)
  expect all.all(cue => 0 <= cue.beat < score.length())
}

test "only a duet or a triumph is applauded" {
  duet = Score.duet(reading("tea"), reading("net"))
  alone = Score.alone(each(:solo, :flop), :player, reading("net"))
  expect cues(duet).any(cue => cue.sound == :applause)
  expect cues(Score.alone(:triumph, :ruby, reading("win"))).any(cue => cue.sound == :applause)
  expect not cues(alone).any(cue => cue.sound == :applause)
}

test "an aside is only its steps, and starts at once" {
  expect cues(Score.aside(:ruby, [:dot])) == [Cue { beat: 0, sound: :toe, pan: -0.4 }]
}
