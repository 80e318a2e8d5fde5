// A score says who dances which steps, and on which beats. The picture and the sound both follow
// it.
import ./morse { Pause, Step }
import ./reading { Reading }

pub const seconds_per_beat = 0.2

pub type Dancer = ruby | player

// An aside is a few steps that answer a press at once. A flop is a solo that spells no answer, and
// a triumph is a winner's solo, with the band.
pub table Kind | count_in: Int | finish: Int {
  aside        | 0             | 2
  solo         | 3             | 5
  flop         | 3             | 7
  duet         | 4             | 14
  triumph      | 4             | 20
}

pub data Part { dancer: Dancer, pauses: List<Pause> }

// The dancers share one list of steps and one of beats, so in a duet their feet land together.
pub type Score {
  pub readonly kind: Kind,
  pub readonly steps: List<Step>,
  pub readonly beats: List<Int>,
  pub readonly parts: List<Part>,
  // The beat on which the last step is over.
  pub readonly end: Int,
}
  claim @beats.size == @steps.size and every part in @parts { part.pauses.size == @steps.size }
  claim every later in 0..@parts.size {
    every earlier in 0..later { @parts[earlier].dancer != @parts[later].dancer }
  }
  // The first step follows the count-in, and each waits until the one before is over.
  claim if @steps.size > 0 { @beats[0] == @kind.count_in }
  claim every gap in 0..@steps.size - 1 { @beats[gap + 1] >= over(@steps, @beats, gap) }
  claim @end == if @steps.size > 0 { over(@steps, @beats, @steps.size - 1) } else { @kind.count_in }
  // There's a rest just where a dancer has a break, and a longer one for a word.
  claim every gap in 0..@steps.size - 1 {
    @beats[gap + 1] - over(@steps, @beats, gap) == rest_in(@parts, gap)
  }

// The beat on which this step is over. A dash lasts twice as long as a dot.
spec fn over(steps: [Step], beats: [Int], at: Int) -> Int {
  require 0 <= at < steps.size and at < beats.size

  beats[at] + if steps[at] == :dash { 2 } else { 1 }
}

spec fn rest_in(parts: [Part], gap: Int) -> Int {
  if (any part in parts { part.pauses.get(gap) == :word_break }) { return 4 }
  if (any part in parts { part.pauses.get(gap) == :letter_break }) { 2 } else { 0 }
}

pub table beats_for(step: Step) -> Int {
  :dot  => 1
  :dash => 2
}

table beats_of_rest(pause: Pause) -> Int {
  :no_break     => 0
  :letter_break => 2
  :word_break   => 4
}

pub fn Score.alone(kind: Kind, dancer: Dancer, reading: Reading) -> Score {
  claim result.kind == kind and result.steps == reading.steps
  claim result.parts.size == 1 and result.reading_of(dancer) == reading

  arrange(kind, reading.steps, [Part { dancer, pauses: reading.pauses }])
}

pub fn Score.aside(dancer: Dancer, steps: [Step]) -> Score {
  claim result.kind == :aside and result.steps == steps
  claim result.parts.size == 1 and result.parts[0].dancer == dancer
  claim every pause in result.parts[0].pauses { pause == :no_break }

  arrange(:aside, steps, [Part { dancer, pauses: List.filled(steps.size, :no_break) }])
}

pub fn Score.duet(ruby: Reading, player: Reading) -> Score {
  require ruby.steps == player.steps
  claim result.kind == :duet and result.steps == ruby.steps
  claim result.reading_of(:ruby) == ruby and result.reading_of(:player) == player

  parts: List<Part> = [
    Part { dancer: :ruby, pauses: ruby.pauses },
    Part { dancer: :player, pauses: player.pauses },
  ]
  arrange(:duet, ruby.steps, parts)
}

// Wherever one dancer pauses, the other waits.
fn arrange(kind: Kind, steps: [Step], take parts: List<Part>) -> Score {
  proved require every part in parts { part.pauses.size == steps.size }
  proved require every later in 0..parts.size {
    every earlier in 0..later { parts[earlier].dancer != parts[later].dancer }
  }

  var beats = List<Int>(), next = kind.count_in
  for at, step in steps {
    invariant beats.size == at
    invariant next == if at > 0 { over(steps, beats, at - 1) } else { kind.count_in }

    // The steps so far rest just at the breaks.
    invariant every gap in 0..at - 1 {
      beats[gap + 1] - over(steps, beats, gap) == rest_in(parts, gap)
    }

    if at > 0 {
      next += (parts.map(part => beats_of_rest(part.pauses[at - 1])).max() else 0)
    }

    beats.push(next)
    next += beats_for(step)
  }

  Score { kind, steps: steps.list(), beats, parts, end: next }
}

pub fn Score.length(self) -> Int { @end + @kind.finish }

pub fn Score.reading_of(self, dancer: Dancer) -> Reading? {
  part = try @parts.first_where(part => part.dancer == dancer)
  Reading { steps: @steps, pauses: part.pauses }
}

// How many steps have landed by this beat.
pub fn Score.landed(self, beat: F64) -> Int { @beats.count(start => F64(start) <= beat) }
