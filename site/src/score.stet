// A score says who dances which steps, and on which beats. The picture and the sound both follow
// it.
import ./morse { Pause, Step }
import ./reading { Reading }

pub const seconds_per_beat = 0.2

pub type Dancer = lead | partner

// An aside is a few steps that answer a press at once. A flop is a solo that spells no answer.
pub table Kind | count_in: Int | finish: Int {
  aside        | 0             | 2
  solo         | 3             | 5
  flop         | 3             | 7
  duet         | 4             | 14
}

pub data Part { dancer: Dancer, pauses: List<Pause> }

// The dancers share one list of steps and one of beats, so in a duet their feet land together.
pub type Score {
  pub readonly kind: Kind,
  pub readonly steps: List<Step>,
  pub readonly beats: List<Int>,
  pub readonly parts: List<Part>,
  // The beat on which the last step is over.
  pub readonly end: Int,
}

pub table beats_for(step: Step) -> Int {
  :dot  => 1
  :dash => 2
}

table beats_of_rest(pause: Pause) -> Int {
  :no_break     => 0
  :letter_break => 2
  :word_break   => 4
}

pub fn Score.alone(kind: Kind, dancer: Dancer, reading: Reading) -> Score {
  arrange(kind, reading.steps, [Part { dancer, pauses: reading.pauses }])
}

pub fn Score.aside(dancer: Dancer, steps: [Step]) -> Score {
  arrange(:aside, steps, [Part { dancer, pauses: List.filled(steps.size, :no_break) }])
}

pub fn Score.duet(lead: Reading, partner: Reading) -> Score {
  require lead.steps == partner.steps

  parts: List<Part> = [
    Part { dancer: :lead, pauses: lead.pauses },
    Part { dancer: :partner, pauses: partner.pauses },
  ]
  arrange(:duet, lead.steps, parts)
}

// Wherever one dancer pauses, the other waits.
fn arrange(kind: Kind, steps: [Step], take parts: List<Part>) -> Score {
  var beats = List<Int>(), next = kind.count_in
  for at, step in steps {
    if at > 0 {
      next += (parts.map(part => beats_of_rest(part.pauses[at - 1])).max() else 0)
    }

    beats.push(next)
    next += beats_for(step)
  }

  Score { kind, steps: steps.list(), beats, parts, end: next }
}

pub fn Score.length(self) -> Int { @end + @kind.finish }

pub fn Score.reading_of(self, dancer: Dancer) -> Reading? {
  part = try @parts.first_where(part => part.dancer == dancer)
  Reading { steps: @steps, pauses: part.pauses }
}

// How many steps have landed by this beat.
pub fn Score.landed(self, beat: F64) -> Int { @beats.count(start => F64(start) <= beat) }
