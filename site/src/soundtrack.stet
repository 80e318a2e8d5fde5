// Everything that's heard during a score, as a list of cues. Pitches are MIDI note numbers.
import ./morse { Letter }
import ./score { Dancer, Part, Score }

part proofs/soundtrack

pub type Sound =
  | toe
  | heel
  | piano(pitch: Int)
  | vibes(pitch: Int)
  | bass(pitch: Int)
  | horn(pitch: Int, beats: Int)
  | brush
  | applause
  | rain(beats: Int)

// `pan` runs from -1 on the left to 1 on the right.
pub data Cue { beat: Int, sound: Sound, pan: F64 = 0.0 }

// The band plays in F. Every note of this scale suits every bar of the bass line.
const pentatonic = [65, 67, 69, 72, 74, 77, 79, 81]
const bass_line = [41, 45, 48, 49, 50, 48, 45, 44, 43, 46, 50, 49, 48, 46, 43, 40]
const last_chord = [57, 62, 67, 72, 77]

spec fn is_footfall(cue: Cue) -> Bool { cue.sound is :toe | :heel }

// The toes and heels that come from this dancer's side of the stage.
spec fn feet_heard(all: [Cue], dancer: Dancer) -> [Cue] {
  all.filter(cue => is_footfall(cue) and cue.pan == pan_of(dancer))
}

// Each dot as a toe and each dash as a heel, in order and on its beat, with nothing between them.
spec fn sounds_out(feet: [Cue], score: Score) -> Bool {
  feet.size == score.steps.size and every at, cue in feet {
    cue.beat == score.beats[at] and cue.sound == if score.steps[at] == :dash { :heel } else { :toe }
  }
}

spec fn has_dancer(parts: [Part], dancer: Dancer) -> Bool {
  any part in parts { part.dancer == dancer }
}

pub fn cues(score: Score) -> List<Cue> {
  claim every dancer: Dancer {
    feet = feet_heard(result, dancer)
    if has_dancer(score.parts, dancer) { sounds_out(feet, score) } else { feet.is_empty() }
  }

  claim every cue in result {
    if is_footfall(cue) { cue.pan == pan_of(:ruby) or cue.pan == pan_of(:player) }
  }

  var all = List<Cue>()
  for at, part in score.parts {
    invariant every dancer: Dancer {
      feet = feet_heard(all, dancer)
      if has_dancer(score.parts[..at], dancer) { sounds_out(feet, score) } else { feet.is_empty() }
    }

    all.append(footwork(score, part.dancer))
    all.append(melody(score, part.dancer))
  }

  spec danced = all
  if score.kind != :aside { all.push(Cue { beat: 0, sound: :rain(score.length()) }) }
  if score.kind == :flop { all.append(sad_horn(score.end + 1)) }
  if score.kind is :duet | :triumph {
    all.append(rhythm_section(score.end) + fanfare(score.end + 1))
  }

  spec unsorted = all
  proof band_adds_no_feet(danced, unsorted)
  sorted = all.sorted_by(cue => cue.beat)
  proof sorting_keeps_feet(unsorted, sorted, score, :ruby)
  proof sorting_keeps_feet(unsorted, sorted, score, :player)
  sorted
}

table pan_of(dancer: Dancer) -> F64 {
  :ruby   => -0.4
  :player => 0.4
}

fn footwork(score: Score, dancer: Dancer) -> List<Cue> {
  claim sounds_out(result, score)
  claim every other: Dancer {
    if other == dancer {
      identical(feet_heard(result, other), result)
    } else {
      feet_heard(result, other).is_empty()
    }
  }

  List.filled_by(score.steps.size, at => Cue {
    beat: score.beats[at],
    sound: if score.steps[at] == :dot { :toe } else { :heel },
    pan: pan_of(dancer),
  })
}

// Each letter rings a note as it lights up, so two readings of one rhythm make two tunes.
fn melody(score: Score, dancer: Dancer) -> List<Cue> {
  claim every cue in result { not is_footfall(cue) }

  if score.kind == :aside { return [] }
  reading = score.reading_of(dancer) else return []
  reading.groups().filter_map(group => {
    pitch = pitch_of(try group.letter())
    sound: Sound = if dancer == :ruby { :piano(pitch - 12) } else { :vibes(pitch) }
    some(Cue { beat: score.beats[group.end() - 1], sound, pan: pan_of(dancer) })
  })
}

fn pitch_of(letter: Letter) -> Int { pentatonic[Int(letter) % pentatonic.size] }

fn rhythm_section(end: Int) -> List<Cue> {
  claim every cue in result { not is_footfall(cue) }

  var all = List<Cue>()
  for beat in 0..end by 2 {
    all.push(Cue { beat, sound: :bass(bass_line[beat / 2 % bass_line.size]) })
    if beat % 4 == 2 { all.push(Cue { beat, sound: :brush }) }
  }

  all
}

fn fanfare(beat: Int) -> List<Cue> {
  claim every cue in result { not is_footfall(cue) }

  last_chord.map(pitch => Cue { beat, sound: :horn(pitch - 1, 1) })
    + last_chord.map(pitch => Cue { beat: beat + 1, sound: :horn(pitch, 7) })
    + [Cue { beat: beat + 1, sound: :bass(41) }, Cue { beat: beat + 2, sound: :applause }]
}

fn sad_horn(beat: Int) -> List<Cue> {
  claim every cue in result { not is_footfall(cue) }

  [Cue { beat, sound: :horn(53, 2) }, Cue { beat: beat + 2, sound: :horn(52, 4) }]
}
