// Everything that's heard during a score, as a list of cues. Pitches are MIDI note numbers.
import ./morse { Letter }
import ./score { Dancer, Score }

pub type Sound =
  | toe
  | heel
  | piano(pitch: Int)
  | vibes(pitch: Int)
  | bass(pitch: Int)
  | horn(pitch: Int, beats: Int)
  | brush
  | applause
  | rain(beats: Int)

// `pan` runs from -1 on the left to 1 on the right.
pub data Cue { beat: Int, sound: Sound, pan: F64 = 0.0 }

// The band plays in F. Every note of this scale suits every bar of the bass line.
const pentatonic = [65, 67, 69, 72, 74, 77, 79, 81]
const bass_line = [41, 45, 48, 49, 50, 48, 45, 44, 43, 46, 50, 49, 48, 46, 43, 40]
const last_chord = [57, 62, 67, 72, 77]

pub fn cues(score: Score) -> List<Cue> {
  var all = List<Cue>()
  for part in score.parts {
    all.append(footwork(score, part.dancer))
    all.append(melody(score, part.dancer))
  }

  if score.kind != :aside { all.push(Cue { beat: 0, sound: :rain(score.length()) }) }
  if score.kind == :flop { all.append(sad_horn(score.end + 1)) }
  if score.kind == :duet {
    all.append(rhythm_section(score.end) + fanfare(score.end + 1))
  }

  all.sorted_by(cue => cue.beat)
}

table pan_of(dancer: Dancer) -> F64 {
  :lead    => -0.4
  :partner => 0.4
}

fn footwork(score: Score, dancer: Dancer) -> List<Cue> {
  List.filled_by(score.steps.size, at => Cue {
    beat: score.beats[at],
    sound: if score.steps[at] == :dot { :toe } else { :heel },
    pan: pan_of(dancer),
  })
}

// Each letter rings a note as it lights up, so two readings of one rhythm make two tunes.
fn melody(score: Score, dancer: Dancer) -> List<Cue> {
  if score.kind == :aside { return [] }
  reading = score.reading_of(dancer) else return []
  reading.groups().filter_map(group => {
    pitch = pitch_of(try group.letter())
    sound: Sound = if dancer == :lead { :piano(pitch - 12) } else { :vibes(pitch) }
    some(Cue { beat: score.beats[group.end() - 1], sound, pan: pan_of(dancer) })
  })
}

fn pitch_of(letter: Letter) -> Int { pentatonic[Int(letter) % pentatonic.size] }

fn rhythm_section(end: Int) -> List<Cue> {
  var all = List<Cue>()
  for beat in 0..end by 2 {
    all.push(Cue { beat, sound: :bass(bass_line[beat / 2 % bass_line.size]) })
    if beat % 4 == 2 { all.push(Cue { beat, sound: :brush }) }
  }

  all
}

fn fanfare(beat: Int) -> List<Cue> {
  last_chord.map(pitch => Cue { beat, sound: :horn(pitch - 1, 1) })
    + last_chord.map(pitch => Cue { beat: beat + 1, sound: :horn(pitch, 7) })
    + [Cue { beat: beat + 1, sound: :bass(41) }, Cue { beat: beat + 2, sound: :applause }]
}

fn sad_horn(beat: Int) -> List<Cue> {
  [Cue { beat, sound: :horn(53, 2) }, Cue { beat: beat + 2, sound: :horn(52, 4) }]
}
