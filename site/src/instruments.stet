// Builds each sound from oscillators and filtered noise. Times are in seconds, on the audio clock.
import browser

import ./score { seconds_per_beat }
import ./soundtrack { Sound }

// What an instrument needs to make one sound, and where and when to make it.
pub data Voice { context: BaseAudioContext, noise: AudioBuffer, output: AudioNode, start: F64 }

// An oscillator or a burst of noise that's due to play. `frequency` is its own, or its filter's.
pub data Source { node: AudioScheduledSourceNode, frequency: AudioParam, start: F64, end: F64 }

// Returns the sound's sources, so that the caller can cut it short.
pub fn Voice.play(self, sound: Sound) -> List<Source> {
  match sound {
    :toe => @toe()
    :heel => @heel()
    :piano(pitch) => @struck(pitch, [(1.0, 0.2), (2.0, 0.1), (3.0, 0.05), (4.0, 0.02)], 0.9)
    :vibes(pitch) => @struck(pitch, [(1.0, 0.2), (4.0, 0.04)], 1.2)
    :bass(pitch) => @struck(pitch, [(1.0, 0.24), (2.0, 0.13), (3.0, 0.06)], 0.7)
    :horn(pitch, beats) => [@horn(pitch, F64(beats) * seconds_per_beat)]
    :brush => [@hiss(7500.0, 0.7, @fade(0.1, 0.01, 0.16))]
    :applause => @applause()
    :rain(beats) => [@hiss(3200.0, 0.4, @swell(0.018, 0.4, F64(beats) * seconds_per_beat))]
  }
}

// A metal tap is a snap of bright noise, with a little ring to it.
fn Voice.toe(self) -> List<Source> {
  [
    @hiss(4200.0, 1.5, @fade(1.3, 0.001, 0.05)),
    @tone(:sine, 2350.0, @fade(0.22, 0.001, 0.06)),
    @tone(:triangle, 880.0, @fade(0.2, 0.001, 0.035)),
  ]
}

// A heel is a thump, then a wash of water that thins as it spreads, and then a few drops.
fn Voice.heel(self) -> List<Source> {
  thump = @tone(:triangle, 230.0, @fade(0.6, 0.002, 0.2)).bend(65.0, 0.1)
  wash = @hiss(700.0, 0.8, @fade(0.75, 0.012, 0.6)).bend(4200.0, 0.3)
  [thump, wash] + List.filled_by(3, drop => {
    voice = @later(0.12 + 0.06 * F64(drop))
    frequency = F64(900 + Random.below(900))
    voice.tone(:sine, frequency, voice.fade(0.04, 0.003, 0.07)).bend(frequency * 1.8, 0.06)
  })
}

// Each partial is a multiple of the pitch and a volume. The higher ones die away sooner.
fn Voice.struck(self, pitch: Int, partials: [(F64, F64)], seconds: F64) -> List<Source> {
  partials.map(((multiple, volume)) => {
    @tone(:sine, frequency_of(pitch) * multiple, @fade(volume, 0.005, seconds / multiple.sqrt()))
  })
}

// Brass is a sawtooth behind a filter that opens as the note is blown.
fn Voice.horn(self, pitch: Int, seconds: F64) -> Source {
  envelope = @swell(0.07, 0.03, seconds)
  bell = BiquadFilterNode(@context, type: :lowpass, q: 2.0)
  bell.frequency.set_value_at_time(500.0, @start)
  bell.frequency.exponential_ramp_to_value_at_time(frequency_of(pitch) * 7.0, @start + 0.08)
  bell.connect(envelope.input)
  @tone(:sawtooth, frequency_of(pitch), Envelope { ..envelope, input: bell })
}

// The claps come thick at first, and then thin out.
fn Voice.applause(self) -> List<Source> {
  claps = 90
  List.filled_by(claps, clap => {
    share = F64(clap) / F64(claps)
    voice = @later(share * (0.8 + 1.4 * share) + F64(Random.below(60)) / 1000.0)
    voice.hiss(F64(900 + Random.below(1700)), 1.6, voice.fade(0.5 - 0.4 * share, 0.002, 0.09))
  })
}

fn frequency_of(pitch: Int) -> F64 { 440.0 * (F64(pitch - 69) / 12.0).exp2() }

fn Voice.later(self, seconds: F64) -> Voice { Voice { ..self, start: @start + seconds } }

// A source connects to `input`, and can stop at `end`.
data Envelope { input: AudioNode, end: F64 }

// Rises quickly, and dies away as a struck thing does.
fn Voice.fade(self, volume: F64, attack: F64, seconds: F64) -> Envelope {
  node = @rise(volume, attack)
  node.gain.exponential_ramp_to_value_at_time(volume / 500.0, @start + seconds)
  Envelope { input: node, end: @start + seconds }
}

// Rises, holds, and then falls to nothing.
fn Voice.swell(self, volume: F64, attack: F64, seconds: F64) -> Envelope {
  node = @rise(volume, attack)
  node.gain.set_value_at_time(volume, @start + max(attack, seconds * 0.6))
  node.gain.linear_ramp_to_value_at_time(0.0, @start + seconds)
  Envelope { input: node, end: @start + seconds }
}

fn Voice.rise(self, volume: F64, seconds: F64) -> GainNode {
  node = GainNode(@context, gain: 0.0)
  node.gain.set_value_at_time(0.0, @start)
  node.gain.linear_ramp_to_value_at_time(volume, @start + seconds)
  node.connect(@output)
  node
}

fn Voice.tone(self, wave: OscillatorType, frequency: F64, envelope: Envelope) -> Source {
  node = OscillatorNode(@context, type: wave)
  node.connect(envelope.input)
  node.start(@start)
  node.stop(envelope.end)
  node.frequency.set_value_at_time(frequency, @start)
  Source { node, frequency: node.frequency, start: @start, end: envelope.end }
}

fn Voice.hiss(self, frequency: F64, sharpness: F64, envelope: Envelope) -> Source {
  node = AudioBufferSourceNode(@context, buffer: @noise, loop_value: true)
  filter = BiquadFilterNode(@context, type: :bandpass, q: sharpness)
  node.connect(filter)
  filter.connect(envelope.input)

  // Each burst starts somewhere else in the noise, so that no two steps sound quite alike.
  node.start(@start, F64(Random.below(1000)) / 1000.0)
  node.stop(envelope.end)
  filter.frequency.set_value_at_time(frequency, @start)
  Source { node, frequency: filter.frequency, start: @start, end: envelope.end }
}

// Slides to another frequency in the source's first `seconds`.
fn Source.bend(take self, frequency: F64, seconds: F64) -> Source {
  @frequency.exponential_ramp_to_value_at_time(frequency, @start + seconds)
  self
}
