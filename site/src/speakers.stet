// Sound is behind a port, so that a test can hear what the page asks for.
import browser
import random

import ./instruments { Source, Voice }
import ./score { seconds_per_beat }
import ./soundtrack { Cue }

pub port Speakers {
  // Starts these cues now, in place of any that are playing.
  play(cues: [Cue])
  hush()
}

// The picture starts on the next frame, which is about this many seconds away.
const head_start = 0.02

// A dance that's cut short fades for this long, and is then stopped and disconnected.
const fade_time = 150ms
const fade_seconds = F64(fade_time.ms()) / 1000.0

// A fade never quite reaches silence, but divides the volume by e in each time constant. After 7.5
// of them, under a thousandth is left, which is too little to click as it's stopped.
const fade_time_constant = fade_seconds / 7.5

// `hall` mixes in the echo from the buildings, and keeps loud moments from clipping.
data Studio { context: AudioContext, noise: AudioBuffer, hall: AudioNode }

// A browser allows sound only after a press, so the studio is built for the first cue.
var opened: Studio? = none

// The sound of one dance. All of its sources go through its fader, so they can fade together.
data Mix { fader: GainNode, sources: List<Source> }

var latest_mix: Mix? = none

pub data WebAudio {}

pub WebAudio is Speakers {
  fn play(self, cues: [Cue]) { schedule(cues) }
  fn hush(self) { fade_out() }
}

fn schedule(cues: [Cue]) {
  fade_out()
  if @opened is none and window.supports("AudioContext") { @opened = open_studio() }
  studio = @opened else return
  context = studio.context
  if context.state != :running { wake(context) }

  fader = GainNode(context)
  fader.connect(studio.hall)
  now = context.current_time + head_start
  var sources = List<Source>()
  for cue in cues {
    output = StereoPannerNode(context, pan: cue.pan)
    output.connect(fader)
    start = now + F64(cue.beat) * seconds_per_beat
    sources.append(Voice { context, noise: studio.noise, output, start }.play(cue.sound))
  }

  @latest_mix = Mix { fader, sources }
}

// Silence isn't enough. The browser keeps working on a dance for as long as it's connected or has
// sources that are due to play, and a few of those are more than it can keep up with.
fn fade_out() {
  Mix { fader, sources } = @latest_mix.take() else return
  now = fader.context.current_time
  fader.gain.set_target_at_time(0.0, now, fade_time_constant)

  // A sound that has begun may go on through the fade, and the rest never begin.
  for source in sources {
    source.node.stop(if source.start > now { now } else { min(source.end, now + fade_seconds) })
  }

  disconnect_when_faded(fader)
}

// If another dance is replaced meanwhile, this one goes at once, so they can't pile up.
action disconnect_when_faded(fader: GainNode) {
  restart if running

  on_exit(() => fader.disconnect())
  await sleep(fade_time)
}

// A phone suspends its audio for a call. If it won't resume, the dance goes on in silence.
action wake(context: AudioContext) {
  restart if running

  await context.resume() catch _ {}
}

fn open_studio() -> Studio {
  context = AudioContext()
  hall = GainNode(context, gain: 0.7)
  echo = ConvolverNode(context, buffer: noise(context, 0.7, decay: 7.0))
  echo_level = GainNode(context, gain: 0.3)
  limiter = DynamicsCompressorNode(context, threshold: -12.0, knee: 6.0, ratio: 12.0, attack: 0.001)
  hall.connect(limiter)
  hall.connect(echo).connect(echo_level).connect(limiter)
  limiter.connect(context.destination)
  Studio { context, noise: noise(context, 2.0, decay: 0.0), hall }
}

fn noise(context: AudioContext, seconds: F64, decay: F64) -> AudioBuffer {
  length = (seconds * context.sample_rate).to_int_clamped(1, Int.max_value())
  var rng = random.new(length)
  samples = List.filled_by(
    length,
    at => F32((rng.float() * 2.0 - 1.0) * (-decay * F64(at) / F64(length)).exp()),
  )
  buffer = context.create_buffer(1, length, context.sample_rate)
  buffer.copy_to_channel(samples, 0)
  buffer
}
