// Plays tones through Web Audio. It's behind a port so that tests can listen in.
import browser
import random
import ./voices { Tone, Wave }

const note_volume = 0.3
const silence = 0.0001
const echo_volume = 0.25
const echo_seconds = 1.4

// Times are in seconds, on the speaker's own clock.
pub port Speaker {
  now() -> F64
  play(tone: Tone, start: F64)

  // The tones that were to start after this time are never heard. The others ring on.
  cancel(after: F64)
}

pub data Synthesizer {}

pub Synthesizer is Speaker {
  fn now(self) -> F64 { open_hall()?.context.current_time else 0.0 }

  fn play(self, tone: Tone, start: F64) {
    hall = open_hall() else return
    now = hall.context.current_time
    speaker.waiting.retain(it => it.start > now)
    for wave in tone.waves() {
      speaker.waiting.push(Waiting { start, oscillator: ring(wave, start, hall) })
    }
  }

  fn cancel(self, after: F64) {
    for it in speaker.waiting.filter(it => it.start > after) { it.oscillator.stop(0) }
    speaker.waiting.retain(it => it.start <= after)
  }
}

data Waiting { start: F64, oscillator: OscillatorNode }

var output: GainNode? = none
var waiting: List<Waiting> = []

// A browser allows sound only after a click or a key press, so this waits for the first note.
fn open_hall() -> GainNode? {
  if @output is none and window.supports("AudioContext") { @output = build_hall(AudioContext()) }
  hall = try @output
  if hall.context.as<AudioContext>() is some(context) { wake(context) }
  hall
}

// A phone suspends the sound for a call, or while the page is out of sight.
action wake(context: AudioContext) {
  restart if running

  await context.resume() catch _ {}
}

// Returns the way in to a hall that adds a little echo, and keeps big chords from clipping.
fn build_hall(context: BaseAudioContext) -> GainNode {
  entrance = GainNode(context, gain: note_volume)
  walls = ConvolverNode(context, buffer: fading_noise(context))
  echo = GainNode(context, gain: echo_volume)
  limiter = DynamicsCompressorNode(context, threshold: -14, knee: 10, ratio: 12)
  entrance.connect(limiter)
  entrance.connect(walls)
  walls.connect(echo)
  echo.connect(limiter)
  limiter.connect(context.destination)
  entrance
}

fn fading_noise(context: BaseAudioContext) -> AudioBuffer {
  length = (context.sample_rate * echo_seconds).to_int_clamped(1, 1_000_000)
  buffer = AudioBuffer(length: length, number_of_channels: 2, sample_rate: context.sample_rate)
  var rng = random.new(1)
  for channel in 0..2 {
    samples =
      List.filled_by(length, i => F32((rng.float() - 0.5) * (-7.0 * F64(i) / F64(length)).exp()))
    buffer.copy_to_channel(Float32Array(samples), channel)
  }

  buffer
}

fn ring(wave: Wave, start: F64, hall: GainNode) -> OscillatorNode {
  oscillator = OscillatorNode(hall.context, frequency: wave.hertz)
  envelope = GainNode(hall.context, gain: 0)
  envelope.gain.set_value_at_time(0, start)
  envelope.gain.linear_ramp_to_value_at_time(wave.level, start + wave.attack)
  envelope.gain.exponential_ramp_to_value_at_time(silence, start + wave.decay)
  oscillator.connect(envelope)
  envelope.connect(hall)
  oscillator.start(start)
  oscillator.stop(start + wave.decay)
  oscillator
}
