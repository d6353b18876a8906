// Plays strokes through the browser's Web Audio. It's behind a port, so that tests can listen.
import browser
import random
import ../rules/pitch { Pitch }
import ./timbre

pub port Speaker {
  play(bell: Pitch)

  // Makes no sound, but does the slow part of playing this bell ahead of time.
  prepare(bell: Pitch)
}

pub data BrowserSpeaker {}

pub BrowserSpeaker is Speaker {
  fn play(self, bell: Pitch) { play_stroke(bell) }
  fn prepare(self, bell: Pitch) { _ = output_for(bell) }
}

data Output { context: AudioContext, input: GainNode }

// A browser allows sound only after a click or a key press, so this is made for the first stroke.
var output: Output? = none
var sounds = Map<Int, AudioBuffer>()

// A bell's sound is worked out when it's first needed. This is none if the browser has no sound.
fn output_for(bell: Pitch) -> Output? {
  if @output is none and window.supports("AudioContext") { @output = open_output() }
  context = (try @output).context
  if not @sounds.has(bell) {
    @sounds[bell] = buffer_of(context, [timbre.stroke(bell, context.sample_rate)])
  }

  @output
}

fn play_stroke(bell: Pitch) {
  Output { context, input } = output_for(bell) else return
  source = AudioBufferSourceNode(context, buffer: @sounds.get(bell))
  source.connect(input)
  start_when_audible(context, source)
}

// Sound takes a moment to start, and even the smallest bell would still be ringing after this long.
const longest_delay = 1s

// A phone suspends sound during a call, and would then play at once every stroke that was started
// meanwhile. So only the latest stroke waits, and it's dropped if the wait is long.
action start_when_audible(context: AudioContext, source: AudioBufferSourceNode) {
  restart if running

  if context.state != :running {
    struck = Clock.monotonic()
    await context.resume() catch _ { return }
    if Clock.monotonic() - struck > longest_delay { return }
  }

  source.start()
}

// The bells are heard both directly and as an echo from the houses. The compressor keeps a quick
// run of heavy bells from clipping.
fn open_output() -> Output {
  context = AudioContext()
  input = GainNode(context, gain: 0.4)
  compressor = DynamicsCompressorNode(context, threshold: -12, knee: 12, ratio: 6)
  echo = ConvolverNode(context, buffer: buffer_of(context, echoes(context.sample_rate)))
  echo_level = GainNode(context, gain: 0.35)

  input.connect(compressor)
  input.connect(echo)
  echo.connect(echo_level)
  echo_level.connect(compressor)
  compressor.connect(context.destination)
  Output { context, input }
}

// A second of fading noise for each ear.
fn echoes(rate: F64) -> List<List<F64>> {
  length = rate.to_int_clamped(1, 1_000_000)
  var rng = random.new(0)
  List.filled_by(
    2,
    _ => List.filled_by(length, i => (rng.float() - 0.5) * (0.001).pow(F64(i) / rate)),
  )
}

fn buffer_of(context: AudioContext, channels: [List<F64>]) -> AudioBuffer {
  buffer = context.create_buffer(channels.size, channels[0].size, context.sample_rate)
  for i, samples in channels {
    buffer.copy_to_channel(Float32Array(samples.map(sample => F32(sample))), i)
  }

  buffer
}
