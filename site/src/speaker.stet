// The loudspeaker. It's a port so that a test can hear just what a player would.
import browser
import ./bell { Bell }
import ./bronze

pub port Speaker {
  ring(bell: Bell)
  click()
}

pub data WebAudio {}

pub WebAudio is Speaker {
  fn ring(self, bell: Bell) {
    rig = switched_on() else return
    ring_when_awake(rig, bell)
  }

  fn click(self) {
    rig = switched_on() else return
    if rig.context.state == :running { rig.play(rig.click, 1.0, -0.4) }
  }
}

data Rig { context: AudioContext, input: GainNode, bell: AudioBuffer, click: AudioBuffer }

// A browser allows sound only after a click or a key press, so this is made for the first note.
var built: Rig? = none

fn switched_on() -> Rig? {
  if @built is none and window.supports("AudioContext") { @built = Rig.new(AudioContext()) }
  @built
}

// A phone suspends the sound for a call, or when the page is put away. All that's started meanwhile
// would sound at once when it woke, so only the latest bell waits, and not for long.
action ring_when_awake(rig: Rig, bell: Bell) {
  restart if running

  if rig.context.state != :running {
    due = Clock.monotonic()
    await rig.context.resume() catch _ { return }
    if Clock.monotonic() - due > 1s { return }
  }

  rig.play(rig.bell, bronze.playback_rate(bell), F64(bell.semitones - 3) / 18.0)
}

fn Rig.new(context: AudioContext) -> Rig {
  input = GainNode(context, gain: 0.45)
  echo = ConvolverNode(context, buffer: echo_buffer(context))
  echo_volume = GainNode(context, gain: 0.4)
  limiter = DynamicsCompressorNode(context, threshold: -10, knee: 8, ratio: 10)
  input.connect(limiter)
  input.connect(echo)
  echo.connect(echo_volume)
  echo_volume.connect(limiter)
  limiter.connect(context.destination)
  Rig {
    context,
    input,
    bell: buffer_of([bronze.bell_samples()], bronze.sample_rate),
    click: buffer_of([bronze.click_samples()], bronze.sample_rate),
  }
}

// A convolver only takes a buffer at its context's own rate.
fn echo_buffer(context: AudioContext) -> AudioBuffer {
  rate = context.sample_rate.to_int() else panic("a sample rate is a whole number")
  buffer_of([bronze.echo_samples(rate, 1), bronze.echo_samples(rate, 2)], rate)
}

fn buffer_of(channels: [List<F32>], rate: Int) -> AudioBuffer {
  buffer =
    AudioBuffer(length: channels[0].size, number_of_channels: channels.size, sample_rate: rate)
  for channel, samples in channels { buffer.copy_to_channel(samples, channel) }

  buffer
}

fn Rig.play(self, buffer: AudioBuffer, rate: F64, pan: F64) {
  source = AudioBufferSourceNode(@context, buffer: buffer, playback_rate: rate)
  panner = StereoPannerNode(@context, pan: pan)
  source.connect(panner)
  panner.connect(@input)
  source.start()
}
