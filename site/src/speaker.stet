// The loudspeaker. It's a port so that a test can hear just what a player would.
import browser
import ./bell { Bell }
import ./bronze

pub port Speaker {
  ring(bell: Bell)
  click()

  // Cuts off all that's sounding, or waiting to, for good.
  silence()
}

// A sound that stopped at once would pop.
const fade_seconds = 0.04

pub data WebAudio {}

pub WebAudio is Speaker {
  fn ring(self, bell: Bell) {
    rig = switched_on() else return
    ring_when_awake(rig, bell)
  }

  fn click(self) {
    rig = switched_on() else return
    if rig.context.state == :running { play(rig, rig.click, 1.0, -0.4) }
  }

  fn silence(self) { cut_off() }
}

data Rig {
  context: AudioContext,
  limiter: DynamicsCompressorNode,
  bell: AudioBuffer,
  click: AudioBuffer,
  echo: AudioBuffer,
}

// The way that sounds take to the limiter, both straight and through the echo. An echo can't be
// emptied, so a bus that has been cut off is never used again.
data Bus { input: GainNode, fader: GainNode }

// A browser allows sound only after a click or a key press, so this is made for the first note.
var built: Rig? = none

var open_bus: Bus? = none

fn switched_on() -> Rig? {
  if @built is none and window.supports("AudioContext") { @built = Rig.new(AudioContext()) }
  @built
}

// A phone suspends the sound for a call, or when the page is put away. All that's started meanwhile
// would sound at once when it woke, so only the latest bell waits, and not for long.
action ring_when_awake(rig: Rig, bell: Bell) {
  restart if running

  if rig.context.state != :running {
    due = Clock.monotonic()
    await rig.context.resume() catch _ { return }
    if Clock.monotonic() - due > 1s { return }
  }

  play(rig, rig.bell, bronze.playback_rate(bell), F64(bell.semitones - 3) / 18.0)
}

fn cut_off() {
  ring_when_awake.stop()
  fader = @open_bus.take()?.fader else return
  now = fader.context.current_time

  // A fade that began while the sound was suspended would be heard when it woke.
  fader.gain.set_value_at_time(if fader.context.state == :running { 1.0 } else { 0.0 }, now)
  fader.gain.linear_ramp_to_value_at_time(0.0, now + fade_seconds)
}

fn Rig.new(context: AudioContext) -> Rig {
  // It has to be quick and hard, since a quick run piles up many strokes of one bell.
  limiter = DynamicsCompressorNode(context, threshold: -10, knee: 8, ratio: 20, attack: 0.001)
  limiter.connect(context.destination)
  Rig {
    context,
    limiter,
    bell: buffer_of([bronze.bell_samples()], bronze.sample_rate),
    click: buffer_of([bronze.click_samples()], bronze.sample_rate),
    echo: echo_buffer(context),
  }
}

fn Bus.new(rig: Rig) -> Bus {
  input = GainNode(rig.context, gain: 0.45)
  echo = ConvolverNode(rig.context, buffer: rig.echo)
  echo_volume = GainNode(rig.context, gain: 0.4)
  fader = GainNode(rig.context)
  input.connect(fader)
  input.connect(echo)
  echo.connect(echo_volume)
  echo_volume.connect(fader)
  fader.connect(rig.limiter)
  Bus { input, fader }
}

// A convolver only takes a buffer at its context's own rate.
fn echo_buffer(context: AudioContext) -> AudioBuffer {
  rate = context.sample_rate.to_int() else panic("a sample rate is a whole number")
  buffer_of([bronze.echo_samples(rate, 1), bronze.echo_samples(rate, 2)], rate)
}

fn buffer_of(channels: [List<F32>], rate: Int) -> AudioBuffer {
  buffer =
    AudioBuffer(length: channels[0].size, number_of_channels: channels.size, sample_rate: rate)
  for channel, samples in channels { buffer.copy_to_channel(samples, channel) }

  buffer
}

fn play(rig: Rig, buffer: AudioBuffer, rate: F64, pan: F64) {
  bus = @open_bus else Bus(rig)
  @open_bus = bus
  source = AudioBufferSourceNode(rig.context, buffer: buffer, playback_rate: rate)
  panner = StereoPannerNode(rig.context, pan: pan)
  source.connect(panner)
  panner.connect(bus.input)
  source.start()
}
