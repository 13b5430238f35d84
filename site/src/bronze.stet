// The sounds, as samples. A bell is a sum of partials that die away at their own rates.
import math { tau }
import random
import ./bell { Bell }

pub const sample_rate = 32_000

const c_hertz = 523.25
const bell_seconds = 5

// `ratio` is to the note that the bell is named for, and `seconds` is how long the partial takes to
// fall to about a third. The tierce, a minor third up, is what makes it sound like a tower bell.
table Partial   | ratio: F64 | strength: F64 | seconds: F64 {
  hum           | 0.5        | 0.1           | 1.7
  prime         | 1.0        | 0.15          | 0.9
  tierce        | 1.189      | 0.085         | 0.55
  quint         | 1.498      | 0.02          | 0.35
  nominal       | 2.0        | 0.17          | 0.5
  tenth         | 2.51       | 0.03          | 0.2
  eleventh      | 2.67       | 0.025         | 0.16
  twelfth       | 3.0        | 0.08          | 0.24
  double_octave | 4.14       | 0.05          | 0.14
  upper_fourth  | 5.42       | 0.03          | 0.08
  upper_sixth   | 6.79       | 0.02          | 0.05
  triple_octave | 8.21       | 0.015         | 0.03
}

// How much faster than C a bell's sample is played. That also makes a small bell die away sooner,
// as a real one does.
pub fn playback_rate(bell: Bell) -> F64 { 2.0.pow(F64(bell.semitones) / 12.0) }

// One stroke of the bell C.
pub fn bell_samples() -> List<F32> {
  var samples = List.filled(bell_seconds * sample_rate, 0.0)
  for partial in Partial.all {
    // No casting is quite round, so each partial has a weaker twin that beats slowly against it.
    hertz = c_hertz * partial.ratio
    add_tone(edit samples, hertz, partial.strength, partial.seconds)
    add_tone(edit samples, hertz + 0.7 + partial.ratio, partial.strength * 0.3, partial.seconds)
  }

  faded_out(samples)
}

// The pawl of the drum's ratchet, dropping into a notch.
pub fn click_samples() -> List<F32> {
  var samples = List.filled(sample_rate / 20, 0.0)
  for hertz in [310.0, 1270.0, 2930.0] { add_tone(edit samples, hertz, 0.06, 0.005) }

  faded_out(samples)
}

// How the streets below answer a sudden sound: with noise that grows duller as it dies away.
pub fn echo_samples(rate: Size, seed: Int) -> List<F32> {
  var rng = random.new(seed), samples = List<F64>(), level = 0.0
  for i in 0..2 * rate {
    seconds = F64(i) / F64(rate)
    level += (rng.float() - 0.5 - level) / (2.0 + 8.0 * seconds)
    samples.push(level * (-2.5 * seconds).exp())
  }

  faded_out(samples)
}

// Each sample of a dying sine wave follows from the two before it, which saves millions of sines.
fn add_tone(edit samples: [F64], hertz: F64, strength: F64, seconds: F64) {
  angle = tau * hertz / F64(sample_rate)
  decay = (-1.0 / (seconds * F64(sample_rate))).exp()
  (pull, drag) = (2.0 * decay * angle.cos(), decay * decay)
  audible = (12.0 * seconds * F64(sample_rate)).to_int_clamped(0, samples.size)
  var now = 0.0, next = strength * decay * angle.sin()
  for i in 0..audible {
    samples[i] += now
    (now, next) = (next, pull * next - drag * now)
  }
}

// A sound that stopped short of silence would end with a pop.
fn faded_out(samples: [F64]) -> List<F32> {
  List.filled_by(
    samples.size,
    i => F32(samples[i] * min(1.0, 3.0 * (1.0 - F64(i + 1) / F64(samples.size)))),
  )
}
