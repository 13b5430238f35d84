// How strong one frequency is, in a quarter of a second that begins at `second`.
fn strength_at(samples: [F32], hertz: F64, second: Int) -> F64 {
  var real = 0.0, imaginary = 0.0
  for i in 0..sample_rate / 4 {
    angle = tau * hertz * F64(i) / F64(sample_rate)
    real += F64(samples[second * sample_rate + i]) * angle.cos()
    imaginary += F64(samples[second * sample_rate + i]) * angle.sin()
  }

  (real * real + imaginary * imaginary).sqrt()
}

test "the bell sounds C in three octaves and the E flat of its tierce, and not their neighbors" {
  samples = bell_samples()
  for hertz in [261.6, 523.3, 622.3, 1046.5] {
    expect strength_at(samples, hertz, 0) > 5.0 * strength_at(samples, hertz * 1.06, 0)
  }
}

test "the hum starts softer than the nominal, and outlasts it" {
  samples = bell_samples()
  expect strength_at(samples, 261.6, 0) < strength_at(samples, 1046.5, 0)
  expect strength_at(samples, 261.6, 3) > 10.0 * strength_at(samples, 1046.5, 3)
}

test "no sound clips, or ends with a pop" {
  samples = each(bell_samples(), click_samples(), echo_samples(48_000, 1))
  expect samples.all(sample => sample.abs() < 1.0) and samples.any(sample => sample.abs() > 0.05)
  expect samples[samples.size - 1] == 0.0
}

test "the bells are tuned to the scale of C" {
  hertz = Bell.all.map(bell => (c_hertz * playback_rate(bell)).to_fixed(0))
  expect hertz.join(" ") == "392 440 494 523 587 659 698 784 880 988 1047"
}
