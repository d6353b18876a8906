const test_rate = 16_000.0

// How much of this frequency there is in the first half second.
fn strength(samples: [F64], hertz: F64) -> F64 {
  var across = 0.0, up = 0.0
  for i, sample in samples[..8000] {
    angle = tau * hertz * F64(i) / test_rate
    across += sample * angle.cos()
    up += sample * angle.sin()
  }

  across * across + up * up
}

test "a bell sounds its own note more strongly than any other" {
  (bell, hertz) = each((0, 261.63), (9, 440.0), (19, 783.99), (24, 1046.5))
  samples = stroke(bell, test_rate)
  own = strength(samples, hertz)
  for semitones in -12..=12 {
    other = hertz * (2.0).pow(F64(semitones) / 12.0)
    expect semitones == 0 or strength(samples, other) < own
  }
}

test "a stroke is loud enough, never clips, and dies away before it ends" {
  sizes = stroke(each(0..=24), test_rate).map(sample => sample.abs())
  expect sizes.any(size => size > 0.3) and sizes.all(size => size < 1.0)
  expect sizes[sizes.size - 100..].all(size => size < 0.001)
}
