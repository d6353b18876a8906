// Works out the sound of one stroke of a bell, as a sum of sine waves that die away.
import math { tau }
import ../rules/pitch { Pitch, bicycle_bell }

// `ratio` is to the bell's own frequency, and `life` is a share of the time that it rings for.
data Partial { ratio: F64, level: F64, life: F64 }

// A tuned bell has a hum, a prime, a minor third, a fifth and a nominal, with a clang above them.
// No bell is quite round, so its strongest partials come in close pairs, which makes it shimmer.
const bronze = [
  Partial { ratio: 0.5, level: 0.1, life: 1.0 },
  Partial { ratio: 1.0, level: 0.26, life: 0.8 },
  Partial { ratio: 1.003, level: 0.08, life: 0.8 },
  Partial { ratio: 1.189, level: 0.07, life: 0.35 },
  Partial { ratio: 1.5, level: 0.025, life: 0.3 },
  Partial { ratio: 2.0, level: 0.19, life: 0.5 },
  Partial { ratio: 2.005, level: 0.05, life: 0.5 },
  Partial { ratio: 3.0, level: 0.09, life: 0.22 },
  Partial { ratio: 4.12, level: 0.06, life: 0.13 },
  Partial { ratio: 5.38, level: 0.04, life: 0.07 },
  Partial { ratio: 6.72, level: 0.03, life: 0.04 },
]

const tin = [
  Partial { ratio: 1.0, level: 0.2, life: 1.0 },
  Partial { ratio: 1.011, level: 0.08, life: 0.9 },
  Partial { ratio: 2.0, level: 0.07, life: 0.7 },
  Partial { ratio: 2.76, level: 0.07, life: 0.45 },
  Partial { ratio: 5.4, level: 0.04, life: 0.15 },
]

// The bicycle bell's clapper bounces once, this many cycles after it strikes. A whole number keeps
// the second blow from canceling the first.
const bounce_cycles = 50.0

const concert_a = 9

fn frequency(bell: Pitch) -> F64 { 440.0 * (2.0).pow(F64(bell - concert_a) / 12.0) }

// Real bells ring for longer, but then they'd cover up the gaps in a tune.
fn ring_seconds(bell: Pitch) -> F64 { 1.3 + 0.1 * F64(bicycle_bell - bell) }

// Adds a sine wave that has fallen to a thousandth after `seconds`. Each sample follows from the
// two before it, which is much quicker than taking a sine for each.
fn add_wave(edit samples: [F64], rate: F64, hertz: F64, level: F64, seconds: F64) {
  step = tau * hertz / rate
  fade = (0.001).pow(1.0 / (seconds * rate))
  pull = 2.0 * fade * step.cos()
  var now = 0.0, next = level * step.sin()
  for edit sample in samples {
    sample += now
    (now, next) = (next, pull * next - fade * fade * now)
  }
}

// `rate` is in samples a second.
pub fn stroke(bell: Pitch, rate: F64) -> List<F64> {
  (hertz, seconds) = (frequency(bell), ring_seconds(bell))
  var samples = List.filled((seconds * rate).to_int_clamped(1, 10_000_000), 0.0)
  is_tin = bell == bicycle_bell
  bounce = (bounce_cycles / hertz * rate).to_int_clamped(0, samples.size)
  blows: List<Int> = if is_tin { [0, bounce] } else { [0] }
  for start in blows {
    for partial in if is_tin { tin[..] } else { bronze[..] } {
      add_wave(
        edit samples[start..],
        rate,
        hertz * partial.ratio,
        partial.level,
        seconds * partial.life,
      )
    }
  }

  samples
}
