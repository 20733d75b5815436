import math
import printf
import random
import ./analysis { analysis_of }
import ./series { Series }
import ./settings { Settings }
import ./signals
import ./trend { Degree }

test "a step is the gap between values, kept from a billionth to 0.05" {
  ramp = Series(List.filled_by(400, i => F64(i % 200)))
  expect ramp.rounding_steps.all(step => step.is_near(ramp.values[1] - ramp.values[0], 1e-12))
  expect Series([0.0, 1.0]).rounding_steps == [0.05, 0.05]
  expect Series([0.0, 1e-12, 1.0]).rounding_steps == [0.05, 0.05, 1e-9]
  expect Series(List.filled_by(100, i => F64(i)) + [1e-12]).rounding_steps.all(step => step == 1e-9)
}

type Spread = Int where 2 <= it <= 20_000

// The rule is worked out in whole counts, which thin out as they grow. Depending on the spread,
// anything from none to all of them repeat.
test "a value that repeats has its own step, if over 1% do" (
  spread: Spread,
  has_float_error: Bool,
  detrend: Degree?,
  seed: u16,
) {
  var rng = random.new(seed)
  counts = List.filled_by(150, at => 7 * rng.below(spread) * (1 + at / 50) + Int(at == 0))
  different = Set.of(counts).keys()
  repeated = different.filter(count => counts.count(other => other == count) > 1)
  samples = counts.map(
    count => F64(count) + (if has_float_error { 1e-10 * F64(spread) * rng.float() } else { 0.0 })
  )

  smallest = samples.map(sample => gap_from(sample, samples)).min() else panic("there are samples")
  var unit = deviation_of(samples)
  if detrend is some(degree) {
    unit *= deviation_of(trend.remove(signals.series_of(samples).values, degree).0)
  }

  for at, found in Series(samples, detrend).rounding_steps {
    has_own = repeated.has(counts[at]) and F64(repeated.size) / F64(different.size) > 0.01
    step = if has_own {
      gap_from(F64(counts[at]), counts.map(count => F64(count)))
    } else {
      smallest
    }

    expect found.is_near((step / unit).clamp(1e-9, 0.05), 1e-10)
  }
}

fn gap_from(sample: F64, samples: [F64]) -> F64 {
  gaps = samples.map(other => (other - sample).abs()).filter(gap => gap > 0.0)
  gaps.min() else panic("the samples vary")
}

fn deviation_of(samples: [F64]) -> F64 {
  mean = math.exact_sum(samples) / F64(samples.size)
  (math.sum_of(samples, sample => (sample - mean).powi(2)) / F64(samples.size)).sqrt()
}

// Returns the step of a 0 that's followed by these values, and then by 2, 3, 4… up to `last`.
fn step_of_zero(near: [F64], last: Size) -> F64 {
  measure_steps([0.0] + near + List.filled_by(last - 1, at => F64(at + 2)))[0]
}

test "one value that repeats is enough among 99 different values, and not among 100" {
  expect step_of_zero([0.0], 99) == 2.0
  expect step_of_zero([0.0], 100) == 1.0
}

test "samples have the same value if gaps of at most a billionth link them" {
  expect step_of_zero([-1e-9], 9) == 2.0
  expect step_of_zero([-1.1e-9], 9) == 1.1e-9
  expect step_of_zero([-1e-9, -2e-9], 9) == 2.0
}

test "the nearest other value may be on either side, and needn't repeat" {
  expect step_of_zero([0.0, -1.5], 9) == 1.5
  expect step_of_zero([0.0, -2.5], 9) == 2.0
}

test "the step is measured before subtracting, and put in standard deviations of what's left" {
  fine = Series(signals.ramp_with_pattern(1.0, 50.0), 1)
  expect fine.rounding_steps.all(step => step.is_near(1.0 / 50.0, 1e-12))
  expect Series(signals.ramp_with_pattern(1.0, 10.0), 1).rounding_steps.all(step => step == 0.05)

  // Only one value of 400 repeats here, so every sample has the smallest step.
  close = Series(signals.ramp_with_pattern(1.0, 1000.0) + [1000.0 + 1e-10], 1)
  expect close.rounding_steps.all(step => step == 1e-9)
}

type Digits = Int where 3 <= it <= 6
type Changes = Int where 0 <= it <= 3

// This is given decimals or significant digits. A few samples may then be moved far less than they
// were rounded, and all may get the float error that comes of subtracting a baseline.
test "a chaotic map keeps a low dimension and its exponent, however it's written down" (
  is_henon: Bool,
  digits: Digits,
  are_significant: Bool,
  changes: Changes,
  has_baseline: Bool,
  seed: u8,
) {
  set_time_limit(120s)

  (exact, rate) = if is_henon {
    (signals.henon(2300), 0.419)
  } else {
    (signals.logistic(2300), 0.693)
  }

  var rng = random.new(seed)
  var samples = exact[seed..][..2000].map(sample => {
    written = printf.format_double(sample, if are_significant { 'g' } else { 'f' }, digits)
    baseline = if has_baseline { F64(rng.below(9)) } else { 0.0 }
    (written.to_float() else panic("a number")) + baseline - baseline
  })

  for _ in 0..changes { samples[rng.below(2000)] += F64(10).powi(-digits - 2) }
  found = analysis_of(samples, Settings { follow_for: 20 })

  // The logistic map needs just one, but rounding that README.md's rule doesn't cover can add one.
  coordinates = found.reconstruction.dimension.coordinates
  expect coordinates == 2 or (not is_henon and coordinates == 1)
  expect (found.separation.exponent_per_sample() else 0.0).is_near(rate, 0.2 * rate)
}
