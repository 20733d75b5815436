import random

type Spread = Int where 2 <= it <= 20_000

// The rule is worked out in whole counts, which thin out as they grow. Depending on the spread,
// anything from none to all of them repeat.
test "a value that repeats has its own step, if over 1% do" (
  spread: Spread,
  has_float_error: Bool,
  detrend: Degree?,
  seed: u16,
) {
  var rng = random.new(seed)
  counts = List.filled_by(150, at => 7 * rng.below(spread) * (1 + at / 50) + Int(at == 0))
  different = Set.of(counts).keys()
  repeated = different.filter(count => counts.count(other => other == count) > 1)
  samples = counts.map(
    count => F64(count) + (if has_float_error { 1e-10 * F64(spread) * rng.float() } else { 0.0 })
  )

  smallest = samples.map(sample => gap_from(sample, samples)).min() else panic("there are samples")
  var unit = deviation_of(samples)
  if detrend is some(degree) {
    unit *= deviation_of(trend.remove(standardized(samples), degree).0)
  }

  for at, resolution in Series(samples, detrend).resolutions {
    has_own = repeated.has(counts[at]) and F64(repeated.size) / F64(different.size) > 0.01
    step = if has_own {
      gap_from(F64(counts[at]), counts.map(count => F64(count)))
    } else {
      smallest
    }

    expect resolution.is_near((step / unit).clamp(1e-9, 0.05), 1e-10)
  }
}

fn gap_from(sample: F64, samples: [F64]) -> F64 {
  gaps = samples.map(other => (other - sample).abs()).filter(gap => gap > 0.0)
  gaps.min() else panic("the samples vary")
}

fn deviation_of(samples: [F64]) -> F64 {
  mean = math.exact_sum(samples) / F64(samples.size)
  (math.sum_of(samples, sample => (sample - mean).powi(2)) / F64(samples.size)).sqrt()
}

// Returns the step of a 0 that's followed by these values, and then by 2, 3, 4… up to `last`.
fn step_of_zero(near: [F64], last: Size) -> F64 {
  rounding_steps([0.0] + near + List.filled_by(last - 1, at => F64(at + 2)))[0]
}

test "one value that repeats is enough among 99 different values, and not among 100" {
  expect step_of_zero([0.0], 99) == 2.0
  expect step_of_zero([0.0], 100) == 1.0
}

test "samples have the same value if gaps of at most a billionth link them" {
  expect step_of_zero([-1e-9], 9) == 2.0
  expect step_of_zero([-1.1e-9], 9) == 1.1e-9
  expect step_of_zero([-1e-9, -2e-9], 9) == 2.0
}

test "the nearest other value may be on either side, and needn't repeat" {
  expect step_of_zero([0.0, -1.5], 9) == 1.5
  expect step_of_zero([0.0, -2.5], 9) == 2.0
}
