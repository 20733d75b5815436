// A measured series, in a form that doesn't depend on the instrument's units or offset.
import math
import ./trend { Degree, Trend }

pub type Series {
  pub readonly values: List<F64>,       // These have a mean of 0 and a standard deviation of 1.
  pub readonly resolutions: List<F64>,  // For each value, a smaller distance is lost in rounding.
  pub readonly trend: Trend?,           // This was removed from the values.
}

pub table Unusable | message: Str {
  empty            | "the input has no samples"
  constant         | "all the samples are the same, so there's nothing to analyze"
  only_a_trend     | "the samples are nothing but a trend, so removing it leaves nothing to analyze"
}

// A signal with only a few levels, such as a switch, has steps that are real and not rounding.
const coarsest_resolution = 0.05

// Smaller differences are left over from floating-point arithmetic.
const finest_resolution = 1e-9

// Removing a trend has to leave this much of the standard deviation.
const least_left = 1e-9

// The samples have to be finite.
pub fn Series.new(samples: [F64], detrend: Degree? = none) -> Series {
  claim if succeeds { result.trend?.degree == detrend }

  if samples.is_empty() { fail Unusable.empty }
  if samples.all(sample => sample == samples[0]) { fail Unusable.constant }

  values = standardized(if detrend is none { copy samples } else { without_offset(samples) })

  // These are measured first, since subtracting a trend hides the instrument's steps.
  steps = rounding_steps(values)
  degree = detrend
    else return Series { values, resolutions: steps.map(resolution_for), trend: none }

  (left, removed) = trend.remove(values, degree)
  deviation = root_mean_square(left)
  if deviation < least_left { fail Unusable.only_a_trend }
  Series {
    values: standardized(left),
    resolutions: steps.map(step => resolution_for(step / deviation)),
    trend: removed,
  }
}

// A fifth of the number of samples, rounded up.
pub fn Series.fifth(self) -> Int { @values.size.ceil_div(5) }

// Measures from the first sample in decimal, in units of the last digit. A float rounds a sample
// such as 1700000000.01, and that error would pass for a signal once the trend is gone.
fn without_offset(samples: [F64]) -> List<F64> {
  decimals = samples.map(sample => sample.decimal_digits() else panic("samples are finite"))
  var unit = decimals[0].1
  for (_, power) in decimals { unit = min(unit, power) }

  // These could overflow, but they differ too much in size to share an offset.
  if decimals.any(((_, power)) => power - unit > 18) { return copy samples }

  counts = decimals.map(((digits, power)) => i128(digits) * i128(Int(10).pow(power - unit)))
  counts.map(count => F64(count - counts[0]))
}

fn resolution_for(step: F64) -> F64 { step.clamp(finest_resolution, coarsest_resolution) }

fn root_mean_square(values: [F64]) -> F64 { (math.dot(values, values) / F64(values.size)).sqrt() }

fn standardized(samples: [F64]) -> List<F64> {
  // Scaling by a power of two loses nothing, and keeps the squares of extreme samples in range.
  var largest = 0.0
  for sample in samples { largest = max(largest, sample.abs()) }
  (_, exponent) = largest.frexp()
  scaled = samples.map(sample => sample.ldexp(-exponent))

  // Measuring from the first sample keeps a large offset from spoiling the mean's last digits.
  shifted = scaled.map(sample => sample - scaled[0])
  mean = math.exact_sum(shifted) / F64(samples.size)
  centered = shifted.map(sample => sample - mean)
  deviation = root_mean_square(centered)
  centered.map(sample => sample / deviation)
}

// Rounding makes values repeat, and needn't be equally coarse everywhere. So a value that repeats
// has its own step, unless so few do that it could be chance. The others have the smallest step.
fn rounding_steps(values: [F64]) -> List<F64> {
  ordered = values.sorted_by(value => value)
  smallest = smallest_step(ordered)
  levels = levels_of(ordered)
  if 100 * levels.count(level => level.is_repeated) <= levels.size {
    return List.filled(values.size, smallest)
  }

  values.map(value => {
    at = levels.partition_point(level => level.high < value)
    if levels[at].is_repeated { gap_to_nearest(levels, at) } else { smallest }
  })
}

fn smallest_step(ordered: [F64]) -> F64 {
  var smallest = F64.infinity()
  for i in 1..ordered.size {
    step = ordered[i] - ordered[i - 1]
    if step > 0.0 { smallest = min(smallest, step) }
  }

  smallest
}

// The values from `low` to `high` count as the same.
data Level { low: F64, high: F64, is_repeated: Bool }

fn levels_of(ordered: [F64]) -> List<Level> {
  var levels = List<Level>(), start = 0
  for end in 1..=ordered.size {
    if end < ordered.size and ordered[end] - ordered[end - 1] <= finest_resolution { continue }

    levels.push(Level { low: ordered[start], high: ordered[end - 1], is_repeated: end - start > 1 })
    start = end
  }

  levels
}

fn gap_to_nearest(levels: [Level], at: Int) -> F64 {
  var gap = F64.infinity()
  if at > 0 { gap = levels[at].low - levels[at - 1].high }
  if at + 1 < levels.size { gap = min(gap, levels[at + 1].low - levels[at].high) }
  gap
}

test "units and offset make no difference, however extreme" {
  (low, high) = each((0.0, 1.0), (-1.7e308, 1.7e308), (0.0, 5e-324), (1e15, 1e15 + 0.125))
  expect Series([low, high, high, low]).values == [-1.0, 1.0, 1.0, -1.0]
}

test "the resolution is the smallest step between levels" {
  ramp = Series(List.filled_by(400, i => F64(i % 200)))
  expect ramp.resolutions.all(step => step.is_near(ramp.values[1] - ramp.values[0], 1e-12))
  expect Series([0.0, 1.0]).resolutions == [0.05, 0.05]
  expect Series([0.0, 1e-12, 1.0]).resolutions == [0.05, 0.05, 1e-9]
  expect Series(List.filled_by(100, i => F64(i)) + [1e-12]).resolutions.all(step => step == 1e-9)
}

// A ramp with this slope, plus a pattern that no line fits, whose standard deviation is `size`.
fn ramp_with_pattern(slope: F64, size: F64) -> List<F64> {
  List.filled_by(400, i => slope * F64(i) + size * [1.0, -1.0, -1.0, 1.0][i % 4])
}

test "what's left of a trend is standardized, in any unit" {
  unit = each(1.0, 1e-300, 1e305)
  signal = Series(ramp_with_pattern(unit, 50.0 * unit), 1)
  for i, value in ramp_with_pattern(0.0, 1.0) { expect signal.values[i].is_near(value, 1e-12) }
}

test "the step is measured before subtracting, and put in standard deviations of what's left" {
  fine = Series(ramp_with_pattern(1.0, 50.0), 1)
  expect fine.resolutions.all(step => step.is_near(1.0 / 50.0, 1e-12))
  expect Series(ramp_with_pattern(1.0, 10.0), 1).resolutions.all(step => step == 0.05)

  // Only one value of 400 repeats here, so every sample has the smallest step.
  close = Series(ramp_with_pattern(1.0, 1000.0) + [1000.0 + 1e-10], 1)
  expect close.resolutions.all(step => step == 1e-9)
}

// The ramp's standard deviation is 115.47.
test "a trend has to leave a billionth of the standard deviation" {
  expect Series(ramp_with_pattern(1.0, 1.15e-7), 1) fails :only_a_trend
  expect Series(ramp_with_pattern(1.0, 1.16e-7), 1).trend is not none
}

test "a large offset doesn't hide that the samples are nothing but a trend" {
  power = each(-2, -300, 290)
  times =
    List.filled_by(300, i => "{170_000_000_000 + i}e{power}".to_float() else panic("a number"))
  expect Series(times, 1) fails :only_a_trend
}

test "samples of very different sizes can be detrended" {
  small = each(1e-18, 1e-19, 5e-324)
  signal = Series([0.12345678901234568, small, small, 0.12345678901234568, 9.0, -9.0], 1)
  expect signal.values.all(value => value.is_finite())
}

test "samples that a polynomial can pass through are nothing but a trend" {
  expect Series([3.0, 1.0, 4.0, 1.0, 5.0, 9.0][..each(2..=6)], 5) fails :only_a_trend
}

expect Series([2.5, 2.5], 1) fails :constant
expect Series([]) fails :empty
expect Series([2.5, 2.5]) fails :constant
