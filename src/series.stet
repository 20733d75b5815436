// A measured series, in a form that doesn't depend on the instrument's units or offset.
import math
import ./rounding
import ./trend { Degree, Trend }

pub type Series {
  pub readonly values: List<F64>,          // These have a mean of 0 and a standard deviation of 1.
  pub readonly rounding_steps: List<F64>,  // There's one for each value.
  pub readonly trend: Trend?,              // This was removed from the values.
}

pub table Unusable | message: Str {
  empty            | "the input has no samples"
  constant         | "all the samples are the same, so there's nothing to analyze"
  only_a_trend     | "the samples are nothing but a trend, so removing it leaves nothing to analyze"
}

// Removing a trend has to leave this much of the standard deviation.
const least_left = 1e-9

// The samples have to be finite.
pub fn Series.new(samples: [F64], detrend: Degree? = none) -> Series {
  claim if succeeds { result.trend?.degree == detrend }

  if samples.is_empty() { fail Unusable.empty }
  if samples.all(sample => sample == samples[0]) { fail Unusable.constant }

  values = standardized(if detrend is none { copy samples } else { without_offset(samples) })
  degree = detrend
    else return Series { values, rounding_steps: rounding.steps_of_samples(values), trend: none }

  (left, removed) = trend.remove(values, degree)
  deviation = root_mean_square(left)
  if deviation < least_left { fail Unusable.only_a_trend }

  // Subtracting a trend hides the rounding, so the steps come from the values as they were before.
  rounding_steps = rounding.steps_of_samples(values, unit: deviation)
  Series { values: standardized(left), rounding_steps, trend: removed }
}

// A fifth of the number of samples, rounded up.
pub fn Series.fifth(self) -> Int { @values.size.ceil_div(5) }

// Measures from the first sample in decimal, in units of the last digit. A float rounds a sample
// such as 1700000000.01, and that error would pass for a signal once the trend is gone.
fn without_offset(samples: [F64]) -> List<F64> {
  decimals = samples.map(sample => sample.decimal_digits() else panic("samples are finite"))
  var unit = decimals[0].1
  for (_, power) in decimals { unit = min(unit, power) }

  // These could overflow, but they differ too much in size to share an offset.
  if decimals.any(((_, power)) => power - unit > 18) { return copy samples }

  counts = decimals.map(((digits, power)) => i128(digits) * i128(Int(10).pow(power - unit)))
  counts.map(count => F64(count - counts[0]))
}

fn root_mean_square(values: [F64]) -> F64 { (math.dot(values, values) / F64(values.size)).sqrt() }

fn standardized(samples: [F64]) -> List<F64> {
  // Scaling by a power of two loses nothing, and keeps the squares of extreme samples in range.
  var largest = 0.0
  for sample in samples { largest = max(largest, sample.abs()) }
  (_, exponent) = largest.frexp()
  scaled = samples.map(sample => sample.ldexp(-exponent))

  // Measuring from the first sample keeps a large offset from spoiling the mean's last digits.
  shifted = scaled.map(sample => sample - scaled[0])
  mean = math.exact_sum(shifted) / F64(samples.size)
  centered = shifted.map(sample => sample - mean)
  deviation = root_mean_square(centered)
  centered.map(sample => sample / deviation)
}
