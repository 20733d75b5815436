// A measured series, in a form that doesn't depend on the instrument's units or offset.
import math

pub type Series {
  pub readonly values: List<F64>,  // These have a mean of 0 and a standard deviation of 1.
  pub readonly resolution: F64,    // A distance below this is lost in the instrument's rounding.
}

pub table Unusable | message: Str {
  empty            | "the input has no samples"
  constant         | "all the samples are the same, so there's nothing to analyze"
}

// A signal with only a few levels, such as a switch, has steps that are real and not rounding.
const coarsest_resolution = 0.05

// Smaller differences are left over from floating-point arithmetic.
const finest_resolution = 1e-9

// The samples have to be finite.
pub fn Series.new(samples: [F64]) -> Series {
  if samples.is_empty() { fail Unusable.empty }
  if samples.all(sample => sample == samples[0]) { fail Unusable.constant }

  values = standardized(samples)
  Series { resolution: smallest_step(values).clamp(finest_resolution, coarsest_resolution), values }
}

fn standardized(samples: [F64]) -> List<F64> {
  // Scaling by a power of two loses nothing, and keeps the squares of extreme samples in range.
  var largest = 0.0
  for sample in samples { largest = max(largest, sample.abs()) }
  (_, exponent) = largest.frexp()
  scaled = samples.map(sample => sample.ldexp(-exponent))

  // Measuring from the first sample keeps a large offset from spoiling the mean's last digits.
  shifted = scaled.map(sample => sample - scaled[0])
  mean = math.exact_sum(shifted) / F64(samples.size)
  centered = shifted.map(sample => sample - mean)
  deviation = (math.dot(centered, centered) / F64(samples.size)).sqrt()
  centered.map(sample => sample / deviation)
}

fn smallest_step(values: [F64]) -> F64 {
  levels = values.sorted_by(value => value)
  var smallest = F64.infinity()
  for i in 1..levels.size {
    step = levels[i] - levels[i - 1]
    if step > 0.0 { smallest = min(smallest, step) }
  }

  smallest
}

test "units and offset make no difference, however extreme" {
  (low, high) = each((0.0, 1.0), (-1.7e308, 1.7e308), (0.0, 5e-324), (1e15, 1e15 + 0.125))
  expect Series([low, high, high, low]).values == [-1.0, 1.0, 1.0, -1.0]
}

test "the resolution is the smallest step between levels" {
  ramp = Series(List.filled_by(400, i => F64(i % 200)))
  expect ramp.resolution.is_near(ramp.values[1] - ramp.values[0], 1e-12)
  expect Series([0.0, 1.0]).resolution == 0.05
  expect Series([0.0, 1e-12, 1.0]).resolution == 1e-9
}

expect Series([]) fails :empty
expect Series([2.5, 2.5]) fails :constant
