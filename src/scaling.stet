// Takes the instrument's units and offset out of the samples.
import math

// Returns values with a mean of 0 and a standard deviation of 1. The samples have to vary.
pub fn standardized(samples: [F64]) -> List<F64> {
  // Scaling by a power of two loses nothing, and keeps the squares of extreme samples in range.
  var largest = 0.0
  for sample in samples { largest = max(largest, sample.abs()) }
  (_, exponent) = largest.frexp()
  scaled = samples.map(sample => sample.ldexp(-exponent))

  // Measuring from the first sample keeps a large offset from spoiling the mean's last digits.
  shifted = scaled.map(sample => sample - scaled[0])
  mean = math.exact_sum(shifted) / F64(samples.size)
  centered = shifted.map(sample => sample - mean)
  deviation = root_mean_square(centered)
  centered.map(sample => sample / deviation)
}

pub fn root_mean_square(values: [F64]) -> F64 {
  (math.dot(values, values) / F64(values.size)).sqrt()
}
