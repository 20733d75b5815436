// A measured series, in a form that doesn't depend on the instrument's units or offset.
import ./rounding
import ./scaling
import ./trend { Degree, Trend }

pub type Series {
  pub readonly values: List<F64>,          // These have a mean of 0 and a standard deviation of 1.
  pub readonly rounding_steps: List<F64>,  // There's one for each value.
  pub readonly trend: Trend?,              // This was removed from the values.
}

pub table Unusable | message: Str {
  empty            | "the input has no samples"
  constant         | "all the samples are the same, so there's nothing to analyze"
  only_a_trend     | "the samples are nothing but a trend, so removing it leaves nothing to analyze"
}

// The samples have to be finite.
pub fn Series.new(samples: [F64], detrend: Degree? = none) -> Series {
  claim if succeeds { result.trend?.degree == detrend }

  if samples.is_empty() { fail Unusable.empty }
  if samples.all(sample => sample == samples[0]) { fail Unusable.constant }

  degree = detrend else {
    values = scaling.standardized(samples)
    return Series { values, rounding_steps: rounding.steps_of_samples(values), trend: none }
  }

  detrended = trend.detrend(samples, degree) else fail Unusable.only_a_trend

  // Subtracting a trend hides the rounding, so the steps come from the values as they were before.
  rounding_steps = rounding.steps_of_samples(detrended.before, unit: detrended.deviation)
  Series { values: detrended.after, rounding_steps, trend: detrended.removed }
}

// A fifth of the number of samples, rounded up.
pub fn Series.fifth(self) -> Int { @values.size.ceil_div(5) }
