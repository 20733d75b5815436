// Removes drift, by subtracting the least-squares polynomial in time.
import math
import ./scaling

pub type Degree = Int where 1 <= it <= 5

// What was removed. Its share of the variance is from 0 to 1.
pub data Trend { degree: Int, variance_share: F64 }

pub data Detrended {
  before: List<F64>,  // The standardized samples, with their trend.
  after: List<F64>,   // What's left, standardized again.
  deviation: F64,     // The standard deviation of what's left, as a share of that before.
  removed: Trend,
}

// Removing a trend has to leave this much of the standard deviation.
const least_left = 1e-9

// Returns none if the samples are nothing but a trend. They have to be finite, and to vary.
pub fn detrend(samples: [F64], degree: Degree) -> Detrended? {
  before = scaling.standardized(without_offset(samples))
  (left, removed) = remove(before, degree)
  deviation = scaling.root_mean_square(left)
  if deviation < least_left { return none }
  Detrended { before, after: scaling.standardized(left), deviation, removed }
}

// Measures from the first sample in decimal, in units of the last digit. A float rounds a sample
// such as 1700000000.01, and that error would pass for a signal once the trend is gone.
fn without_offset(samples: [F64]) -> List<F64> {
  decimals = samples.map(sample => sample.decimal_digits() else panic("samples are finite"))
  var unit = decimals[0].1
  for (_, power) in decimals { unit = min(unit, power) }

  // These could overflow, but they differ too much in size to share an offset.
  if decimals.any(((_, power)) => power - unit > 18) { return copy samples }

  counts = decimals.map(((digits, power)) => i128(digits) * i128(Int(10).pow(power - unit)))
  counts.map(count => F64(count - counts[0]))
}

// Returns what's left, and what was removed. The values have to be standardized.
//
// Powers of time are too alike to fit accurately. Gram's polynomials are orthogonal over evenly
// spaced times, so each can be fitted and subtracted by itself.
pub fn remove(values: [F64], degree: Degree) -> (List<F64>, Trend) {
  claim result.1.degree == degree

  count = F64(values.size)
  var left = copy values, removed = 0.0
  var previous = List.filled(values.size, 0.0), polynomial = List.filled(values.size, 1.0)

  // A polynomial of one degree less than the number of values already passes through them all.
  for order in 0..=min(degree, values.size - 1) {
    overlap = math.exact_dot(left, polynomial)
    weight = overlap / math.exact_dot(polynomial, polynomial)
    for time, edit value in left { value -= weight * polynomial[time] }
    removed += weight * overlap

    square = F64(order * order)
    factor = square * (count * count - square) / (16.0 * square - 4.0)
    next = List.filled_by(values.size, time => {
      (F64(time) - (count - 1.0) / 2.0) * polynomial[time] - factor * previous[time]
    })

    (previous, polynomial) = (polynomial, next)
  }

  variance_share = removed / (removed + math.dot(left, left))
  (left, Trend { degree, variance_share })
}
