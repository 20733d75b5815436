// Removes drift, by subtracting the least-squares polynomial in time.
import math

pub type Degree = Int where 1 <= it <= 5

// What was removed. Its share of the variance is from 0 to 1.
pub data Trend { degree: Int, variance_share: F64 }

// Returns what's left, and what was removed. The values have to be standardized.
//
// Powers of time are too alike to fit accurately. Gram's polynomials are orthogonal over evenly
// spaced times, so each can be fitted and subtracted by itself.
pub fn remove(values: [F64], degree: Degree) -> (List<F64>, Trend) {
  claim result.1.degree == degree

  count = F64(values.size)
  var left = copy values, removed = 0.0
  var previous = List.filled(values.size, 0.0), polynomial = List.filled(values.size, 1.0)

  // A polynomial of one degree less than the number of values already passes through them all.
  for order in 0..=min(degree, values.size - 1) {
    overlap = math.exact_dot(left, polynomial)
    weight = overlap / math.exact_dot(polynomial, polynomial)
    for time, edit value in left { value -= weight * polynomial[time] }
    removed += weight * overlap

    square = F64(order * order)
    factor = square * (count * count - square) / (16.0 * square - 4.0)
    next = List.filled_by(values.size, time => {
      (F64(time) - (count - 1.0) / 2.0) * polynomial[time] - factor * previous[time]
    })

    (previous, polynomial) = (polynomial, next)
  }

  variance_share = removed / (removed + math.dot(left, left))
  (left, Trend { degree, variance_share })
}
