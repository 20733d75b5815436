// Rounding can put different states in one place. So each sample has a rounding step, and a smaller
// distance than that is taken to be lost. Everything here is in standard deviations.
import ./neighbors { Embedding }

// A smaller step would be left over from floating-point arithmetic.
const min_step = 1e-9

// A signal with only a few values, such as a switch, has steps that are real and not rounding.
const max_step = 0.05

// Values that are this close differ only by floating-point error.
const same_value_tolerance = 1e-9

// Returns each sample's step, as a multiple of `unit`.
pub fn steps_of_samples(values: [F64], unit: F64 = 1.0) -> List<F64> {
  measure_steps(values).map(step => (step / unit).clamp(min_step, max_step))
}

// A point's step is the largest among the samples that it holds.
pub fn steps_of_points(sample_steps: [F64], embedding: Embedding) -> List<F64> {
  List.filled_by(sample_steps.size - embedding.span(), time => {
    var largest = sample_steps[time]
    for axis in 1..embedding.dimension {
      largest = max(largest, sample_steps[time + axis * embedding.delay])
    }

    largest
  })
}

// Rounding makes values repeat, and needn't be equally coarse everywhere. So a value that repeats
// has its own step, unless so few do that it could be chance. The others have the smallest step.
fn measure_steps(values: [F64]) -> List<F64> {
  ordered = values.sorted_by(value => value)
  smallest = smallest_step(ordered)
  groups = groups_of(ordered)
  if 100 * groups.count(group => group.is_repeated) <= groups.size {
    return List.filled(values.size, smallest)
  }

  values.map(value => {
    at = groups.partition_point(group => group.high < value)
    if groups[at].is_repeated { gap_to_nearest(groups, at) } else { smallest }
  })
}

fn smallest_step(ordered: [F64]) -> F64 {
  var smallest = F64.infinity()
  for i in 1..ordered.size {
    step = ordered[i] - ordered[i - 1]
    if step > 0.0 { smallest = min(smallest, step) }
  }

  smallest
}

// The samples from `low` to `high` count as having the same value.
data ValueGroup { low: F64, high: F64, is_repeated: Bool }

fn groups_of(ordered: [F64]) -> List<ValueGroup> {
  var groups = List<ValueGroup>(), start = 0
  for end in 1..=ordered.size {
    if end < ordered.size and ordered[end] - ordered[end - 1] <= same_value_tolerance { continue }

    (low, high) = (ordered[start], ordered[end - 1])
    groups.push(ValueGroup { low, high, is_repeated: end - start > 1 })
    start = end
  }

  groups
}

fn gap_to_nearest(groups: [ValueGroup], at: Int) -> F64 {
  var gap = F64.infinity()
  if at > 0 { gap = groups[at].low - groups[at - 1].high }
  if at + 1 < groups.size { gap = min(gap, groups[at + 1].low - groups[at].high) }
  gap
}
