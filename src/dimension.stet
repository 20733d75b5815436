// Chooses how many coordinates a point needs, by counting false neighbors (Kennel, Brown and
// Abarbanel). A neighbor is false if one more coordinate pulls it away.
import parallel
import ./neighbors { Embedding, Index, TooShort }
import ./rounding
import ./series { Series }

pub type Basis = few_false_neighbors | fewest_false_neighbors | given
pub data Trial { dimension: Int, false_share: F64 }
pub data Choice { coordinates: Int, basis: Basis, curve: List<Trial> = [] }

const negligible_share = 0.01
const max_stretching = 10.0
const max_distance = 2.0  // This is in standard deviations.

// Takes the first dimension with hardly any false neighbors. Noise never gets there, and takes the
// first that's about as good as the best.
pub fn choose(signal: Series, delay: Int, window: Int, max_dimension: Int) -> Choice {
  require max_dimension >= 1

  claim before Index.new(_, used, _, _) { used.window == window and used.delay == delay }

  var curve = List<Trial>()
  for dimension in 1..=max_dimension {
    embedding = Embedding { delay, dimension, window }

    // Later stages need room to follow points.
    if embedding.span() > signal.values.size / 4 { break }
    share = false_share(signal, embedding) catch TooShort(shortage) {
      if curve.is_empty() { fail shortage }
      break
    }

    curve.push(Trial { dimension, false_share: share })
    if share <= negligible_share {
      return Choice { coordinates: dimension, basis: :few_false_neighbors, curve }
    }
  }

  Choice { coordinates: first_near_best(curve), basis: :fewest_false_neighbors, curve }
}

fn first_near_best(curve: [Trial]) -> Int {
  best = curve.min_by(trial => trial.false_share) else panic("one dimension is always tried")
  limit = best.false_share + negligible_share
  (curve.first_where(trial => trial.false_share <= limit) else best).dimension
}

pub fn false_share(signal: Series, embedding: Embedding) -> F64 {
  claim succeeds
    == (signal.values.size - embedding.dimension * embedding.delay > 2 * embedding.window + 1)

  index = Index(signal.values, embedding, embedding.delay, 1)
  next = embedding.span() + embedding.delay
  rounding_steps = rounding.steps_of_points(signal.rounding_steps, embedding)
  verdicts = parallel.filled_by(index.point_count(), time => {
    neighbor = index.nearest(time)[0]
    jump = (signal.values[time + next] - signal.values[neighbor.time + next]).abs()
    rounding_step = max(rounding_steps[time], rounding_steps[neighbor.time])
    is_false(neighbor.squared_distance.sqrt(), jump, rounding_step)
  })

  F64(verdicts.count(verdict => verdict)) / F64(verdicts.size)
}

// Without the rounding step, points that were rounded to one place would be false at any jump.
fn is_false(distance: F64, jump: F64, rounding_step: F64) -> Bool {
  jump > max_stretching * max(distance, rounding_step) or distance.hypot(jump) > max_distance
}
