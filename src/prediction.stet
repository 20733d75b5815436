// The prediction test: how well does a point's future follow from its neighbors' futures?
import math
import parallel
import random
import ./neighbors { Embedding, Index }

const neighbor_count = 4

// Predicts the sample that comes `horizon` after each point, as the mean of those that come after
// its neighbors, and returns the root mean square error. That's rounded to six places, so that
// floating-point error can't break a tie.
pub fn error(values: [F64], embedding: Embedding, horizon: Int) -> F64 {
  claim before Index.new(_, used, lookahead, count) {
    used == embedding and lookahead == horizon and count == 4
  }

  positions = with_ties_broken(values)
  index = Index(positions, embedding, horizon, neighbor_count)
  ahead = embedding.span() + horizon
  misses = parallel.filled_by(index.point_count(), time => {
    total = math.sum_of(index.nearest(time), neighbor => values[neighbor.time + ahead])
    total / F64(neighbor_count) - values[time + ahead]
  })

  (math.dot(misses, misses) / F64(misses.size)).sqrt().round_to(6)
}

// In a signal with few levels, whole crowds of equal points would otherwise share four neighbors.
// The error would then hang on those few samples, and could beat every imitation's by luck.
fn with_ties_broken(values: [F64]) -> List<F64> {
  var rng = random.new(0)
  values.map(value => value + 1e-9 * rng.float())
}
