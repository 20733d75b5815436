// Follows each point and its nearest neighbor, to see how fast they separate (Rosenstein, Collins
// and De Luca).

import parallel
import random
import ./neighbors { Embedding, Index }
import ./rounding
import ./series { Series }

// Levels are means of the natural logarithm of a distance, in standard deviations.
pub data Curve {
  stride: Int,  // `levels[i]` is reached after `i * stride` samples.
  levels: List<F64>,
  unrelated_level: F64,  // Points that have nothing to do with each other are this far apart.
}

// The number of samples after which the level at this position is reached.
pub fn Curve.time_at(self, position: Int) -> Int { position * @stride }
pub fn Curve.duration(self) -> Int { @time_at(@levels.size - 1) }

// The positions of the first level at or after a time, and of the last at or before it.
pub fn Curve.first_from(self, time: Int) -> Int { time.ceil_div(@stride) }
pub fn Curve.last_until(self, time: Int) -> Int { time / @stride }

const max_intervals = 400

// Follows the pairs for up to `follow_for` samples. The same pairs make up every level, so that the
// curve can't bend just because some of them have run off the end of the series.
pub fn follow(signal: Series, embedding: Embedding, follow_for: Int) -> Curve {
  require follow_for >= 1

  claim before Index.new(_, used, _, _) { used == embedding }
  claim succeeds == (signal.values.size - embedding.span() - follow_for > 2 * embedding.window + 1)
  claim if succeeds { (result.levels.size - 1) * result.stride <= follow_for }

  index = Index(signal.values, embedding, follow_for, 1)
  count = index.point_count()
  partners = parallel.filled_by(count, time => index.nearest(time)[0].time)
  stride = follow_for.ceil_div(max_intervals)
  rounding_steps = rounding.steps_of_points(signal.rounding_steps, embedding)
  levels = parallel.filled_by(follow_for / stride + 1, i => {
    level(signal.values, rounding_steps, embedding, partners, i * stride)
  })

  unrelated_level = level(signal.values, rounding_steps, embedding, shuffled_times(count), 0)
  Curve { stride, levels, unrelated_level }
}

fn shuffled_times(count: Size) -> List<Int> {
  var times = List.filled_by(count, time => time), rng = random.new(0)
  rng.shuffle(edit times)
  times
}

// There's a rounding step for each point, and a pair counts as at least the larger one apart.
fn level(
  values: [F64],
  rounding_steps: [F64],
  embedding: Embedding,
  partners: [Int],
  elapsed: Int,
) -> F64 {
  var sum = 0.0
  for time, partner in partners {
    squared = embedding.squared_distance(values, time + elapsed, partner + elapsed)
    least = max(rounding_steps[time + elapsed], rounding_steps[partner + elapsed])
    sum += max(squared, least * least).ln() / 2.0
  }

  sum / F64(partners.size)
}
