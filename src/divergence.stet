// Follows each point and its nearest neighbor, to see how fast they separate (Rosenstein, Collins
// and De Luca).

import parallel
import random
import ./neighbors { Embedding, Index }
import ./series { Series }

// Levels are means of the natural logarithm of a distance, in standard deviations.
pub data Curve {
  stride: Int,  // `levels[i]` is reached after `i * stride` samples.
  levels: List<F64>,
  unrelated_level: F64,  // Points that have nothing to do with each other are this far apart.
}

// The number of samples after which the last level is reached.
pub fn Curve.duration(self) -> Int { (@levels.size - 1) * @stride }

const max_intervals = 400

// Follows the pairs for up to `steps` samples. The same pairs make up every level, so that the
// curve can't bend just because some of them have run off the end of the series.
pub fn follow(signal: Series, embedding: Embedding, steps: Int) -> Curve {
  require steps >= 1

  claim before Index.new(_, used, _, _) { used == embedding }
  claim succeeds == (signal.values.size - embedding.span() - steps > 2 * embedding.window + 1)
  claim if succeeds { (result.levels.size - 1) * result.stride <= steps }

  index = Index(signal.values, embedding, steps, 1)
  count = index.point_count()
  partners = parallel.filled_by(count, time => index.nearest(time)[0].time)
  stride = steps.ceil_div(max_intervals)
  resolutions = embedding.largest_coordinates(signal.resolutions)
  levels = parallel.filled_by(steps / stride + 1, i => {
    level(signal.values, resolutions, embedding, partners, i * stride)
  })

  unrelated_level = level(signal.values, resolutions, embedding, shuffled_times(count), 0)
  Curve { stride, levels, unrelated_level }
}

fn shuffled_times(count: Size) -> List<Int> {
  var times = List.filled_by(count, time => time), rng = random.new(0)
  rng.shuffle(edit times)
  times
}

// There's a resolution for each point, and a pair is taken to be at least the coarser one apart.
fn level(
  values: [F64],
  resolutions: [F64],
  embedding: Embedding,
  partners: [Int],
  elapsed: Int,
) -> F64 {
  var sum = 0.0
  for time, partner in partners {
    squared = embedding.squared_distance(values, time + elapsed, partner + elapsed)
    least = max(resolutions[time + elapsed], resolutions[partner + elapsed])
    sum += max(squared, least * least).ln() / 2.0
  }

  sum / F64(partners.size)
}
