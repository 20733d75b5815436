// Chooses the delay between a point's coordinates, by mutual information (Fraser and Swinney).
import math
import ./fourier { Complex }

pub type Basis = first_minimum | decorrelation | map | given
pub data Information { delay: Int, nats: F64 }
pub data Choice { samples: Int, basis: Basis, curve: List<Information> = [] }

// Returns the first lag at which the autocorrelation is below 1/e. The values' mean has to be 0.
pub fn decorrelation_time(values: [F64]) -> Int {
  claim result >= 1

  // The padding keeps the end of the series from wrapping around to its start.
  var padded = copy values
  padded.grow_by(values.size, 0.0)
  while not fourier.is_quick_length(padded.size) { padded.push(0.0) }

  plan = fourier.Plan(padded.size)
  powers = plan.spectrum(padded).map(term => Complex { re: term.power(), im: 0.0 })
  covariances = plan.samples(powers)
  threshold = covariances[0] * F64(-1).exp()
  1 + (covariances[1..].find_where(c => c < threshold) else panic("the mean wasn't 0"))
}

// The values' mean has to be 0.
pub fn autocorrelation_at_1(values: [F64]) -> F64 {
  math.dot(values[1..], values[..values.size - 1]) / math.dot(values, values)
}

// Takes the first clear minimum within four decorrelation times. Most maps and kinds of noise have
// none, since their information only falls, and they get the decorrelation time itself.
pub fn choose(values: [F64], decorrelation: Int) -> Choice {
  bins = (values.size / 5).isqrt().clamp(4, 48)
  positions = bin_positions(values, bins)
  var curve = List<Information>(), delay = 1
  while delay <= min(4 * decorrelation, values.size / 2) {
    curve.push(Information { delay, nats: mutual_information(positions, bins, delay) })
    delay += 1 + delay / 50  // Long delays are tried in steps of about 2%.
  }

  // A smaller climb than this could be chance, which plays a larger part in a short series.
  margin = F64(bins - 1) / F64(2 * values.size) + 0.005
  if first_clear_minimum(curve.map(entry => entry.nats), margin) is some(at) {
    return Choice { samples: curve[at].delay, basis: :first_minimum, curve }
  }

  Choice { samples: decorrelation, basis: :decorrelation, curve }
}

// Finds the first valley that the curve climbs out of by more than the margin, and returns the
// middle of its floor. A clean oscillation's is so flat that its lowest point is an accident.
fn first_clear_minimum(curve: [F64], margin: F64) -> Int? {
  var lowest = F64.infinity()
  for at, value in curve {
    lowest = min(lowest, value)
    if value > lowest + margin {
      floor_start = curve.find_where(earlier => earlier <= lowest + margin) else panic("no floor")
      return (floor_start + at - 1) / 2
    }
  }

  none
}

// Places each value from 0 up to `bins - 1` by its rank, so that outliers can't empty the bins.
fn bin_positions(values: [F64], bins: Int) -> List<F64> {
  levels = values.sorted_by(value => value)
  values.map(value => {
    below = levels.partition_point(level => level < value)
    through = levels.partition_point(level => level <= value)
    F64(below + through) / F64(2 * values.size) * F64(bins - 1)
  })
}

// Each value is shared between its two nearest bins. With hard edges, the curve of a clean
// oscillation would be jagged, and full of false minima.
fn mutual_information(positions: [F64], bins: Int, delay: Int) -> F64 {
  pairs = positions.size - delay
  var joint = List.filled(bins * bins, 0.0)
  for time in 0..pairs {
    for (row, row_share) in bin_shares(positions[time]) {
      for (column, column_share) in bin_shares(positions[time + delay]) {
        joint[row * bins + column] += row_share * column_share
      }
    }
  }

  var rows = List.filled(bins, 0.0), columns = List.filled(bins, 0.0)
  for cell, count in joint {
    rows[cell / bins] += count
    columns[cell % bins] += count
  }

  entropy(rows, pairs) + entropy(columns, pairs) - entropy(joint, pairs)
}

fn bin_shares(position: F64) -> [(Int, F64); 2] {
  bin = position.floor().to_int() else panic("a bin's position is finite")
  [(bin, F64(bin + 1) - position), (bin + 1, position - F64(bin))]
}

fn entropy(counts: [F64], total: Int) -> F64 {
  var nats = 0.0
  for count in counts {
    if count > 0.0 { nats -= count / F64(total) * (count / F64(total)).ln() }
  }

  nats
}
