import ./plain { Setup }
import ./signals

fn curve_for(samples: [F64], delay: Int, dimension: Int, follow_for: Int) -> Curve {
  embedding = Embedding { delay, dimension, window: 4 * delay }
  follow(signals.series_of(samples), embedding, follow_for) catch _ { panic("too short") }
}

test "the logistic map's neighbors double their distance at each sample, until they're unrelated" {
  curve = curve_for(signals.logistic(1000), 1, 1, 20)
  expect (curve.stride, curve.levels.size) == (1, 21)
  for elapsed in 0..5 {
    expect (curve.levels[elapsed + 1] - curve.levels[elapsed]).is_near(0.693, 0.03)
  }

  expect curve.levels[20].is_near(curve.unrelated_level, 0.2)
}

test "white noise's neighbors are unrelated after one sample" {
  curve = curve_for(signals.noise(1000, 0.0, 1), 1, 1, 5)
  expect curve.levels[1].is_near(curve.unrelated_level, 0.2)
}

test "points that coincide give a finite, flat curve" {
  curve = curve_for(List.filled_by(100, time => F64(time % 3)), 1, 2, 10)
  expect curve.levels.all(height => height.is_near(F64(0.05).ln(), 1e-9))
}

test "a long curve is thinned, and keeps its time scale" {
  samples = signals.lorenz(1000)
  thinned = curve_for(samples, 8, 3, 401)
  expect (thinned.stride, thinned.levels.size) == (2, 201)
  expect thinned.duration() == 400

  // Dropping the last sample leaves the same pairs, and shifts every level by about the same.
  full = curve_for(samples[..999], 8, 3, 400)
  for i, height in thinned.levels { expect height.is_near(full.levels[2 * i], 0.01) }
}

test "the curve is what a search of all pairs gives" (setup: Setup) {
  signal = setup.signal(is_rounded: each(false, true))
  points = 60 - (setup.dimension - 1) * setup.delay - setup.ahead
  var sums = List.filled(setup.ahead + 1, 0.0)
  for time in 0..points {
    other = setup.neighbors_of(signal.values, points, time)[0]
    for elapsed, edit sum in sums {
      sum += setup.counted_distance(signal, time + elapsed, other + elapsed).ln()
    }
  }

  curve = follow(signal, setup.embedding(), setup.ahead)
  expect curve.levels.size == sums.size
  for elapsed, sum in sums {
    expect curve.levels[elapsed].is_near(sum / F64(points), 1e-9)
  }
}

test "unrelated points of a two-level signal coincide half the time" {
  curve = curve_for(List.filled_by(4000, time => F64(time % 2)), 1, 1, 1)
  expect curve.unrelated_level.is_near((F64(2).ln() + F64(0.05).ln()) / 2.0, 0.06)
}
