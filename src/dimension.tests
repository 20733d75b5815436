import ./plain { Setup }
import ./signals

fn choice_for(samples: [F64], delay: Int) -> (Int, Basis) {
  choice = choose(signals.series_of(samples), delay, 4 * delay, 6) catch _ { panic("too short") }
  (choice.coordinates, choice.basis)
}

test "known systems get their known dimensions" {
  expect choice_for(signals.logistic(600), 1) == (1, :few_false_neighbors)
  expect choice_for(signals.henon(600), 1) == (2, :few_false_neighbors)
  expect choice_for(signals.lorenz(3000), 8) == (3, :few_false_neighbors)
}

test "rounding to eight bits doesn't make neighbors false" {
  rounded = signals.henon(2000).map(x => (x * 100.0).round())
  expect choice_for(rounded, 1) == (2, :few_false_neighbors)
}

test "nor does floating-point error in a signal that repeats exactly" {
  (coordinates, basis) = choice_for(signals.sine(1000, 40.0), 10)
  expect coordinates <= 2 and basis == :few_false_neighbors
}

test "noise keeps its false neighbors in every dimension" {
  expect choice_for(signals.noise(600, 0.0, 1), 1).1 == :fewest_false_neighbors
}

test "only the dimensions that the series has room for are tried" {
  signal = signals.series_of(signals.noise(100, 0.0, 1))
  expect choose(signal, 10, 1, 10).curve.size == 3
  expect choose(signal, 1, 48, 10).curve.size == 2
  expect choose(signal, 1, 49, 10) fails TooShort { samples: 100, needed: 101 }
}

test is_false {
  0.01, 0.09, 0.001 => false
  0.01, 0.11, 0.001 => true
  0.0, 0.09, 0.01   => false
  1.5, 1.5, 0.001   => true
}

test "the share of false neighbors is what a search of all pairs gives" (setup: Setup) {
  signal = setup.signal(is_rounded: each(false, true))
  next = setup.dimension * setup.delay
  points = 60 - next
  var false_count = 0
  for time in 0..points {
    other = setup.neighbors_of(signal.values, points, time)[0]
    distance = setup.counted_distance(signal, time, other)
    jump = (signal.values[time + next] - signal.values[other + next]).abs()
    is_pulled_away = jump > 10.0 * distance
    if is_pulled_away or distance * distance + jump * jump > 4.0 { false_count += 1 }
  }

  expect false_share(signal, setup.embedding()) == F64(false_count) / F64(points)
}

test "the search stops at the first dimension with at most 1% false neighbors" {
  kicks = signals.noise(400, 0.0, 1)
  strength = each(0.0, 0.02, 0.05, 0.1)
  clean = signals.henon(400)
  signal = signals.series_of(List.filled_by(400, time => clean[time] + strength * kicks[time]))
  choice = choose(signal, 1, 4, 8)
  expect (choice.coordinates, choice.basis) == (choice.curve.size, :few_false_neighbors)
  for trial in choice.curve {
    expect (trial.false_share <= 0.01) == (trial.dimension == choice.coordinates)
  }
}

test "failing that, it takes the first within a percentage point of the best" {
  shares = [0.9, 0.211, 0.209, 0.2, 0.3]
  expect first_near_best(List.filled_by(5, i => Trial { dimension: i + 1, false_share: shares[i] }))
    == 3
}
