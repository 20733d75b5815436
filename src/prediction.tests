import ./plain { Setup }
import ./signals

fn error_of(samples: [F64], dimension: Int, horizon: Int, window: Int = 4) -> F64 {
  embedding = Embedding { delay: 1, dimension, window }
  error(signals.series_of(samples).values, embedding, horizon) catch _ { panic("too short") }
}

test "chaos can be predicted a little way ahead, and no further" {
  expect error_of(signals.henon(1000), 2, 1) < 0.05
  expect error_of(signals.henon(1000), 2, 30) > 1.0
}

test "for white noise, the mean of four other samples misses by the root of 1 + 1/4" {
  expect error_of(signals.noise(2000, 0.0, 1), 2, 1).is_near(1.118, 0.04)
}

test "the same goes for coin tosses, whose points tie" {
  tosses = signals.noise(2000, 0.0, each(1..=5)).map(x => x.sign())
  expect error_of(tosses, 1, 1).is_near(1.118, 0.04)
}

test "a signal that repeats is predicted exactly" {
  expect error_of(signals.sine(200, 10.0), 2, 3) == 0.0
}

test "a drifting signal can't be predicted from its own adjacent samples" {
  ramp = List.filled_by(200, time => F64(time))
  expect error_of(ramp, 1, 1, window: 0) < 0.01
  expect error_of(ramp, 1, 1, window: 50) > 0.5
}

test "the error is what a search of all pairs gives" (setup: Setup) {
  values = signals.noise(60, 0.9, setup.seed)
  target = (setup.dimension - 1) * setup.delay + setup.ahead
  points = 60 - target
  var sum = 0.0
  for time in 0..points {
    var predicted = 0.0
    for other in setup.neighbors_of(values, points, time)[..4] {
      predicted += values[other + target] / 4.0
    }

    sum += (predicted - values[time + target]).powi(2)
  }

  expect error(values, setup.embedding(), setup.ahead) == (sum / F64(points)).sqrt().round_to(6)
}
