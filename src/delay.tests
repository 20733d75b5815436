import ./signals

fn choice_for(samples: [F64]) -> Choice {
  values = signals.series_of(samples).values
  choose(values, decorrelation_time(values))
}

test "a sine wave's delay is a quarter of its period" {
  choice = choice_for(signals.sine(2000, 40.3))
  expect (choice.samples, choice.basis) == (10, :first_minimum)
}

test "the Lorenz system's delay is the published 0.16 to 0.18 time units" {
  choice = choice_for(signals.lorenz(4000))
  expect 8 <= choice.samples <= 9 and choice.basis == :first_minimum
}

test "maps and white noise have no minimum, and get a delay of 1" {
  choice =
    choice_for(each(signals.henon(1000), signals.logistic(1000), signals.noise(1000, 0.0, 1)))
  expect (choice.samples, choice.basis) == (1, :decorrelation)
}

test "a sine wave decorrelates where its cosine falls below 1/e" {
  expect decorrelation_time(signals.sine(4000, 40.0)) == 8  // acos(1/e) is 7.6 fortieths of a turn.
}

test "two levels share ln 2 nats if they alternate, and none if they're independent" {
  expect mutual_information([0.0, 1.0, 0.0, 1.0, 0.0], 4, 1).is_near(F64(2).ln(), 1e-12)
  expect mutual_information([0.0, 0.0, 1.0, 1.0, 0.0], 4, 1).is_near(0.0, 1e-12)
}

test first_clear_minimum {
  [3.0, 2.0, 2.05, 1.0, 1.5, 0.0, 1.0], 0.1 => 3
  [3.0, 2.0, 1.0, 1.05], 0.1                => none
  [], 0.1                                   => none
}

test "the autocorrelation at lag 1 is a share of every sample's square" {
  expect autocorrelation_at_1([1.0, 1.0, -1.0, -1.0]) == 0.25
  expect autocorrelation_at_1(signals.noise(4000, 0.9, 1)).is_near(0.9, 0.02)
}
