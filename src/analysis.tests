import ./signals

fn exponent_of(samples: [F64]) -> F64? {
  found = analyze(signals.series_of(samples), Settings { imitations: 1 }) catch _ {
    panic("too short")
  }

  :fitted(stretch) = found.estimate else return none
  stretch.exponent_per_sample(found.divergence)
}

test "chaotic maps get their published exponents, within 5%" {
  expect (exponent_of(signals.logistic(1000)) else 0.0).is_near(0.693, 0.035)
  expect (exponent_of(signals.henon(1000)) else 0.0).is_near(0.419, 0.021)
}

test "the Lorenz system gets its published exponent, within 20%" {
  expect ((exponent_of(signals.lorenz(4000)) else 0.0) / 0.02).is_near(0.906, 0.18)
}

test "linear noise gets no exponent" {
  expect exponent_of(signals.noise(600, each(0.0, 0.5, 0.9, -0.9), each(1..=2))) is none
}

test "a periodic signal gets no exponent" {
  expect exponent_of(signals.sine(600, each(7.0, 23.71))) is none
}
