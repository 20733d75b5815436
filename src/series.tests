import ./signals

test "units and offset make no difference, however extreme" {
  (low, high) = each((0.0, 1.0), (-1.7e308, 1.7e308), (0.0, 5e-324), (1e15, 1e15 + 0.125))
  expect Series([low, high, high, low]).values == [-1.0, 1.0, 1.0, -1.0]
}

test "what's left of a trend is standardized, in any unit" {
  unit = each(1.0, 1e-300, 1e305)
  signal = Series(signals.ramp_with_pattern(unit, 50.0 * unit), 1)
  for i, value in signals.ramp_with_pattern(0.0, 1.0) {
    expect signal.values[i].is_near(value, 1e-12)
  }
}

// The ramp's standard deviation is 115.47.
test "a trend has to leave a billionth of the standard deviation" {
  expect Series(signals.ramp_with_pattern(1.0, 1.15e-7), 1) fails :only_a_trend
  expect Series(signals.ramp_with_pattern(1.0, 1.16e-7), 1).trend is not none
}

test "a large offset doesn't hide that the samples are nothing but a trend" {
  power = each(-2, -300, 290)
  times =
    List.filled_by(300, i => "{170_000_000_000 + i}e{power}".to_float() else panic("a number"))
  expect Series(times, 1) fails :only_a_trend
}

test "samples of very different sizes can be detrended" {
  small = each(1e-18, 1e-19, 5e-324)
  signal = Series([0.12345678901234568, small, small, 0.12345678901234568, 9.0, -9.0], 1)
  expect signal.values.all(value => value.is_finite())
}

test "samples that a polynomial can pass through are nothing but a trend" {
  expect Series([3.0, 1.0, 4.0, 1.0, 5.0, 9.0][..each(2..=6)], 5) fails :only_a_trend
}

expect Series([2.5, 2.5], 1) fails :constant
expect Series([]) fails :empty
expect Series([2.5, 2.5]) fails :constant
