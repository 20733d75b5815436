import ./signals

type Length = Int where 2 <= it <= 200

// Times run from -1 to 1 here.
fn power_of_time(length: Int, power: Int) -> List<F64> {
  List.filled_by(length, time => (2.0 * F64(time) / F64(length - 1) - 1.0).powi(power))
}

fn differences(values: [F64]) -> List<F64> {
  List.filled_by(max(values.size - 1, 0), at => values[at + 1] - values[at])
}

// Only the least-squares polynomial has both properties.
test "a polynomial of that degree is removed, and no such polynomial fits what's left" (
  length: Length,
  degree: Degree,
  seed: u16,
) {
  values = signals.series_of(signals.noise(length, 0.95, seed)).values
  (left, trend) = remove(values, degree)
  for power in 0..=degree {
    expect math.dot(left, power_of_time(length, power)).abs() < 1e-11
  }

  var removed = List.filled_by(length, time => values[time] - left[time])
  expect trend.variance_share.is_near(math.dot(removed, removed) / F64(length), 1e-12)
  expect 0.0 <= trend.variance_share <= 1.0
  for _ in 0..=degree { removed = differences(removed) }
  expect removed.all(difference => difference.abs() < 1e-12)
}

test "a long series loses no accuracy at the highest degree" {
  (left, _) = remove(signals.series_of(power_of_time(100_000, 5)).values, 5)
  expect left.all(value => value.abs() < 1e-13)
}
