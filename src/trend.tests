import json
import server/scenarios { run_command }
import ./command { refusal, with_tool }
import ./series { Series }
import ./signals

type Length = Int where 2 <= it <= 200

// Times run from -1 to 1 here.
fn power_of_time(length: Int, power: Int) -> List<F64> {
  List.filled_by(length, time => (2.0 * F64(time) / F64(length - 1) - 1.0).powi(power))
}

fn differences(values: [F64]) -> List<F64> {
  List.filled_by(max(values.size - 1, 0), at => values[at + 1] - values[at])
}

// Only the least-squares polynomial has both properties.
test "a polynomial of that degree is removed, and no such polynomial fits what's left" (
  length: Length,
  degree: Degree,
  seed: u16,
) {
  values = signals.series_of(signals.noise(length, 0.95, seed)).values
  (left, trend) = remove(values, degree)
  for power in 0..=degree {
    expect math.dot(left, power_of_time(length, power)).abs() < 1e-11
  }

  var removed = List.filled_by(length, time => values[time] - left[time])
  expect trend.variance_share.is_near(math.dot(removed, removed) / F64(length), 1e-12)
  expect 0.0 <= trend.variance_share <= 1.0
  for _ in 0..=degree { removed = differences(removed) }
  expect removed.all(difference => difference.abs() < 1e-12)
}

test "a long series loses no accuracy at the highest degree" {
  (left, _) = remove(signals.series_of(power_of_time(100_000, 5)).values, 5)
  expect left.all(value => value.abs() < 1e-13)
}

test "what's left of a trend is standardized, in any unit" {
  unit = each(1.0, 1e-300, 1e305)
  signal = Series(signals.ramp_with_pattern(unit, 50.0 * unit), 1)
  for i, value in signals.ramp_with_pattern(0.0, 1.0) {
    expect signal.values[i].is_near(value, 1e-12)
  }
}

// The ramp's standard deviation is 115.47.
test "a trend has to leave a billionth of the standard deviation" {
  expect Series(signals.ramp_with_pattern(1.0, 1.15e-7), 1) fails :only_a_trend
  expect Series(signals.ramp_with_pattern(1.0, 1.16e-7), 1).trend is not none
}

test "a large offset doesn't hide that the samples are nothing but a trend" {
  power = each(-2, -300, 290)
  times =
    List.filled_by(300, i => "{170_000_000_000 + i}e{power}".to_float() else panic("a number"))
  expect Series(times, 1) fails :only_a_trend
}

test "samples of very different sizes can be detrended" {
  small = each(1e-18, 1e-19, 5e-324)
  signal = Series([0.12345678901234568, small, small, 0.12345678901234568, 9.0, -9.0], 1)
  expect signal.values.all(value => value.is_finite())
}

test "samples that a polynomial can pass through are nothing but a trend" {
  expect Series([3.0, 1.0, 4.0, 1.0, 5.0, 9.0][..each(2..=6)], 5) fails :only_a_trend
}

test "removing slight drift gives the Hénon map its exponent back" with scenarios {
  with_tool(() => {
    input = signals.as_input(signals.drifting(signals.henon(1000), 0.0015))
    expect run_command("--imitations 19", input: input).stdout.contains("Exponent    none")

    output = run_command("--detrend 1 --imitations 19", input: input).stdout
    expect output.contains("Verdict     consistent with chaos\n")

    // The drift's variance is 0.19, and the map's is 0.52.
    trend = json.parse(run_command("--detrend 1 --imitations 1 --json", input: input).stdout)
    share = trend.at("trend").at("variance_share").float()
    expect trend.at("trend").at("degree").int() == 1 and share.is_near(0.265, 0.02)
    expect output.starts_with("""
      Samples     1000
      Trend       degree 1 removed, {(100.0 * share).to_fixed(1)}% of the variance
      Delay       1 sample
      """)
  })
}

test "a bare trend exits with 1, and a wrong degree with 2" with scenarios {
  with_tool(() => {
    input = List.filled_by(300, t => "{50 - 700 * t + 3 * t * t}e-2\n").join("")
    expect run_command("--detrend {each(2..=5)}", input: input)
      == refusal(1, "the samples are nothing but a trend, so removing it leaves nothing to analyze")
    expect run_command("--detrend 1", input: "4\n4\n")
      == refusal(1, "all the samples are the same, so there's nothing to analyze")
    expect run_command("--detrend 0", input: input).exit_code == 2
    expect run_command("--detrend 6", input: input).exit_code == 2
  })
}
