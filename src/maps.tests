import server/scenarios { run_command }
import ./analysis { analysis_of }
import ./command { with_tool }
import ./settings { CountOrZero, Settings }
import ./signals

// Each exponent was worked out from the map's derivative, over 300,000 steps.
table TwoLobedMap | gain: F64 | damping: F64 | rate: F64 {
  holmes          | 2.77      | 0.2          | 0.595
  slower_holmes   | 2.76      | 0.2          | 0.546
  lightly_damped  | 2.75      | 0.1          | 0.705
  slowest_cubic   | 2.6       | 0.0          | 0.683
  slow_cubic      | 2.65      | 0.0          | 0.691
  quick_cubic     | 2.8       | 0.0          | 0.807
  quickest_cubic  | 2.9       | 0.0          | 0.879
}

type MapSamples = Int where 1500 <= it <= 2500

test "a noiseless map gets its exponent, however long it stays in each lobe" (
  map: TwoLobedMap,
  length: MapSamples,
  start: u8,
) {
  set_time_limit(120s)

  samples = signals.holmes(start + length, map.gain, map.damping)[start..]
  expect (analysis_of(samples).separation.exponent_per_sample() else 0.0).is_near(
    map.rate,
    0.15 * map.rate,
  )
}

test "a map is recognized whatever dimension is asked for, and a given delay is kept" {
  samples = signals.holmes(1000, 2.77, 0.2)
  settings = each(Settings { dimension: 3 }, Settings { max_dimension: 1 })
  expect analysis_of(samples, settings).reconstruction.delay.basis == :map
  expect analysis_of(samples, Settings { delay: 38 }).reconstruction.delay
    == delay.Choice { samples: 38, basis: :given }
}

// The flow is too smooth, the wave does as well with its own delay, and the rest are too noisy.
test "a flow, a quick wave, noise and a noisy map keep the delay that was found" {
  kicks = signals.noise(1000, 0.0, 1)
  clean = signals.holmes(1000, 2.77, 0.2)
  samples = each(
    signals.lorenz(1000),
    signals.sine(1000, 11.3),
    signals.noise(1000, 0.8, 1),
    List.filled_by(1000, time => clean[time] + 0.2 * kicks[time]),
  )

  found = analysis_of(samples).reconstruction.delay
  expect found.samples > 1 and found.basis != :map
}

test "the delay stays if the window leaves too few samples to count its false neighbors" {
  signal = signals.series_of(signals.holmes(1000, 2.77, 0.2))
  decorrelation = delay.decorrelation_time(signal.values)
  usual = delay.choose(signal.values, decorrelation)
  widest = CountOrZero(499 - usual.samples)
  expect correct_delay(signal, usual, WindowRule { given: widest, decorrelation })
    == delay.Choice { ..usual, samples: 1, basis: :map }
  expect correct_delay(signal, usual, WindowRule { given: widest + 1, decorrelation }) == usual
}

test "the report and JSON say if a map's delay was replaced" with scenarios {
  with_tool(() => {
    input = signals.as_input(signals.holmes(1000, 2.77, 0.2))
    expect run_command("--imitations 1", input: input).stdout.contains(
      "Delay       1 sample (as in a map, since each sample follows from the two before it)\n"
    )
    expect run_command("--imitations 1 --json", input: input).stdout
      .contains(`"delay":{"samples":1,"basis":"map","curve":[{"delay":1,`)
  })
}
