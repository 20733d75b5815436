import ./export
import ./findings { Findings }
import ./neighbors { TooShort }
import ./report
import ./signals
import ./trend { Degree }
import ./warnings

// One imitation is enough for a test that doesn't look at the rank.
pub fn analysis_of(samples: [F64], take settings: Settings = Settings {}) -> Analysis {
  analyze(signals.series_of(samples), Settings { ..settings, imitations: 1 }) catch _ {
    panic("the samples were refused")
  }
}

test "chaotic maps get their published exponents, within 5%" {
  (samples, rate, tolerance) =
    each((signals.logistic(1000), 0.693, 0.035), (signals.henon(1000), 0.419, 0.021))
  expect (analysis_of(samples).separation.exponent_per_sample() else 0.0).is_near(rate, tolerance)
}

test "the Lorenz system gets its published exponent, within 20%" {
  rate = analysis_of(signals.lorenz(4000)).separation.exponent_per_sample() else 0.0
  expect (rate / 0.02).is_near(0.906, 0.18)
}

test "linear noise gets no exponent" {
  noise = signals.noise(600, each(0.0, 0.5, 0.9, -0.9), each(1..=2))
  expect analysis_of(noise).separation.exponent_per_sample() is none
}

test "a periodic signal gets no exponent" {
  expect analysis_of(signals.sine(600, each(7.0, 23.71))).separation.exponent_per_sample() is none
}

test "the default horizon is the delay" {
  expect analysis_of(signals.slow_wave(), Settings { delay: 7 }).horizon == 7
}

// Each stage looks a different way ahead, so the number of samples that's needed shows which one
// refused, and that it was given the whole window.
test "every stage keeps to the window that was asked for" {
  signal = signals.series_of(signals.henon(104))
  usual = Settings { delay: 1, dimension: 1, follow_for: 2, imitations: 1 }
  expect analyze(signal, Settings { ..usual, dimension: none, window: 60 }) fails TooShort {
    samples: 104,
    needed: 123,
  }

  expect analyze(signal, Settings { ..usual, window: 60 }) fails TooShort {
    samples: 104,
    needed: 124,
  }

  // The prediction test needs 106 samples in its segment, and leaves out 4 to 14 more.
  _ = analyze(signal, Settings { ..usual, window: 50 }) catch TooShort(shortage) {
    expect 110 <= shortage.needed <= 120
    return
  }

  panic("the prediction test ignored the window")
}

type Small = Int where 1 <= it <= 6

test "any series is either analyzed in full or refused as too short" (
  samples: List<F64>,
  repeats: Small,
  given: [Small?; 5],
  count: Small,
  detrend: Degree?,
) {
  finite = samples.filter(sample => sample.is_finite()).first_items(20)
  values = List.filled(repeats, copy finite).flat_map(part => part)
  signal = Series(values, detrend) catch _ { return }
  settings = Settings {
    delay: given[0].map(n => n),
    dimension: given[1].map(n => n),
    window: given[2].map(n => n - 1),
    follow_for: given[3].map(n => n),
    horizon: given[4].map(n => n),
    imitations: count,
  }

  found = analyze(signal, settings) catch TooShort(shortage) {
    expect shortage.samples == signal.values.size and shortage.needed > shortage.samples
    return
  }

  findings = Findings { trend: signal.trend, analysis: found, warned: warnings.find(values) }
  expect found.ranking.places() == count + 1
  expect found.ranking.imitation_errors.all(error => error.is_finite())
  expect report.text(findings, 1.0).contains("Verdict")
  expect export.text(findings, 1.0).contains("verdict")
}

test "the largest settings are refused, and don't overflow" {
  signal = signals.series_of(signals.henon(100))
  most = 1_000_000_000
  settings = each(
    Settings { delay: most, dimension: most, window: most },
    Settings { delay: most, max_dimension: most },
    Settings { follow_for: most },
    Settings { horizon: most, min_stretch: most },
  )

  expect analyze(signal, settings) fails TooShort { .. }
}
