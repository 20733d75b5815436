import server/scenarios
import ./analysis { analysis_of }
import ./command { henon_report, with_tool }
import ./findings { Findings }
import ./report
import ./signals

test "a stretch starts after a point's last coordinate, and by default lasts four delays" {
  (settings, criteria) = each(
    (Settings { delay: 7, dimension: 3 }, Criteria { earliest: 15, min_length: 28 }),
    (Settings { delay: 7, dimension: 1, min_stretch: 2 }, Criteria { earliest: 1, min_length: 2 }),
  )

  expect analysis_of(signals.slow_wave(), settings).separation.criteria == criteria
}

test "neighbors are followed for 100 delays or a fifth of the series, whichever is less" {
  wave = signals.slow_wave()
  expect analysis_of(wave, Settings { delay: 1 }).separation.curve.levels.size == 1 + 100
  expect analysis_of(wave, Settings { delay: 2 }).separation.curve.levels.size == 1 + 121
}

test "a clean map isn't blamed for having no exponent if --steps left no room for one" {
  settings = each(Settings { dimension: 5, follow_for: 10 }, Settings { follow_for: 2000 })
  samples = signals.henon(5000)
  expect analysis_of(samples, Settings { ..settings, follow_for: none }).separation.estimate
    is :fitted(_)
  expect report.text(Findings { analysis: analysis_of(samples, settings) }, none)
    .contains("--steps")
}

test "an exponent is given only if the stretch is as long as was asked" with scenarios {
  with_tool(() => {
    expect henon_report("--interval 0.5")
      .contains("per unit of time\n            straight from 2 to")
    expect henon_report("--min-stretch 20")
      .contains("Exponent    none, as no straight, rising stretch lasts 20 samples or more\n")
    expect henon_report("--steps 5").contains("weren't followed for long enough")
  })
}
