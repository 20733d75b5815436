import ./analysis { Analysis }
import ./exponent { Stretch }
import ./export
import ./findings { Findings, Refusal }
import ./fixtures
import ./report

// The curve is thinned, so the exponent per sample is a tenth of the slope.
fn fitted(slope: F64, beats_imitations: Bool = true) -> Answer {
  stretch = Stretch { first: 1, last: 5, start_level: -5.0, slope }
  found = Analysis {
    ..fixtures.thinned_analysis(:fitted(stretch)),
    ranking: fixtures.ranking_among(List.filled(19, if beats_imitations { 0.9 } else { 0.1 })),
  }

  :analyzed(Findings { analysis: found })
}

fn refused() -> Answer { :refused(Refusal { message: "no good" }) }

fn comparison_of(answers: [Answer]) -> Comparison {
  samples = 900 * answers.size
  parts = List.filled_by(answers.size, at => Part {
    range: Range { first: 900 * at + 1, last: 900 * (at + 1), of: samples },
    answer: answers[at],
  })

  Comparison { samples, range: none, parts }
}

fn mixed() -> Comparison {
  comparison_of([fitted(2.5), refused(), fitted(5.0), fitted(90.0, false), fitted(7.5)])
}

test "the report ends with the mean of just the parts that are consistent with chaos" {
  per_sample = """
    Samples     4500
    Part 1      samples 1 to 900: delay 7, dimension 2, exponent 0.25, rank 1 of 20
                consistent with chaos
    Part 2      samples 901 to 1800: refused
                no good
    Part 3      samples 1801 to 2700: delay 7, dimension 2, exponent 0.5, rank 1 of 20
                consistent with chaos
    Part 4      samples 2701 to 3600: delay 7, dimension 2, exponent 9, rank 20 of 20
                inconclusive
    Part 5      samples 3601 to 4500: delay 7, dimension 2, exponent 0.75, rank 1 of 20
                consistent with chaos
    Verdict     not the same in every part
    Exponent    mean 0.5 per sample, standard deviation 0.25, from 3 of 5 parts

    """
  expect report.comparison_text(mixed(), none) == per_sample
  expect report.comparison_text(mixed(), 0.125)
    == per_sample + "            mean 4 per unit of time, standard deviation 2\n"
}

test "JSON has the mean, and rates per unit of time only with an interval" {
  per_sample = `"same_verdict":false,"mean_exponent":{"per_sample":0.5,"deviation":0.25,"count":3`
  expect export.comparison_text(mixed(), none).starts_with(`{"samples":4500,"parts":[{"verdict":`)
  expect export.comparison_text(mixed(), none).ends_with(per_sample + "}}\n")
  expect export.comparison_text(mixed(), 0.125)
    .ends_with(per_sample + `,"per_time_unit":4,"deviation_per_time_unit":2}}` + "\n")
}

test "one chaotic part has no mean" {
  compared = comparison_of([fitted(2.5), fitted(5.0, false)])
  expect report.comparison_text(compared, 0.125).ends_with("not the same in every part\n")
  expect export.comparison_text(compared, 0.125).ends_with("\"same_verdict\":false}\n")
}

test "equal exponents have no deviation" {
  count = each(2, 3, 100)
  expect comparison_of(List.filled(count, fitted(1.0))).mean_exponent()
    == MeanExponent { mean: 0.1, deviation: 0.0, count }
}
