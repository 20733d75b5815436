import json
import random
import server/scenarios { CommandResult, run_command }
import ./analysis { Analysis }
import ./command { FewSamples, Margin, refusal, undemanding, with_tool }
import ./exponent { Stretch }
import ./export
import ./findings { Findings, Refusal }
import ./fixtures
import ./report
import ./signals

// The curve is thinned, so the exponent per sample is a tenth of the slope.
fn fitted(slope: F64, beats_imitations: Bool = true) -> Answer {
  stretch = Stretch { first: 1, last: 5, start_level: -5.0, slope }
  found = Analysis {
    ..fixtures.thinned_analysis(:fitted(stretch)),
    ranking: fixtures.ranking_among(List.filled(19, if beats_imitations { 0.9 } else { 0.1 })),
  }

  :analyzed(Findings { analysis: found })
}

fn refused() -> Answer { :refused(Refusal { message: "no good" }) }

fn comparison_of(answers: [Answer]) -> Comparison {
  samples = 900 * answers.size
  parts = List.filled_by(answers.size, at => Part {
    range: Range { first: 900 * at + 1, last: 900 * (at + 1), of: samples },
    answer: answers[at],
  })

  Comparison { samples, range: none, parts }
}

fn mixed() -> Comparison {
  comparison_of([fitted(2.5), refused(), fitted(5.0), fitted(90.0, false), fitted(7.5)])
}

test "the report ends with the mean of just the parts that are consistent with chaos" {
  per_sample = """
    Samples     4500
    Part 1      samples 1 to 900: delay 7, dimension 2, exponent 0.25, rank 1 of 20
                consistent with chaos
    Part 2      samples 901 to 1800: refused
                no good
    Part 3      samples 1801 to 2700: delay 7, dimension 2, exponent 0.5, rank 1 of 20
                consistent with chaos
    Part 4      samples 2701 to 3600: delay 7, dimension 2, exponent 9, rank 20 of 20
                inconclusive
    Part 5      samples 3601 to 4500: delay 7, dimension 2, exponent 0.75, rank 1 of 20
                consistent with chaos
    Verdict     not the same in every part
    Exponent    mean 0.5 per sample, standard deviation 0.25, from 3 of 5 parts

    """
  expect report.comparison_text(mixed(), none) == per_sample
  expect report.comparison_text(mixed(), 0.125)
    == per_sample + "            mean 4 per unit of time, standard deviation 2\n"
}

test "JSON has the mean, and rates per unit of time only with an interval" {
  per_sample = `"same_verdict":false,"mean_exponent":{"per_sample":0.5,"deviation":0.25,"count":3`
  expect export.comparison_text(mixed(), none).starts_with(`{"samples":4500,"parts":[{"verdict":`)
  expect export.comparison_text(mixed(), none).ends_with(per_sample + "}}\n")
  expect export.comparison_text(mixed(), 0.125)
    .ends_with(per_sample + `,"per_time_unit":4,"deviation_per_time_unit":2}}` + "\n")
}

test "one chaotic part has no mean" {
  compared = comparison_of([fitted(2.5), fitted(5.0, false)])
  expect report.comparison_text(compared, 0.125).ends_with("not the same in every part\n")
  expect export.comparison_text(compared, 0.125).ends_with("\"same_verdict\":false}\n")
}

test "equal exponents have no deviation" {
  count = each(2, 3, 100)
  expect comparison_of(List.filled(count, fitted(1.0))).mean_exponent()
    == MeanExponent { mean: 0.1, deviation: 0.0, count }
}

test "a refused part shows its message, and the others go on" with scenarios {
  with_tool(() => {
    input = signals.as_input(signals.stuck(signals.henon(1000), 1, 530))
    result = run_command("--parts 2 --imitations 19", input: input)
    expect (result.exit_code, result.stderr) == (0, "")
    expect result.stdout.starts_with("""
      Samples     1000
      Part 1      samples 1 to 500: refused
                  all the samples are the same, so there's nothing to analyze
      Part 2      samples 501 to 1000: delay 1, dimension 2, exponent 0.
      """)
    expect result.stdout.ends_with("""
      rank 1 of 20
                  consistent with chaos
      Warning     samples 501 to 530 are all the same (this can distort the exponent)
      Verdict     not the same in every part

      """)
  })
}

test "a recording that ends in noise doesn't get the same verdict in every part" with scenarios {
  with_tool(() => {
    input = signals.as_input(signals.henon(800) + signals.noise(400, 0.0, 1))
    expect run_command("--parts 3 --imitations 19", input: input).stdout.contains("""
                  no evidence of structure beyond the spectrum
      Verdict     not the same in every part
      """)
    expect run_command("--to 800 --parts 2 --imitations 19", input: input).stdout
      .contains("Verdict     the same in every part\n")
  })
}

test "parts exit with 1 if all are refused or there are too few samples" with scenarios {
  with_tool(() => {
    expect run_command("--parts 2{each("", " --json")}", input: "4\n4\n1\n2\n")
      == refusal(1, "all the samples are the same, so there's nothing to analyze")
    expect run_command("--parts 2", input: "1\n2\n4\n4\n").stderr.contains("to find neighbors")
    expect run_command("--from 2 --parts 4", input: "1\n2\n3\n4\n")
      == refusal(1, "too few samples to split into 4 parts: 3 of the 4 needed")
    expect run_command("--parts 1").exit_code == 2
    expect run_command("--parts 101").exit_code == 2
  })
}

type FewParts = Int where 2 <= it <= 6

// Some parts are too short, constant or glitched, and sometimes all are refused.
test "each part's JSON is what it gets when it's run alone" (
  length: FewSamples,
  before: Margin,
  count: FewParts,
  detrend: Degree?,
  seed: u16,
) with scenarios {
  var rng = random.new(seed), values = signals.henon(before + length + 5)
  held = 1 + rng.below(values.size)
  values = signals.stuck(values, held, min(held + rng.below(60), values.size))
  values[rng.below(values.size)] = -9999.0
  input = signals.as_input(values)
  others = "{undemanding} --seed {seed} --interval 0.5 --json"
    + (detrend.map(degree => " --detrend {degree}") else "")

  with_tool(() => {
    var expected = List<Text>(), refusals = List<CommandResult>()
    for i in 1..=count {
      (first, last) = (before + (i - 1) * length / count + 1, before + i * length / count)
      alone = run_command("--from {first} --to {last} {others}", input: input)
      if alone.exit_code == 0 {
        expected.push(alone.stdout.trim())
      } else {
        message = json.quote(alone.stderr.trim().trim_prefix("chaos-or-noise: "))
        expected.push("\{\"range\":{range_json(first, last, values.size)},\"refused\":{message}}")
        refusals.push(alone)
      }
    }

    (from, to) = (before + 1, before + length)
    result = run_command("--from {from} --to {to} --parts {count} {others}", input: input)
    if refusals.size == count {
      expect result == refusals[0]
    } else {
      // With one imitation, every verdict is inconclusive.
      expect result.stdout
        == "\{\"samples\":{length},\"range\":{range_json(from, to, values.size)},"
          + "\"parts\":[{expected.join(",")}],\"same_verdict\":{refusals.is_empty()}}\n"
    }
  })
}

fn range_json(first: Int, last: Int, of: Int) -> Text {
  "\{\"first\":{first},\"last\":{last},\"of\":{of}}"
}
