// These tests run the real main on a simulated machine.
import json
import random
import server/scenarios { CommandResult, run_command }
import ./command { FewSamples, Margin, henon_report, refusal, undemanding, warnings_in, with_tool }
import ./signals

test "the rank is among the requested imitations, and a run can be repeated" with scenarios {
  with_tool(() => {
    first = henon_report("--seed 5 --horizon 2", imitations: 7)
    expect first.contains("Rank        1 of 8 (the signal and 7 imitations, seed 5), p = 0.125\n")
    expect first.contains("2 samples ahead")
    expect henon_report("--seed 5 --horizon 2", imitations: 7) == first
  })
}

test "the verdict tells chaos from noise" with scenarios {
  with_tool(() => {
    expect henon_report("", imitations: 19).contains("Verdict     consistent with chaos\n")
    expect henon_report("", imitations: 2).contains("Verdict     inconclusive\n")
    noise = run_command("--imitations 19", input: signals.as_input(signals.noise(300, 0.5, 1)))
    expect noise.stdout.contains("Verdict     no evidence of structure beyond the spectrum\n")
  })
}

test "JSON has the exponent and every imitation's error" with scenarios {
  with_tool(() => {
    found = json.parse(henon_report("--json --interval 0.5", imitations: 3))
    expect found.at("verdict").text() == "too_few_imitations"
    expect found.at("exponent").at("per_time_unit").float().is_near(2.0 * 0.419, 0.08)
    expect found.at("divergence").item(7).at("elapsed").int() == 7
    expect found.at("prediction").at("imitation_errors").decode<List<F64>>().size == 3
  })
}

test "JSON has a reason in place of an exponent that's withheld" with scenarios {
  with_tool(() => {
    output = henon_report("--json --min-stretch 20")
    expect output.contains(`"no_exponent_because":"no_straight_stretch"`)
    expect not output.contains(`"exponent"`)
  })
}

test "input that can't be analyzed exits with 1" with scenarios {
  with_tool(() => {
    expect run_command("", input: "") == refusal(1, "the input has no samples")
    expect run_command("-", input: "4\n4\n")
      == refusal(1, "all the samples are the same, so there's nothing to analyze")
    expect run_command("--column 2 --skip 1", input: "t,v\n0,1\n1,nan\n")
      == refusal(1, "line 3: expected a finite number (if this is a header, use --skip)")
  })
}

test "a missing file or a wrong option exits with 2" with scenarios {
  with_tool(() => {
    expect run_command("x") == refusal(2, "\"x\": no such file or folder")
    expect run_command("--column 0").exit_code == 2
    expect run_command("--imitations 0").exit_code == 2
    expect run_command("--interval 0").exit_code == 2
  })
}

test "every position that's reported for a range is the recording's" with scenarios {
  with_tool(() => {
    var values = signals.stuck(signals.henon(700), 301, 330)
    (values[49], values[399], values[649]) = (-9999.0, -9999.0, -9999.0)
    (whole, cut) = (signals.as_input(values), signals.as_input(values[100..600]))
    alone = json.parse(run_command("--imitations 1 --json", input: cut).stdout)
    start = 100 + alone.at("prediction").at("segment").at("start").int()
    length = alone.at("prediction").at("segment").at("length").int()

    result = run_command("--from 101 --to 600 --imitations 1", input: whole)
    expect result.stdout.starts_with("Samples     500 (101 to 600 of 700)\nDelay ")
    expect result.stdout.contains("on samples {start + 1} to {start + length}\n")
    expect warnings_in(result) == [
      "Warning     wild samples: 1, the first at sample 400 (they can ruin the rank)",
      "Warning     samples 301 to 330 are all the same (this can distort the exponent)",
    ]

    exported = run_command("--from 101 --to 600 --imitations 1 --json", input: whole).stdout
    expect exported.contains(`"samples":500,"range":{"first":101,"last":600,"of":700},`)
    expect exported.contains("\"segment\":\{\"start\":{start},\"length\":{length}}")
    expect exported.contains(
      `"wild_samples":{"count":1,"first":400},`
        + `"flat_part":{"first":301,"last":330,"count":1,"samples":30}`
    )
  })
}

test "either end of a range can be left out" with scenarios {
  with_tool(() => {
    expect henon_report("--from 101").starts_with("Samples     400 (101 to 500 of 500)\n")
    expect henon_report("--to 400").starts_with("Samples     400 (1 to 400 of 500)\n")
    expect henon_report("--from 1").replace(" (1 to 500 of 500)", "") == henon_report("")
  })
}

test "a range that's backward exits with 2, and one that's past the end with 1" with scenarios {
  with_tool(() => {
    input = signals.as_input(signals.henon(437))
    for arguments in ["--from 5 --to 4", "--from 900 --to 800", "--from 0", "--to 0"] {
      result = run_command(arguments, input: input)
      expect (result.exit_code, result.stdout) == (2, "")
    }

    (arguments, position) =
      each(("--from 101 --to 438", 438), ("--from 438", 438), ("--to 9000000000", 9000000000))
    expect run_command(arguments, input: input)
      == refusal(1, "there's no sample {position}, as the number of samples in the input is 437")
  })
}

test "damage outside the range is still refused" with scenarios {
  with_tool(() => {
    expect run_command("--to 400", input: signals.as_input(signals.henon(479)) + "nan\n0.5\n")
      == refusal(1, "line 480: expected a finite number (if this is a header, use --skip)")
  })
}

test "samples outside the range make no difference, however extreme" (
  length: FewSamples,
  before: Margin,
  after: Margin,
  stray: F64,
) with scenarios {
  values = signals.henon(before + length + after)
  filler = if stray.is_finite() { stray } else { 1.7e308 }
  changed =
    List.filled(before, filler) + values[before..before + length] + List.filled(after, -filler)
  others = each("", " --json", " --detrend 3 --json", " --parts 2 --json")
  arguments = "{undemanding} --from {before + 1} --to {before + length}{others}"
  with_tool(() => {
    result = run_command(arguments, input: signals.as_input(values))
    expect result.exit_code == 0
    expect run_command(arguments, input: signals.as_input(changed)) == result
  })
}

test "a refused part shows its message, and the others go on" with scenarios {
  with_tool(() => {
    input = signals.as_input(signals.stuck(signals.henon(1000), 1, 530))
    result = run_command("--parts 2 --imitations 19", input: input)
    expect (result.exit_code, result.stderr) == (0, "")
    expect result.stdout.starts_with("""
      Samples     1000
      Part 1      samples 1 to 500: refused
                  all the samples are the same, so there's nothing to analyze
      Part 2      samples 501 to 1000: delay 1, dimension 2, exponent 0.
      """)
    expect result.stdout.ends_with("""
      rank 1 of 20
                  consistent with chaos
      Warning     samples 501 to 530 are all the same (this can distort the exponent)
      Verdict     not the same in every part

      """)
  })
}

test "a recording that ends in noise doesn't get the same verdict in every part" with scenarios {
  with_tool(() => {
    input = signals.as_input(signals.henon(800) + signals.noise(400, 0.0, 1))
    expect run_command("--parts 3 --imitations 19", input: input).stdout.contains("""
                  no evidence of structure beyond the spectrum
      Verdict     not the same in every part
      """)
    expect run_command("--to 800 --parts 2 --imitations 19", input: input).stdout
      .contains("Verdict     the same in every part\n")
  })
}

test "parts exit with 1 if all are refused or there are too few samples" with scenarios {
  with_tool(() => {
    expect run_command("--parts 2{each("", " --json")}", input: "4\n4\n1\n2\n")
      == refusal(1, "all the samples are the same, so there's nothing to analyze")
    expect run_command("--parts 2", input: "1\n2\n4\n4\n").stderr.contains("to find neighbors")
    expect run_command("--from 2 --parts 4", input: "1\n2\n3\n4\n")
      == refusal(1, "too few samples to split into 4 parts: 3 of the 4 needed")
    expect run_command("--parts 1").exit_code == 2
    expect run_command("--parts 101").exit_code == 2
  })
}

type FewParts = Int where 2 <= it <= 6

// Some parts are too short, constant or glitched, and sometimes all are refused.
test "each part's JSON is what it gets when it's run alone" (
  length: FewSamples,
  before: Margin,
  count: FewParts,
  detrend: Degree?,
  seed: u16,
) with scenarios {
  var rng = random.new(seed), values = signals.henon(before + length + 5)
  held = 1 + rng.below(values.size)
  values = signals.stuck(values, held, min(held + rng.below(60), values.size))
  values[rng.below(values.size)] = -9999.0
  input = signals.as_input(values)
  others = "{undemanding} --seed {seed} --interval 0.5 --json"
    + (detrend.map(degree => " --detrend {degree}") else "")

  with_tool(() => {
    var expected = List<Text>(), refusals = List<CommandResult>()
    for i in 1..=count {
      (first, last) = (before + (i - 1) * length / count + 1, before + i * length / count)
      alone = run_command("--from {first} --to {last} {others}", input: input)
      if alone.exit_code == 0 {
        expected.push(alone.stdout.trim())
      } else {
        message = json.quote(alone.stderr.trim().trim_prefix("chaos-or-noise: "))
        expected.push("\{\"range\":{range_json(first, last, values.size)},\"refused\":{message}}")
        refusals.push(alone)
      }
    }

    (from, to) = (before + 1, before + length)
    result = run_command("--from {from} --to {to} --parts {count} {others}", input: input)
    if refusals.size == count {
      expect result == refusals[0]
    } else {
      // With one imitation, every verdict is inconclusive.
      expect result.stdout
        == "\{\"samples\":{length},\"range\":{range_json(from, to, values.size)},"
          + "\"parts\":[{expected.join(",")}],\"same_verdict\":{refusals.is_empty()}}\n"
    }
  })
}

fn range_json(first: Int, last: Int, of: Int) -> Text {
  "\{\"first\":{first},\"last\":{last},\"of\":{of}}"
}

test "a given stretch is fitted and marked, and the report says who chose it" with scenarios {
  with_tool(() => {
    expect not henon_report("").contains("straight from 2 to 7")

    output = henon_report("--fit 2:7")
    expect output.contains("straight from 2 to 7 samples (given), where distances grow ")
    (_, some(plot)) = output.cut_text("unrelated points)\n") else panic("there's no plot")
    expect plot.count("*") == 6
    expect henon_report("--fit 2:7 --json").contains(`"from":2,"to":7,"given":true}`)
  })
}

test "a given stretch that doesn't qualify gives no exponent, and no other is tried"
    with scenarios {
  (arguments, reason) = each(
    ("--fit 1:7", "given_too_early"),
    ("--fit 2:5", "given_too_few_points"),
    ("--fit 2:7 --min-stretch 6", "given_too_short"),
    ("--fit 4:9", "given_ends_too_soon"),
    ("--fit 30:90", "given_rises_too_little"),
    ("--fit 2:30", "given_too_near_unrelated"),
  )

  with_tool(() => {
    output = henon_report(arguments, imitations: 19)
    expect output.contains("Exponent    none, as the given stretch isn't")
    expect output.contains("Verdict     structure, but no evidence of chaos\n")

    exported = henon_report("{arguments} --json")
    expect exported.contains("\"no_exponent_because\":\"{reason}\"")
    expect not exported.contains(`"exponent"`)
  })
}

test "a given stretch past the curve's last level exits with 1" with scenarios {
  (arguments, last) = each(
    ("--fit 3:10 --steps 9 --imitations 19", "9 samples"),
    ("--fit 1:2 --steps 1", "1 sample"),
    ("--fit 2:101", "100 samples"),
    ("--fit 2:401 --steps 401", "400 samples"),
    ("--fit 999999999:1000000000 --json", "100 samples"),
    ("--fit 2:61 --parts 2", "60 samples"),
  )

  with_tool(() => {
    expect run_command(arguments, input: signals.as_input(signals.henon(600))) == refusal(
      1,
      "--fit reaches past the divergence curve, whose last level is at {last} "
        + "(follow neighbors for longer with --steps)",
    )
  })
}

test "anything but two whole numbers in order exits with 2, naming --fit" with scenarios {
  with_tool(() => {
    for bounds in [
      "8:3", "8", "3:3", "0:5", "-1:5", "1:1000000001", "1:99999999999999999999", "2:", ":7", ":",
      "2:7:9", "2.0:7", "2:1e1", "2-7", "a:b", "",
    ] {
      expect run_command("--fit={bounds}") == refusal(
        2,
        "--fit must be A:B, two whole numbers from 1 to 1000000000 with A below B (see --help)",
      )
    }

    expect run_command("--help").stdout.contains("  --fit A:B ")
  })
}

// The parts have 500 and 501 samples, so their curves end at 100 and 101.
test "a part whose curve ends before the given stretch does is refused" with scenarios {
  with_tool(() => {
    input = signals.as_input(signals.henon(1001))
    result = run_command("--fit 4:101 --delay 2 --parts 2 --imitations 1", input: input)
    expect (result.exit_code, result.stderr) == (0, "")

    lines = result.stdout.lines()
    expect lines[1] == "Part 1      samples 1 to 500: refused"
    expect lines[2].contains("whose last level is at 100 samples")
    expect lines[3].starts_with("Part 2      samples 501 to 1001: delay 2, ")
  })
}

data Level is json.Json { elapsed: Int, level: F64 }

// The textbook formula, in samples, on the levels that JSON gives.
fn slope_through(levels: [Level]) -> F64 {
  var times = 0.0, heights = 0.0, products = 0.0, squares = 0.0
  for point in levels {
    time = F64(point.elapsed)
    times += time
    heights += point.level
    products += time * point.level
    squares += time * time
  }

  count = F64(levels.size)
  (count * products - times * heights) / (count * squares - times * times)
}

// Both signals are chaotic, and the Lorenz system's curve has a level every 2 samples.
test "--fit fits just the levels from A to B, and changes nothing but the exponent" with scenarios {
  (values, arguments, stretches) = each(
    (signals.henon(600), "--json --imitations 2", [(2, 6), (2, 7), (2, 8), (3, 8)]),
    (
      signals.lorenz(3000),
      "--json --imitations 2 --steps 402",
      [(39, 110), (39, 111), (40, 110), (40, 111)],
    ),
  )

  input = signals.as_input(values)
  with_tool(() => {
    searched = json.parse(run_command(arguments, input: input).stdout)
    curve = searched.at("divergence").decode<List<Level>>()
    for (from, to) in stretches {
      given = json.parse(run_command("{arguments} --fit {from}:{to}", input: input).stdout)
      for field in ["delay", "window", "dimension", "divergence", "unrelated_level", "prediction"] {
        expect given.at(field).equals(searched.at(field))
      }

      within = curve.filter(point => from <= point.elapsed <= to)
      fitted = given.at("exponent")
      expect fitted.at("from").int() == within[0].elapsed
      expect fitted.at("to").int() == within[within.size - 1].elapsed
      expect fitted.at("per_sample").float().is_near(slope_through(within), 1e-12)
    }
  })
}
