// These tests run the real main on a simulated machine.
import json
import server/scenarios { CommandResult, run_command }
import ./command { FewSamples, Margin, henon_report, refusal, undemanding, warnings_in, with_tool }
import ./signals

test "the rank is among the requested imitations, and a run can be repeated" with scenarios {
  with_tool(() => {
    first = henon_report("--seed 5 --horizon 2", imitations: 7)
    expect first.contains("Rank        1 of 8 (the signal and 7 imitations, seed 5), p = 0.125\n")
    expect first.contains("2 samples ahead")
    expect henon_report("--seed 5 --horizon 2", imitations: 7) == first
  })
}

test "the verdict tells chaos from noise" with scenarios {
  with_tool(() => {
    expect henon_report("", imitations: 19).contains("Verdict     consistent with chaos\n")
    expect henon_report("", imitations: 2).contains("Verdict     inconclusive\n")
    noise = run_command("--imitations 19", input: signals.as_input(signals.noise(300, 0.5, 1)))
    expect noise.stdout.contains("Verdict     no evidence of structure beyond the spectrum\n")
  })
}

test "JSON has the exponent and every imitation's error" with scenarios {
  with_tool(() => {
    found = json.parse(henon_report("--json --interval 0.5", imitations: 3))
    expect found.at("verdict").text() == "too_few_imitations"
    expect found.at("exponent").at("per_time_unit").float().is_near(2.0 * 0.419, 0.08)
    expect found.at("divergence").item(7).at("elapsed").int() == 7
    expect found.at("prediction").at("imitation_errors").decode<List<F64>>().size == 3
  })
}

test "JSON has a reason in place of an exponent that's withheld" with scenarios {
  with_tool(() => {
    output = henon_report("--json --min-stretch 20")
    expect output.contains(`"no_exponent_because":"no_straight_stretch"`)
    expect not output.contains(`"exponent"`)
  })
}

test "input that can't be analyzed exits with 1" with scenarios {
  with_tool(() => {
    expect run_command("", input: "") == refusal(1, "the input has no samples")
    expect run_command("-", input: "4\n4\n")
      == refusal(1, "all the samples are the same, so there's nothing to analyze")
    expect run_command("--column 2 --skip 1", input: "t,v\n0,1\n1,nan\n")
      == refusal(1, "line 3: expected a finite number (if this is a header, use --skip)")
  })
}

test "a missing file or a wrong option exits with 2" with scenarios {
  with_tool(() => {
    expect run_command("x") == refusal(2, "\"x\": no such file or folder")
    expect run_command("--column 0").exit_code == 2
    expect run_command("--imitations 0").exit_code == 2
    expect run_command("--interval 0").exit_code == 2
  })
}

test "a given stretch is fitted and marked, and the report says who chose it" with scenarios {
  with_tool(() => {
    expect not henon_report("").contains("straight from 2 to 7")

    output = henon_report("--fit 2:7")
    expect output.contains("straight from 2 to 7 samples (given), where distances grow ")
    (_, some(plot)) = output.cut_text("unrelated points)\n") else panic("there's no plot")
    expect plot.count("*") == 6
    expect henon_report("--fit 2:7 --json").contains(`"from":2,"to":7,"given":true}`)
  })
}

test "a given stretch that doesn't qualify gives no exponent, and no other is tried"
    with scenarios {
  (arguments, reason) = each(
    ("--fit 1:7", "given_too_early"),
    ("--fit 2:5", "given_too_few_points"),
    ("--fit 2:7 --min-stretch 6", "given_too_short"),
    ("--fit 4:9", "given_ends_too_soon"),
    ("--fit 30:90", "given_rises_too_little"),
    ("--fit 2:30", "given_too_near_unrelated"),
  )

  with_tool(() => {
    output = henon_report(arguments, imitations: 19)
    expect output.contains("Exponent    none, as the given stretch isn't")
    expect output.contains("Verdict     structure, but no evidence of chaos\n")

    exported = henon_report("{arguments} --json")
    expect exported.contains("\"no_exponent_because\":\"{reason}\"")
    expect not exported.contains(`"exponent"`)
  })
}

test "a given stretch past the curve's last level exits with 1" with scenarios {
  (arguments, last) = each(
    ("--fit 3:10 --steps 9 --imitations 19", "9 samples"),
    ("--fit 1:2 --steps 1", "1 sample"),
    ("--fit 2:101", "100 samples"),
    ("--fit 2:401 --steps 401", "400 samples"),
    ("--fit 999999999:1000000000 --json", "100 samples"),
    ("--fit 2:61 --parts 2", "60 samples"),
  )

  with_tool(() => {
    expect run_command(arguments, input: signals.as_input(signals.henon(600))) == refusal(
      1,
      "--fit reaches past the divergence curve, whose last level is at {last} "
        + "(follow neighbors for longer with --steps)",
    )
  })
}

test "anything but two whole numbers in order exits with 2, naming --fit" with scenarios {
  with_tool(() => {
    for bounds in [
      "8:3", "8", "3:3", "0:5", "-1:5", "1:1000000001", "1:99999999999999999999", "2:", ":7", ":",
      "2:7:9", "2.0:7", "2:1e1", "2-7", "a:b", "",
    ] {
      expect run_command("--fit={bounds}") == refusal(
        2,
        "--fit must be A:B, two whole numbers from 1 to 1000000000 with A below B (see --help)",
      )
    }

    expect run_command("--help").stdout.contains("  --fit A:B ")
  })
}

// The parts have 500 and 501 samples, so their curves end at 100 and 101.
test "a part whose curve ends before the given stretch does is refused" with scenarios {
  with_tool(() => {
    input = signals.as_input(signals.henon(1001))
    result = run_command("--fit 4:101 --delay 2 --parts 2 --imitations 1", input: input)
    expect (result.exit_code, result.stderr) == (0, "")

    lines = result.stdout.lines()
    expect lines[1] == "Part 1      samples 1 to 500: refused"
    expect lines[2].contains("whose last level is at 100 samples")
    expect lines[3].starts_with("Part 2      samples 501 to 1001: delay 2, ")
  })
}

data Level is json.Json { elapsed: Int, level: F64 }

// The textbook formula, in samples, on the levels that JSON gives.
fn slope_through(levels: [Level]) -> F64 {
  var times = 0.0, heights = 0.0, products = 0.0, squares = 0.0
  for point in levels {
    time = F64(point.elapsed)
    times += time
    heights += point.level
    products += time * point.level
    squares += time * time
  }

  count = F64(levels.size)
  (count * products - times * heights) / (count * squares - times * times)
}

// Both signals are chaotic, and the Lorenz system's curve has a level every 2 samples.
test "--fit fits just the levels from A to B, and changes nothing but the exponent" with scenarios {
  (values, arguments, stretches) = each(
    (signals.henon(600), "--json --imitations 2", [(2, 6), (2, 7), (2, 8), (3, 8)]),
    (
      signals.lorenz(3000),
      "--json --imitations 2 --steps 402",
      [(39, 110), (39, 111), (40, 110), (40, 111)],
    ),
  )

  input = signals.as_input(values)
  with_tool(() => {
    searched = json.parse(run_command(arguments, input: input).stdout)
    curve = searched.at("divergence").decode<List<Level>>()
    for (from, to) in stretches {
      given = json.parse(run_command("{arguments} --fit {from}:{to}", input: input).stdout)
      for field in ["delay", "window", "dimension", "divergence", "unrelated_level", "prediction"] {
        expect given.at(field).equals(searched.at(field))
      }

      within = curve.filter(point => from <= point.elapsed <= to)
      fitted = given.at("exponent")
      expect fitted.at("from").int() == within[0].elapsed
      expect fitted.at("to").int() == within[within.size - 1].elapsed
      expect fitted.at("per_sample").float().is_near(slope_through(within), 1e-12)
    }
  })
}
