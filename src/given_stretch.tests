// Tests --fit, first on curves that are made by hand and then through the command.
import json
import server/scenarios { run_command }
import ./command { henon_report, refusal, with_tool }
import ./exponent { Bounds, Criteria, Flaw, PastTheCurve, Stretch, estimate_given }
import ./fixtures { curve_of, lenient, ramp }
import ./signals

test "a given stretch is taken in place of the longest" {
  expect estimate_given(Bounds { from: 2, to: 7 }, ramp(), lenient)
    == :fitted(Stretch { first: 2, last: 7, start_level: -5.0, slope: 0.5 })
}

test "a thinned curve uses the levels that lie within the bounds" {
  bounds = Bounds { from: each(11, 19, 20), to: each(70, 71, 79) }
  expect estimate_given(bounds, ramp(stride: 10), lenient)
    == :fitted(Stretch { first: 2, last: 7, start_level: -5.0, slope: 0.5 })
}

test "a given stretch can end at the curve's last level, and no later" {
  curve = curve_of([-7.0, -6.0, -5.0, -4.0, -3.0, -2.0], stride: 2)
  expect estimate_given(Bounds { from: 1, to: 10 }, curve, lenient) is :fitted(_)
  expect estimate_given(
    Bounds { from: 1, to: each(11, 1_000_000_000) },
    curve,
    lenient,
  ) fails PastTheCurve { duration: 10 }
}

// This curve has a level every 2 samples. It's flat until 20, and then climbs to the plateau.
fn flaw_between(from: Int, to: Int, earliest: Int, min_length: Int) -> Flaw? {
  require 1 <= from < to <= 1_000_000_000

  curve = curve_of(List.filled_by(50, i => (-7.5 + 0.25 * F64(i)).clamp(-5.0, 0.0)), stride: 2)
  found = estimate_given(Bounds { from, to }, curve, Criteria { earliest, min_length }) catch _ {
    panic("past the curve")
  }

  match found {
    :fitted(_) => none
    :withheld(:given_stretch(flaw)) => flaw
    :withheld(_) => panic("the reason isn't about the given stretch")
  }
}

test flaw_between {
  // It's the levels that are judged, and not the bounds.
  19, 51, 20, 30 => none
  19, 51, 21, 30 => :too_early
  19, 51, 20, 31 => :too_short
  20, 49, 1, 1   => :ends_too_soon
  // Five levels, four and one
  2, 10, 1, 1    => :rises_too_little
  1, 9, 1, 1     => :too_few_points
  2, 3, 1, 1     => :too_few_points
  // The ends of the climb
  20, 52, 1, 1   => none
  20, 54, 1, 1   => :too_near_unrelated
  18, 52, 1, 1   => :not_straight
}

test "bounds that fall between two levels give no exponent" {
  expect estimate_given(Bounds { from: 21, to: 29 }, ramp(stride: 10), lenient)
    == :withheld(:given_stretch(:too_few_points))
}

test "no choice of stretch gives an exponent for growth by a power of time" {
  power = each(0.5, 1.0, 2.0, 3.0)
  curve = curve_of(List.filled_by(100, i => -16.0 + power * F64(i + 1).ln()))
  for to in 2..100 {
    for from in 1..to {
      expect estimate_given(Bounds { from, to }, curve, lenient) is :withheld(_)
    }
  }
}

test "a given stretch is fitted and marked, and the report says who chose it" with scenarios {
  with_tool(() => {
    expect not henon_report("").contains("straight from 2 to 7")

    output = henon_report("--fit 2:7")
    expect output.contains("straight from 2 to 7 samples (given), where distances grow ")
    (_, some(plot)) = output.cut_text("unrelated points)\n") else panic("there's no plot")
    expect plot.count("*") == 6
    expect henon_report("--fit 2:7 --json").contains(`"from":2,"to":7,"given":true}`)
  })
}

test "a given stretch that doesn't qualify gives no exponent, and no other is tried"
    with scenarios {
  (arguments, reason) = each(
    ("--fit 1:7", "given_too_early"),
    ("--fit 2:5", "given_too_few_points"),
    ("--fit 2:7 --min-stretch 6", "given_too_short"),
    ("--fit 4:9", "given_ends_too_soon"),
    ("--fit 30:90", "given_rises_too_little"),
    ("--fit 2:30", "given_too_near_unrelated"),
  )

  with_tool(() => {
    output = henon_report(arguments, imitations: 19)
    expect output.contains("Exponent    none, as the given stretch isn't")
    expect output.contains("Verdict     structure, but no evidence of chaos\n")

    exported = henon_report("{arguments} --json")
    expect exported.contains("\"no_exponent_because\":\"{reason}\"")
    expect not exported.contains(`"exponent"`)
  })
}

test "a given stretch past the curve's last level exits with 1" with scenarios {
  (arguments, last) = each(
    ("--fit 3:10 --steps 9 --imitations 19", "9 samples"),
    ("--fit 1:2 --steps 1", "1 sample"),
    ("--fit 2:101", "100 samples"),
    ("--fit 2:401 --steps 401", "400 samples"),
    ("--fit 999999999:1000000000 --json", "100 samples"),
    ("--fit 2:61 --parts 2", "60 samples"),
  )

  with_tool(() => {
    expect run_command(arguments, input: signals.as_input(signals.henon(600))) == refusal(
      1,
      "--fit reaches past the divergence curve, whose last level is at {last} "
        + "(follow neighbors for longer with --steps)",
    )
  })
}

test "anything but two whole numbers in order exits with 2, naming --fit" with scenarios {
  with_tool(() => {
    for bounds in [
      "8:3", "8", "3:3", "0:5", "-1:5", "1:1000000001", "1:99999999999999999999", "2:", ":7", ":",
      "2:7:9", "2.0:7", "2:1e1", "2-7", "a:b", "",
    ] {
      expect run_command("--fit={bounds}") == refusal(
        2,
        "--fit must be A:B, two whole numbers from 1 to 1000000000 with A below B (see --help)",
      )
    }

    expect run_command("--help").stdout.contains("  --fit A:B ")
  })
}

// The parts have 500 and 501 samples, so their curves end at 100 and 101.
test "a part whose curve ends before the given stretch does is refused" with scenarios {
  with_tool(() => {
    input = signals.as_input(signals.henon(1001))
    result = run_command("--fit 4:101 --delay 2 --parts 2 --imitations 1", input: input)
    expect (result.exit_code, result.stderr) == (0, "")

    lines = result.stdout.lines()
    expect lines[1] == "Part 1      samples 1 to 500: refused"
    expect lines[2].contains("whose last level is at 100 samples")
    expect lines[3].starts_with("Part 2      samples 501 to 1001: delay 2, ")
  })
}

data Level is json.Json { elapsed: Int, level: F64 }

// The textbook formula, in samples, on the levels that JSON gives.
fn slope_through(levels: [Level]) -> F64 {
  var times = 0.0, heights = 0.0, products = 0.0, squares = 0.0
  for point in levels {
    time = F64(point.elapsed)
    times += time
    heights += point.level
    products += time * point.level
    squares += time * time
  }

  count = F64(levels.size)
  (count * products - times * heights) / (count * squares - times * times)
}

// Both signals are chaotic, and the Lorenz system's curve has a level every 2 samples.
test "--fit fits just the levels from A to B, and changes nothing but the exponent" with scenarios {
  (values, arguments, stretches) = each(
    (signals.henon(600), "--json --imitations 2", [(2, 6), (2, 7), (2, 8), (3, 8)]),
    (
      signals.lorenz(3000),
      "--json --imitations 2 --steps 402",
      [(39, 110), (39, 111), (40, 110), (40, 111)],
    ),
  )

  input = signals.as_input(values)
  with_tool(() => {
    searched = json.parse(run_command(arguments, input: input).stdout)
    curve = searched.at("divergence").decode<List<Level>>()
    for (from, to) in stretches {
      given = json.parse(run_command("{arguments} --fit {from}:{to}", input: input).stdout)
      for field in ["delay", "window", "dimension", "divergence", "unrelated_level", "prediction"] {
        expect given.at(field).equals(searched.at(field))
      }

      within = curve.filter(point => from <= point.elapsed <= to)
      fitted = given.at("exponent")
      expect fitted.at("from").int() == within[0].elapsed
      expect fitted.at("to").int() == within[within.size - 1].elapsed
      expect fitted.at("per_sample").float().is_near(slope_through(within), 1e-12)
    }
  })
}
