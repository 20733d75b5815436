import json
import server/scenarios { run_command }
import ./command { FewSamples, Margin, henon_report, refusal, undemanding, warnings_in, with_tool }
import ./signals

test choose {
  none, none, 9 => none
  3, none, 9    => Range { first: 3, last: 9, of: 9 }
  none, 3, 9    => Range { first: 1, last: 3, of: 9 }
  9, 9, 9       => Range { first: 9, last: 9, of: 9 }
}

expect choose(10, none, 9) fails PastTheEnd { position: 10, samples: 9 }
expect choose(1, 10, 9) fails PastTheEnd { position: 10, samples: 9 }

test "either end of a range can be left out" with scenarios {
  with_tool(() => {
    expect henon_report("--from 101").starts_with("Samples     400 (101 to 500 of 500)\n")
    expect henon_report("--to 400").starts_with("Samples     400 (1 to 400 of 500)\n")
    expect henon_report("--from 1").replace(" (1 to 500 of 500)", "") == henon_report("")
  })
}

test "a range that's backward exits with 2, and one that's past the end with 1" with scenarios {
  with_tool(() => {
    input = signals.as_input(signals.henon(437))
    for arguments in ["--from 5 --to 4", "--from 900 --to 800", "--from 0", "--to 0"] {
      result = run_command(arguments, input: input)
      expect (result.exit_code, result.stdout) == (2, "")
    }

    (arguments, position) =
      each(("--from 101 --to 438", 438), ("--from 438", 438), ("--to 9000000000", 9000000000))
    expect run_command(arguments, input: input)
      == refusal(1, "there's no sample {position}, as the number of samples in the input is 437")
  })
}

test "every position that's reported for a range is the recording's" with scenarios {
  with_tool(() => {
    var values = signals.stuck(signals.henon(700), 301, 330)
    (values[49], values[399], values[649]) = (-9999.0, -9999.0, -9999.0)
    (whole, cut) = (signals.as_input(values), signals.as_input(values[100..600]))
    alone = json.parse(run_command("--imitations 1 --json", input: cut).stdout)
    start = 100 + alone.at("prediction").at("segment").at("start").int()
    length = alone.at("prediction").at("segment").at("length").int()

    result = run_command("--from 101 --to 600 --imitations 1", input: whole)
    expect result.stdout.starts_with("Samples     500 (101 to 600 of 700)\nDelay ")
    expect result.stdout.contains("on samples {start + 1} to {start + length}\n")
    expect warnings_in(result) == [
      "Warning     wild samples: 1, the first at sample 400 (they can ruin the rank)",
      "Warning     samples 301 to 330 are all the same (this can distort the exponent)",
    ]

    exported = run_command("--from 101 --to 600 --imitations 1 --json", input: whole).stdout
    expect exported.contains(`"samples":500,"range":{"first":101,"last":600,"of":700},`)
    expect exported.contains("\"segment\":\{\"start\":{start},\"length\":{length}}")
    expect exported.contains(
      `"wild_samples":{"count":1,"first":400},`
        + `"flat_part":{"first":301,"last":330,"count":1,"samples":30}`
    )
  })
}

test "damage outside the range is still refused" with scenarios {
  with_tool(() => {
    expect run_command("--to 400", input: signals.as_input(signals.henon(479)) + "nan\n0.5\n")
      == refusal(1, "line 480: expected a finite number (if this is a header, use --skip)")
  })
}

test "samples outside the range make no difference, however extreme" (
  length: FewSamples,
  before: Margin,
  after: Margin,
  stray: F64,
) with scenarios {
  values = signals.henon(before + length + after)
  filler = if stray.is_finite() { stray } else { 1.7e308 }
  changed =
    List.filled(before, filler) + values[before..before + length] + List.filled(after, -filler)
  others = each("", " --json", " --detrend 3 --json", " --parts 2 --json")
  arguments = "{undemanding} --from {before + 1} --to {before + length}{others}"
  with_tool(() => {
    result = run_command(arguments, input: signals.as_input(values))
    expect result.exit_code == 0
    expect run_command(arguments, input: signals.as_input(changed)) == result
  })
}
