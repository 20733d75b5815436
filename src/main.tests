// These tests run the real main on a simulated machine.
import json
import server/scenarios { CommandResult, run_command }
import ./command { FewSamples, Margin, henon_report, refusal, undemanding, warnings_in, with_tool }
import ./signals

test "the rank is among the requested imitations, and a run can be repeated" with scenarios {
  with_tool(() => {
    first = henon_report("--seed 5 --horizon 2", imitations: 7)
    expect first.contains("Rank        1 of 8 (the signal and 7 imitations, seed 5), p = 0.125\n")
    expect first.contains("2 samples ahead")
    expect henon_report("--seed 5 --horizon 2", imitations: 7) == first
  })
}

test "the verdict tells chaos from noise" with scenarios {
  with_tool(() => {
    expect henon_report("", imitations: 19).contains("Verdict     consistent with chaos\n")
    expect henon_report("", imitations: 2).contains("Verdict     inconclusive\n")
    noise = run_command("--imitations 19", input: signals.as_input(signals.noise(300, 0.5, 1)))
    expect noise.stdout.contains("Verdict     no evidence of structure beyond the spectrum\n")
  })
}

test "JSON has the exponent and every imitation's error" with scenarios {
  with_tool(() => {
    found = json.parse(henon_report("--json --interval 0.5", imitations: 3))
    expect found.at("verdict").text() == "too_few_imitations"
    expect found.at("exponent").at("per_time_unit").float().is_near(2.0 * 0.419, 0.08)
    expect found.at("divergence").item(7).at("elapsed").int() == 7
    expect found.at("prediction").at("imitation_errors").decode<List<F64>>().size == 3
  })
}

test "JSON has a reason in place of an exponent that's withheld" with scenarios {
  with_tool(() => {
    output = henon_report("--json --min-stretch 20")
    expect output.contains(`"no_exponent_because":"no_straight_stretch"`)
    expect not output.contains(`"exponent"`)
  })
}

test "input that can't be analyzed exits with 1" with scenarios {
  with_tool(() => {
    expect run_command("", input: "") == refusal(1, "the input has no samples")
    expect run_command("-", input: "4\n4\n")
      == refusal(1, "all the samples are the same, so there's nothing to analyze")
    expect run_command("--column 2 --skip 1", input: "t,v\n0,1\n1,nan\n")
      == refusal(1, "line 3: expected a finite number (if this is a header, use --skip)")
  })
}

test "a missing file or a wrong option exits with 2" with scenarios {
  with_tool(() => {
    expect run_command("x") == refusal(2, "\"x\": no such file or folder")
    expect run_command("--column 0").exit_code == 2
    expect run_command("--imitations 0").exit_code == 2
    expect run_command("--interval 0").exit_code == 2
  })
}
