import server/scenarios { run_command }
import ./command { henon_report, with_tool }
import ./exponent { Stretch }
import ./imitations { Segment }
import ./signals

fn verdict_for(has_exponent: Bool, rank: Int, count: Size) -> Verdict {
  stretch = Stretch { first: 1, last: 5, start_level: -5.0, slope: 0.5 }
  errors = List.filled_by(count, i => if i < rank - 1 { 0.1 } else { 0.9 })
  decide(
    if has_exponent { :fitted(stretch) } else { :withheld(:no_separation) },
    Ranking(Segment { start: 0, length: 1 }, 0.5, errors),
  )
}

test verdict_for {
  true, 5, 99  => :consistent_with_chaos
  true, 6, 99  => :exponent_without_structure
  false, 1, 19 => :structure_without_exponent
  false, 2, 19 => :no_evidence
  true, 1, 18  => :too_few_imitations
}

test "the verdict tells chaos from noise" with scenarios {
  with_tool(() => {
    expect henon_report("", imitations: 19).contains("Verdict     consistent with chaos\n")
    expect henon_report("", imitations: 2).contains("Verdict     inconclusive\n")
    noise = run_command("--imitations 19", input: signals.as_input(signals.noise(300, 0.5, 1)))
    expect noise.stdout.contains("Verdict     no evidence of structure beyond the spectrum\n")
  })
}
