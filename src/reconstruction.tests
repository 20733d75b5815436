import server/scenarios { run_command }
import ./analysis { analysis_of }
import ./command { henon_report, with_tool }
import ./signals

test "the default window is four decorrelation times or four delays, whichever is longer" {
  expect analysis_of(signals.slow_wave(), Settings { delay: 3 }).reconstruction.window == 32
  expect analysis_of(signals.slow_wave(), Settings { delay: 12 }).reconstruction.window == 48

  chosen = analysis_of(signals.slow_wave()).reconstruction
  expect chosen.window == 4 * max(8, chosen.delay.samples)
}

test "a window that's given is kept, however small" {
  expect analysis_of(signals.slow_wave(), Settings { delay: 12, window: 0 }).reconstruction.window
    == 0
}

test "the window is never shrunk to fit a short series" with scenarios {
  with_tool(() => {
    result = run_command("--window 250", input: signals.as_input(signals.henon(500)))
    expect (result.exit_code, result.stdout) == (1, "")
    expect result.stderr.contains("500 of the 503 needed")
  })
}

test "the report says how the delay and the dimension were chosen" with scenarios {
  with_tool(() => {
    expect henon_report("").starts_with("""
      Samples     500
      Delay       1 sample (decorrelation time, as mutual information has no clear minimum)
      Window      neighbors are more than 4 samples apart
      Dimension   2 (first with at most 1% false neighbors)
      """)
    expect henon_report("--delay 2 --dimension 3 --window 9").starts_with("""
      Samples     500
      Delay       2 samples (given)
      Window      neighbors are more than 9 samples apart
      Dimension   3 (given)
      """)
    expect henon_report("--max-dimension 1").contains("Dimension   1 (a best guess")
  })
}
