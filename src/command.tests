// Runs the real main on a simulated machine, for the tests of each subject.
import server/scenarios { CommandResult, run_command }
import ./main
import ./signals

// With these, a dozen samples are enough for a report.
pub const undemanding = "--delay 1 --dimension 1 --window 0 --imitations 1"

// These make short recordings, and the samples on either side of a range.
pub type FewSamples = Int where 20 <= it <= 130
pub type Margin = Int where 0 <= it <= 30

pub fn with_tool(scene: fn()) { scenarios.run(main.main, autostart: false, files: [], scene) }

pub fn refusal(exit_code: u8, message: Str) -> CommandResult {
  CommandResult { exit_code, stderr: "chaos-or-noise: {message}\n" }
}

pub fn henon_report(arguments: Str, imitations: Int = 1) -> Text {
  result = run_command(
    "{arguments} --imitations {imitations}".trim(),
    input: signals.as_input(signals.henon(500)),
  )
  expect (result.exit_code, result.stderr) == (0, "")
  result.stdout
}

// Returns what's printed between the verdict's two lines and the blank line above the plot.
pub fn warnings_in(result: CommandResult) -> List<Text> {
  expect (result.exit_code, result.stderr) == (0, "")
  lines = result.stdout.lines()
  verdict = lines.find_where(line => line.starts_with("Verdict ")) else panic("there's no verdict")
  blank = lines.find_where(line => line.is_empty()) else panic("there's no plot")
  lines[verdict + 2..blank].map(line => "{line}")
}
