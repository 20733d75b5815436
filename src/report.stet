// Words an analysis for a person to read.
import ./analysis { Analysis }
import ./delay
import ./dimension

pub fn text(found: Analysis) -> Text {
  [
    entry("Samples", ["{found.samples}"]),
    entry("Delay", ["{samples(found.delay.samples)} ({delay_reason(found.delay.basis)})"]),
    entry("Window", ["neighbors are more than {samples(found.window)} apart"]),
    entry("Dimension", dimension_lines(found.dimension)),
  ].join("")
}

fn entry(label: Str, lines: [Text]) -> Text {
  var out = ""
  for at, line in lines {
    out.add("{(if at == 0 { label } else { "" }).pad_end(12)}{line}\n")
  }

  out
}

fn samples(count: Int) -> Text { count.with_noun("sample", "samples") }

table delay_reason(basis: delay.Basis) -> Str {
  :first_minimum => "first minimum of mutual information"
  :decorrelation => "decorrelation time, as mutual information has no clear minimum"
  :given         => "given"
}

table dimension_reason(basis: dimension.Basis) -> Str {
  :few_false_neighbors    => "first with at most 1% false neighbors"
  :fewest_false_neighbors => "a best guess, as false neighbors never fall to 1%"
  :given                  => "given"
}

fn dimension_lines(choice: dimension.Choice) -> List<Text> {
  var lines: List<Text> = ["{choice.coordinates} ({dimension_reason(choice.basis)})"]
  shares = choice.curve.map(trial => "{(100.0 * trial.false_share).to_fixed(1)}%")
  if not shares.is_empty() {
    lines.push("false neighbors from dimension 1 up: {shares.join(" ")}")
  }

  lines
}
