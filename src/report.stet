// Words an analysis for a person to read.
import printf
import ./analysis { Analysis }
import ./delay
import ./dimension
import ./exponent { Criteria, Stretch }
import ./findings { Findings }
import ./imitations { Segment }
import ./parts { Comparison, MeanExponent, Part }
import ./plot
import ./ranges { Range }
import ./reconstruction { Reconstruction }
import ./separation { Separation }
import ./trend { Trend }
import ./verdict { Verdict }
import ./warnings { Warnings }

// `interval` is the time between samples, if the user gave it.
pub fn text(findings: Findings, interval: F64?) -> Text {
  found = findings.analysis
  [
    samples_entry(found.samples, findings.range),
    findings.trend.map(removed => entry("Trend", [trend_line(removed)])) else "",
    reconstruction_entries(found.reconstruction),
    entry("Exponent", exponent_lines(found.separation, interval)),
    entry("Prediction", prediction_lines(found, findings.segment())),
    entry("Rank", [rank_line(found)]),
    entry("Verdict", [conclusion(found.verdict()), "({grounds(found.verdict())})"]),
    warning_entries(findings.warned),
    "\n" + plot.draw(found.separation.curve, found.separation.estimate),
  ].join("")
}

pub fn comparison_text(compared: Comparison, interval: F64?) -> Text {
  var out = samples_entry(compared.samples, compared.range)
  for at, part in compared.parts { out.add(part_entries("Part {at + 1}", part)) }

  negation = if compared.has_same_verdict() { "" } else { "not " }
  out.add(entry("Verdict", ["{negation}the same in every part"]))
  if compared.mean_exponent() is some(rates) {
    out.add(entry("Exponent", mean_lines(rates, compared.parts.size, interval)))
  }

  out
}

fn part_entries(label: Str, part: Part) -> Text {
  place = "samples {part.range.first} to {part.range.last}"
  match part.answer {
    :refused(refusal) => entry(label, ["{place}: refused", refusal.message])
    :analyzed(findings) => {
      found = findings.analysis
      entry(label, ["{place}: {summary(found)}", conclusion(found.verdict())])
        + warning_entries(findings.warned)
    }
  }
}

fn summary(found: Analysis) -> Text {
  rate = match found.separation.exponent_per_sample() {
    some(per_sample) => "exponent {three_digits(per_sample)}"
    none => "no exponent"
  }

  chosen = found.reconstruction
  "delay {chosen.delay.samples}, dimension {chosen.dimension.coordinates}, {rate}, "
    + "rank {found.ranking.rank} of {found.ranking.places()}"
}

fn mean_lines(rates: MeanExponent, part_count: Int, interval: F64?) -> List<Text> {
  var lines: List<Text> = [
    "mean {three_digits(rates.mean)} per sample, "
      + "standard deviation {three_digits(rates.deviation)}, "
      + "from {rates.count} of {part_count} parts",
  ]

  if interval is some(time) {
    lines.push(
      "mean {three_digits(rates.mean / time)} per unit of time, "
        + "standard deviation {three_digits(rates.deviation / time)}"
    )
  }

  lines
}

fn entry(label: Str, lines: [Text]) -> Text {
  var out = ""
  for at, line in lines {
    out.add("{(if at == 0 { label } else { "" }).pad_end(12)}{line}\n")
  }

  out
}

fn samples_entry(count: Int, range: Range?) -> Text {
  place = range.map(chosen => " ({chosen.first} to {chosen.last} of {chosen.of})") else ""
  entry("Samples", ["{count}{place}"])
}

fn trend_line(removed: Trend) -> Text {
  "degree {removed.degree} removed, {percent(removed.variance_share)} of the variance"
}

fn samples(count: Int) -> Text { count.with_noun("sample", "samples") }

fn reconstruction_entries(chosen: Reconstruction) -> Text {
  entry("Delay", ["{samples(chosen.delay.samples)} ({delay_reason(chosen.delay.basis)})"])
    + entry("Window", ["neighbors are more than {samples(chosen.window)} apart"])
    + entry("Dimension", dimension_lines(chosen.dimension))
}

table delay_reason(basis: delay.Basis) -> Str {
  :first_minimum => "first minimum of mutual information"
  :decorrelation => "decorrelation time, as mutual information has no clear minimum"
  :map           => "as in a map, since each sample follows from the two before it"
  :given         => "given"
}

table dimension_reason(basis: dimension.Basis) -> Str {
  :few_false_neighbors    => "first with at most 1% false neighbors"
  :fewest_false_neighbors => "a best guess, as false neighbors never fall to 1%"
  :given                  => "given"
}

fn dimension_lines(choice: dimension.Choice) -> List<Text> {
  var lines: List<Text> = ["{choice.coordinates} ({dimension_reason(choice.basis)})"]
  shares = choice.curve.map(trial => percent(trial.false_share))
  if not shares.is_empty() {
    lines.push("false neighbors from dimension 1 up: {shares.join(" ")}")
  }

  lines
}

fn exponent_lines(measured: Separation, interval: F64?) -> List<Text> {
  match measured.estimate {
    :fitted(stretch) => fitted_lines(stretch, measured, interval)
    :withheld(reason) => withheld_lines(reason, measured.criteria)
  }
}

fn fitted_lines(stretch: Stretch, measured: Separation, interval: F64?) -> List<Text> {
  rate = stretch.exponent_per_sample(measured.curve)
  var rates = "{three_digits(rate)} per sample"
  if interval is some(time) {
    rates.add(", or {three_digits(rate / time)} per unit of time")
  }

  (start, end) = (stretch.start_time(measured.curve), stretch.end_time(measured.curve))
  basis = if measured.is_stretch_given { " (given)" } else { "" }
  [
    rates,
    "straight from {start} to {end} samples{basis}, "
      + "where distances grow {stretch.rise().exp().to_fixed(1)} times",
  ]
}

fn withheld_lines(reason: exponent.Reason, criteria: Criteria) -> List<Text> {
  no_stretch = "no straight, rising stretch lasts {samples(criteria.min_length)} or more"
  (finding, cause): (Text, Text) = match reason {
    :curve_too_short => (no_stretch, "neighbors weren't followed for long enough: see --steps")
    :curve_too_thin =>
      (no_stretch, "the curve was thinned too much to show a short stretch: lower --steps")
    :scattered_at_once => (no_stretch, "neighbors scatter at once, as they do in noise")
    :no_separation => (no_stretch, "neighbors hardly separate, as in regular motion")
    :no_straight_stretch => (no_stretch, "neighbors separate, but not for long at a steady rate")
    :neighbors_return(within) => (
      "neighbors separate but come back together within {samples(within)}",
      "as in a modulated wave",
    )
    :given_stretch(flaw) =>
      ("the given stretch isn't a long enough, straight rise", flaw_reason(flaw, criteria))
  }

  ["none, as {finding}", "({cause})"]
}

fn flaw_reason(flaw: exponent.Flaw, criteria: Criteria) -> Text {
  match flaw {
    :too_early =>
      "it starts before {samples(criteria.earliest)}, while pairs hold what they were matched on"
    :too_few_points => "it has fewer than five of the curve's points"
    :too_short => "its points span less than {samples(criteria.min_length)}: see --min-stretch"
    :ends_too_soon => "it has to end at least 2.5 times as late as it starts"
    :rises_too_little => "it rises by less than 1"
    :too_near_unrelated => "it doesn't stay at least 1 below the level of unrelated points"
    :not_straight => "it strays from its fitted line by more than 0.1, or 5% of its rise"
  }
}

fn prediction_lines(found: Analysis, segment: Segment) -> List<Text> {
  ranking = found.ranking
  errors = ranking.imitation_errors.sorted_by(error => error)
  [
    "error {three_digits(ranking.error)} standard deviations, {samples(found.horizon)} ahead, "
      + "on samples {segment.start + 1} to {segment.start + segment.length}",
    "imitations' errors are {three_digits(errors[0])} to {three_digits(errors[errors.size - 1])}",
  ]
}

fn rank_line(found: Analysis) -> Text {
  ranking = found.ranking
  rivals = ranking.imitation_errors.size.with_noun("imitation", "imitations")
  "{ranking.rank} of {ranking.places()} (the signal and {rivals}, seed {found.seed}), "
    + "p = {three_digits(ranking.p_value())}"
}

table conclusion(reached: Verdict) -> Str {
  :consistent_with_chaos      => "consistent with chaos"
  :structure_without_exponent => "structure, but no evidence of chaos"
  :exponent_without_structure => "inconclusive"
  :no_evidence                => "no evidence of structure beyond the spectrum"
  :too_few_imitations         => "inconclusive"
}

table grounds(reached: Verdict) -> Str {
  :consistent_with_chaos      => "it beats its imitations, and nearby states diverge exponentially"
  :structure_without_exponent => "it beats its imitations, but has no exponent"
  :exponent_without_structure => "it doesn't clearly beat its imitations, so distrust the exponent"
  :no_evidence                => "linear noise or a plain oscillation could rank as well"
  :too_few_imitations         => "it takes 19 imitations or more to reach p = 0.05"
}

fn warning_entries(warned: Warnings) -> Text {
  var lines = List<Text>()
  if warned.wild_samples is some(wild) {
    lines.push(
      "wild samples: {wild.count}, the first at sample {wild.first} (they can ruin the rank)"
    )
  }

  if warned.flat_parts is some(flat) {
    place = "{flat.longest.first} to {flat.longest.last}"
    lines.push(
      if flat.count == 1 {
        "samples {place} are all the same (this can distort the exponent)"
      } else {
        "{flat.count} flat parts hold {flat.samples} samples, the longest from {place} "
          + "(they can fake chaos or hide it)"
      }
    )
  }

  lines.map(line => entry("Warning", [line])).join("")
}

fn percent(share: F64) -> Text { "{(100.0 * share).to_fixed(1)}%" }
fn three_digits(number: F64) -> Text { printf.format_double(number, 'g', 3) }
