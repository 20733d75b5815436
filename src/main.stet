// The command line. This is the only module that reads or prints anything.
import cli
import io
import system
import ./exponent { Bounds }
import ./export
import ./findings { Findings }
import ./parts { Comparison, PartCount }
import ./ranges { Position, Range }
import ./report
import ./samples
import ./settings { Count, CountOrZero, Settings }
import ./trend { Degree }

type Interval = F64 where 1e-100 <= it <= 1e100, "must be from 1e-100 to 1e100"

// Tests whether an evenly sampled signal has deterministic structure.
data Options {
  file: cli.FileOrDash?,  // one sample on each line (default: standard input)
  column: Count?,  // which column holds the signal, counting from 1
  skip: CountOrZero = 0,  // how many header lines to skip
  from: Position?,  // the first sample to analyze, counting from 1 (default: the first)
  to: Position?,  // the last sample to analyze (default: the last)
  detrend: Degree?,  // subtract the least-squares polynomial of degree N
  parts: PartCount?,  // analyze N parts separately and compare them
  interval: Interval?,  // the time between samples, to give the exponent per unit of time
  delay: Count?,  // samples between a point's coordinates (default: by mutual information)
  dimension: Count?,  // coordinates in a point (default: by false neighbors)
  max_dimension: Count = 10,  // the highest dimension to try
  window: CountOrZero?,  // neighbors are more than N samples apart (default: from the signal)
  steps: Count?,  // follow neighbors for N samples (default: up to 100 delays)
  min_stretch: Count?,  // the fewest samples in a straight stretch (default: 4 delays)
  fit: Bounds?,  // fit the curve from A to B samples (default: the longest straight stretch)
  horizon: Count?,  // predict N samples ahead (default: the delay)
  imitations: Count = 99,  // how many imitations to rank the signal among
  seed: Int = 1,  // chooses the imitations
  json: Bool,  // print JSON, with every curve in full
} where (from else 1) <= (to else from else 1), "--from is above --to"

Options is cli.Cli { file as "FILE", fit as "--fit A:B" }

fn Options.settings(self) -> Settings {
  Settings {
    delay: @delay,
    dimension: @dimension,
    max_dimension: @max_dimension,
    window: @window,
    follow_for: @steps,
    min_stretch: @min_stretch,
    fit: @fit,
    horizon: @horizon,
    imitations: @imitations,
    seed: @seed,
  }
}

// What's printed was found in the samples as they were read, with the command line's options.
claim before report.text(found, interval) { is_as_asked(found, interval) }
claim before export.text(found, interval) { is_as_asked(found, interval) }
claim before report.comparison_text(compared, interval) { is_compared_as_asked(compared, interval) }
claim before export.comparison_text(compared, interval) { is_compared_as_asked(compared, interval) }

spec fn is_as_asked(found: Findings, interval: F64?) -> Bool {
  any cli.read<Options> returned options {
    identical(interval, options.interval)
      and options.parts is none
      and any findings.examine(recording, range, degree, settings) returned :analyzed(made) {
        identical(made, found)
          and is_the_input(recording, range, options)
          and degree == options.detrend
          and has_options(settings, options)
      }
  }
}

spec fn is_compared_as_asked(compared: Comparison, interval: F64?) -> Bool {
  any cli.read<Options> returned options {
    any parts.compare(recording, range, count, degree, settings) returned made {
      identical(made, compared)
        and identical(interval, options.interval)
        and is_the_input(recording, range, options)
        and count == options.parts
        and degree == options.detrend
        and has_options(settings, options)
    }
  }
}

spec fn is_the_input(recording: [F64], range: Range?, options: Options) -> Bool {
  ranges.is_chosen(range, options.from, options.to, recording.size)
    and any samples.parse returned parsed { identical(recording, parsed[..]) }
}

spec fn has_options(settings: Settings, options: Options) -> Bool {
  settings.delay == options.delay
    and settings.dimension == options.dimension
    and settings.max_dimension == options.max_dimension
    and settings.window == options.window
    and settings.follow_for == options.steps
    and settings.min_stretch == options.min_stretch
    and settings.fit == options.fit
    and settings.horizon == options.horizon
    and settings.imitations == options.imitations
    and settings.seed == options.seed
}

fn run(options: Options) {
  input = io.reader_or_stdin(options.file?.path()).read_all()
  layout = samples.Layout { column: options.column, skip: options.skip }
  recording = samples.parse(input, layout)
  io.write_stdout(describe(recording, options))
}

fn describe(recording: [F64], options: Options) -> Text {
  range = ranges.choose(options.from, options.to, recording.size)
  if options.parts is some(count) {
    compared = parts.compare(recording, range, count, options.detrend, options.settings())
    if options.json { return export.comparison_text(compared, options.interval) }
    return report.comparison_text(compared, options.interval)
  }

  match findings.examine(recording, range, options.detrend, options.settings()) {
    :refused(refusal) => fail refusal
    :analyzed(found) if options.json => export.text(found, options.interval)
    :analyzed(found) => report.text(found, options.interval)
  }
}

fn report_error(exit_code: u8, message: Str) -> u8 {
  io.report(exit_code, "chaos-or-noise: {system.unquoted_line(message)}")
}

fn main() -> u8 {
  options = cli.read<Options>("chaos-or-noise") catch e { return cli.report(e) }
  run(options) catch failure {
    return match failure {
      samples.BadLine(line) => report_error(1, "line {line.number}: {line.problem.message}")
      ranges.PastTheEnd(excess) => report_error(1, excess.message())
      parts.TooManyParts(excess) => report_error(1, excess.message())
      findings.Refusal(refusal) => report_error(1, refusal.message)
      io.Error(reason) => report_error(2, "{reason}")
    }
  }

  0
}
