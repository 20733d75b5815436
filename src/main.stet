// The command line. This is the only module that reads or prints anything.
import cli
import io
import system
import ./samples
import ./series { Series }

// The upper limit only keeps products of these numbers from overflowing.
type Count = Int where 1 <= it <= 1_000_000_000
type CountOrZero = Int where 0 <= it <= 1_000_000_000

// Tests whether an evenly sampled signal has deterministic structure.
data Options {
  file: cli.FileOrDash?,  // one sample on each line (default: standard input)
  column: Count?,         // which column holds the signal, counting from 1
  skip: CountOrZero = 0,  // how many header lines to skip
}

Options is cli.Cli { file as "FILE" }

fn run(options: Options) {
  input = io.reader_or_stdin(options.file?.path()).read_all()
  layout = samples.Layout { column: options.column, skip: options.skip }
  signal = Series(samples.parse(input, layout))
  io.write_stdout("Samples      {signal.values.size}\n")
}

fn report_error(exit_code: u8, message: Str) -> u8 {
  io.report(exit_code, "chaos-or-noise: {system.unquoted_line(message)}")
}

fn main() -> u8 {
  options = cli.read<Options>("chaos-or-noise") catch e { return cli.report(e) }
  run(options) catch failure {
    return match failure {
      samples.BadLine(line) => report_error(1, "line {line.number}: {line.problem.message}")
      series.Unusable(reason) => report_error(1, reason.message)
      io.Error(reason) => report_error(2, "{reason}")
    }
  }

  0
}
