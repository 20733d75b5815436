// Takes a recording through every check, from the samples as they were read to what's reported.
import ./analysis { Analysis }
import ./exponent { PastTheCurve }
import ./imitations { Segment }
import ./neighbors { TooShort }
import ./ranges { Range }
import ./series { Series }
import ./settings { Settings }
import ./trend { Degree, Trend }
import ./warnings { Warnings }

pub data Findings {
  range: Range? = none,  // Without one, the whole recording was analyzed.
  trend: Trend? = none,
  analysis: Analysis,              // This knows only of the chosen samples.
  warned: Warnings = Warnings {},  // These have the recording's positions.
}

// Where the samples that were tested and imitated lie in the recording.
pub fn Findings.segment(self) -> Segment {
  tested = @analysis.ranking.segment
  Segment { ..tested, start: ranges.offset(@range) + tested.start }
}

// Says why some samples can't be analyzed.
pub data Refusal { message: Text }

pub type Answer = analyzed(Findings) | refused(Refusal)

// The samples have to be finite.
pub fn examine(recording: [F64], range: Range?, detrend: Degree?, settings: Settings) -> Answer
    uses nothing {
  spec skipped = if range is some(given) { given.first - 1 } else { 0 }
  spec end = if range is some(given) { given.last } else { recording.size }
  claim if result is :analyzed(findings) { findings.range == range }

  // The warnings and the analysis are both made from all the chosen samples, as they were read.
  // Only the analysis has the trend removed.
  claim if result is :analyzed(findings) {
    any warnings.find(judged) returned given {
      identical(judged, recording[skipped..end]) and findings.warned == given.moved_by(skipped)
    }
  }

  claim if result is :analyzed(findings) {
    any Series.new(values, degree) returned signal {
      identical(values, recording[skipped..end])
        and degree == detrend
        and identical(signal.trend, findings.trend)
        and any analysis.analyze(analyzed, asked) returned made {
          identical(analyzed, signal) and asked == settings and identical(made, findings.analysis)
        }
    }
  }

  answer_for(ranges.samples_in(recording, range), range, detrend, settings)
}

// This is given only the chosen samples, so that the others can't affect it.
fn answer_for(chosen: [F64], range: Range?, detrend: Degree?, settings: Settings) -> Answer {
  signal = Series(chosen, detrend) catch reason {
    return :refused(Refusal { message: reason.message })
  }

  found = analysis.analyze(signal, settings) catch failure {
    message = match failure {
      TooShort(shortage) => shortage.message()
      PastTheCurve(excess) => excess.message()
    }

    return :refused(Refusal { message })
  }

  warned = warnings.find(chosen).moved_by(ranges.offset(range))
  :analyzed(Findings { range, trend: signal.trend, analysis: found, warned })
}

// The values of samples outside the chosen range never affect the answer, even if it's a refusal.
pub fn other_samples_are_ignored(
  a: [F64],
  b: [F64],
  range: Range,
  detrend: Degree?,
  settings: Settings,
) -> ProofOnly<Bool> {
  require range.of == a.size, range.of == b.size
  proved require identical(a[range.first - 1..range.last], b[range.first - 1..range.last])

  claim result

  one = examine(a, range, detrend, settings)
  other = examine(b, range, detrend, settings)
  proof_only(identical(one, other))
}
