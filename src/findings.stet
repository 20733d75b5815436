// Takes a recording through every check, from the samples as they were read to what's reported.
import ./analysis { Analysis, Settings }
import ./neighbors { TooShort }
import ./series { Series, Unusable }
import ./warnings { Warnings }

pub data Findings { analysis: Analysis, warned: Warnings = Warnings {} }

// Says why some samples can't be analyzed.
pub data Refusal { message: Text }

pub type Answer = analyzed(Findings) | refused(Refusal)

pub fn examine(recording: [F64], settings: Settings) -> Answer uses nothing {
  // The warnings and the analysis are both made from all the samples, just as they were read.
  claim if result is :analyzed(findings) {
    any warnings.find(judged) returned given {
      given == findings.warned and identical(judged, recording)
    }
  }

  claim if result is :analyzed(findings) {
    any Series.new(values) returned signal {
      identical(values, recording) and any analysis.analyze(analyzed, asked) returned made {
        identical(analyzed, signal) and asked == settings and identical(made, findings.analysis)
      }
    }
  }

  found = analysis.analyze(Series(recording), settings) catch failure {
    return match failure {
      Unusable(reason) => :refused(Refusal { message: reason.message })
      TooShort(shortage) => :refused(Refusal { message: shortage.message() })
    }
  }

  :analyzed(Findings { analysis: found, warned: warnings.find(recording) })
}
