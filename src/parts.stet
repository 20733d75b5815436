// Splits the chosen samples into parts, examines each alone, and compares their answers.
import math
import ./findings { Answer }
import ./ranges { Range }
import ./settings { Settings }
import ./trend { Degree }
import ./verdict { Verdict }

pub type PartCount = Int where 2 <= it <= 100

pub data Part { range: Range, answer: Answer }

// `samples` and `range` are those of all the parts together.
pub data Comparison { samples: Int, range: Range?, parts: List<Part> }

// This is of the `count` parts that are consistent with chaos. Both rates are per sample.
pub data MeanExponent { mean: F64, deviation: F64, count: Int }

pub data TooManyParts { parts: Int, samples: Int }

pub fn TooManyParts.message(self) -> Text {
  "too few samples to split into {@parts} parts: {@samples} of the {@parts} needed"
}

// Fails with the first part's refusal if every part is refused.
pub fn compare(
  recording: [F64],
  range: Range?,
  count: PartCount,
  detrend: Degree?,
  settings: Settings,
) -> Comparison uses nothing {
  spec skipped = if range is some(given) { given.first - 1 } else { 0 }
  spec chosen = (if range is some(given) { given.last } else { recording.size }) - skipped
  claim if succeeds {
    result.samples == chosen and result.range == range and result.parts.size == count
  }

  // Part i ends at chosen sample i×n/K, and the next starts right after it.
  claim if succeeds {
    every at, part in result.parts {
      part.range.first == skipped + at * chosen / count + 1
        and part.range.last == skipped + (at + 1) * chosen / count
        and part.range.of == recording.size
    }
  }

  // No chosen sample is left out or used twice, and no part reaches outside the range.
  claim if succeeds {
    result.parts[0].range.first == skipped + 1
      and result.parts[count - 1].range.last == skipped + chosen
      and every at in 1..count {
        result.parts[at].range.first == result.parts[at - 1].range.last + 1
      }
  }

  // A part's answer is exactly what it gets when it's run alone.
  claim if succeeds {
    every part in result.parts {
      identical(part.answer, findings.examine(recording, part.range, detrend, settings))
    }
  }

  claim if succeeds {
    any part in result.parts { part.answer is :analyzed(_) }
  }

  samples = ranges.samples_in(recording, range).size
  if count > samples { fail TooManyParts { parts: count, samples } }

  offset = ranges.offset(range)
  parts = List.filled_by(count, at => {
    own = Range {
      first: offset + at * samples / count + 1,
      last: offset + (at + 1) * samples / count,
      of: recording.size,
    }

    Part { range: own, answer: findings.examine(recording, own, detrend, settings) }
  })

  if parts[0].answer is :refused(refusal) and parts.all(part => part.answer is :refused(_)) {
    fail refusal
  }

  Comparison { samples, range, parts }
}

fn Part.verdict(self) -> Verdict? {
  :analyzed(found) = @answer else return none
  found.analysis.verdict()
}

pub fn Comparison.has_same_verdict(self) -> Bool {
  claim result == every one in @parts {
    every other in @parts {
      one.answer is :analyzed(a)
        and other.answer is :analyzed(b)
        and a.analysis.verdict() == b.analysis.verdict()
    }
  }

  @parts.all(part => part.verdict() is some(reached) and reached == @parts[0].verdict())
}

pub fn Comparison.mean_exponent(self) -> MeanExponent? {
  spec chaotic = @parts.count(part => {
    part.answer is :analyzed(found) and found.analysis.verdict() == :consistent_with_chaos
  })

  claim if result is some(given) { given.count == chaotic and chaotic >= 2 } else { chaotic < 2 }

  exponents = @parts.filter_map(part => part.chaotic_exponent())
  count = exponents.size
  if count < 2 { return none }

  // Measuring from the first gives equal exponents a deviation of exactly 0.
  mean = exponents[0] + math.sum_of(exponents, rate => rate - exponents[0]) / F64(count)
  variance = math.sum_of(exponents, rate => (rate - mean).powi(2)) / F64(count - 1)
  MeanExponent { mean, deviation: variance.sqrt(), count }
}

fn Part.chaotic_exponent(self) -> F64? {
  :analyzed(found) = @answer else return none
  if found.analysis.verdict() != :consistent_with_chaos { return none }
  found.analysis.separation.exponent_per_sample()
}
