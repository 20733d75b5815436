// Writes an analysis as JSON, with every curve, for plotting or for other programs.
import json { Json }
import ./delay
import ./dimension
import ./exponent { Reason, Stretch }
import ./findings { Findings }
import ./imitations { Segment }
import ./parts { Comparison, Part }
import ./ranges { Range }
import ./separation { Separation }
import ./trend { Trend }
import ./verdict { Verdict }
import ./warnings { WildSamples }

data Export is Json {
  verdict: Verdict,
  samples: Int,
  range: Range?,
  trend: Trend?,
  delay: delay.Choice,
  window: Int,
  dimension: dimension.Choice,
  exponent: Exponent?,
  no_exponent_because: Text?,
  min_stretch: Int,
  divergence: List<Level>,
  unrelated_level: F64,
  prediction: Prediction,
  wild_samples: WildSamples?,
  flat_part: FlatPart?,
}

data Exponent { per_sample: F64, per_time_unit: F64?, from: Int, to: Int, given: Bool? }
data Level { elapsed: Int, level: F64 }

// `first` and `last` are those of the longest of `count` flat parts, which hold `samples` in all.
data FlatPart { first: Int, last: Int, count: Int, samples: Int }

data Prediction {
  rank: Int,
  p_value: F64,
  error: F64,
  imitation_errors: List<F64>,
  horizon: Int,
  seed: Int,
  segment: Segment,
}

data ComparisonExport is Json {
  samples: Int,
  range: Range?,
  parts: List<json.RawJson>,  // Each is an Export or a RefusedPart.
  same_verdict: Bool,
  mean_exponent: MeanExponent?,
}

data MeanExponent {
  per_sample: F64,
  deviation: F64,
  count: Int,
  per_time_unit: F64?,
  deviation_per_time_unit: F64?,
}

data RefusedPart is Json { range: Range, refused: Text }

// `interval` is the time between samples, if the user gave it.
pub fn text(findings: Findings, interval: F64?) -> Text {
  "{json.encode(Export(findings, interval))}\n"
}

pub fn comparison_text(compared: Comparison, interval: F64?) -> Text {
  exported = ComparisonExport {
    samples: compared.samples,
    range: compared.range,
    parts: compared.parts.map(part => part_json(part, interval)),
    same_verdict: compared.has_same_verdict(),
    mean_exponent: compared.mean_exponent().map(rates => MeanExponent {
      per_sample: rates.mean,
      deviation: rates.deviation,
      count: rates.count,
      per_time_unit: interval.map(time => rates.mean / time),
      deviation_per_time_unit: interval.map(time => rates.deviation / time),
    }),
  }

  "{json.encode(exported)}\n"
}

fn part_json(part: Part, interval: F64?) -> json.RawJson {
  match part.answer {
    :analyzed(findings) => json.encode_raw(Export(findings, interval))
    :refused(why) => json.encode_raw(RefusedPart { range: part.range, refused: why.message })
  }
}

fn Export.new(findings: Findings, interval: F64?) -> Export {
  spec made = findings.analysis
  claim result.verdict == made.verdict()
  claim result.window == made.reconstruction.window
    and result.min_stretch == made.separation.criteria.min_length
  claim result.prediction.rank == made.ranking.rank
    and identical(result.prediction.imitation_errors, made.ranking.imitation_errors)
  claim result.range == findings.range and identical(result.trend, findings.trend)
  claim result.prediction.segment.start
    == made.ranking.segment.start
      + (if findings.range is some(range) { range.first - 1 } else { 0 })
  claim (result.exponent is none) == (made.separation.estimate is :withheld(_))
  claim if result.exponent is some(exported) {
    exported.given == (if made.separation.is_stretch_given { some(true) } else { none })
  }

  claim result.wild_samples == findings.warned.wild_samples
  claim if findings.warned.flat_parts is some(flat) {
    result.flat_part is some(exported)
      and exported.first == flat.longest.first
      and exported.last == flat.longest.last
      and exported.count == flat.count
      and exported.samples == flat.samples
  } else {
    result.flat_part is none
  }

  // A reader finds the fitted stretch by looking up `from` and `to` in the exported curve.
  claim if made.separation.estimate is :fitted(stretch)
      and 0 <= stretch.first <= stretch.last < made.separation.curve.levels.size {
    result.exponent is some(given)
      and given.from == result.divergence[stretch.first].elapsed
      and given.to == result.divergence[stretch.last].elapsed
  }

  found = findings.analysis
  measured = found.separation
  curve = measured.curve
  ranking = found.ranking
  Export {
    verdict: found.verdict(),
    samples: found.samples,
    range: findings.range,
    trend: findings.trend,
    delay: found.reconstruction.delay,
    window: found.reconstruction.window,
    dimension: found.reconstruction.dimension,
    exponent: if measured.estimate is :fitted(stretch) {
      exponent_of(stretch, measured, interval)
    } else {
      none
    },
    no_exponent_because: if measured.estimate is :withheld(reason) {
      reason_name(reason)
    } else {
      none
    },
    min_stretch: measured.criteria.min_length,
    divergence: List.filled_by(curve.levels.size, i => Level {
      elapsed: curve.time_at(i),
      level: curve.levels[i],
    }),
    unrelated_level: curve.unrelated_level,
    prediction: Prediction {
      rank: ranking.rank,
      p_value: ranking.p_value(),
      error: ranking.error,
      imitation_errors: ranking.imitation_errors,
      horizon: found.horizon,
      seed: found.seed,
      segment: findings.segment(),
    },
    wild_samples: findings.warned.wild_samples,
    flat_part: findings.warned.flat_parts.map(flat => FlatPart {
      first: flat.longest.first,
      last: flat.longest.last,
      count: flat.count,
      samples: flat.samples,
    }),
  }
}

fn exponent_of(stretch: Stretch, measured: Separation, interval: F64?) -> Exponent {
  per_sample = stretch.exponent_per_sample(measured.curve)
  Exponent {
    per_sample,
    per_time_unit: interval.map(time => per_sample / time),
    from: stretch.start_time(measured.curve),
    to: stretch.end_time(measured.curve),
    given: if measured.is_stretch_given { true } else { none },
  }
}

// Every reason is a plain string in JSON, even one that holds a value.
table reason_name(reason: Reason) -> Text {
  :curve_too_short     => "curve_too_short"
  :curve_too_thin      => "curve_too_thin"
  :scattered_at_once   => "scattered_at_once"
  :no_separation       => "no_separation"
  :no_straight_stretch => "no_straight_stretch"
  :neighbors_return(_) => "neighbors_return"
  :given_stretch(flaw) => "given_{flaw.name}"
}
