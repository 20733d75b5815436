// Runs the stages in order, and fills in whatever the user didn't choose.
import ./dimension
import ./divergence { Curve }
import ./exponent { Criteria, Estimate }
import ./maps
import ./neighbors { Embedding, Index }
import ./ranking { Ranking }
import ./reconstruction { Reconstruction }
import ./returns
import ./series { Series }
import ./settings { Settings }
import ./verdict { Verdict }

pub data Analysis {
  samples: Int,
  reconstruction: Reconstruction,
  divergence: Curve,
  criteria: Criteria,
  is_stretch_given: Bool = false,
  estimate: Estimate,
  horizon: Int,
  seed: Int,
  ranking: Ranking,
}

pub fn Analysis.verdict(self) -> Verdict {
  claim (result == :consistent_with_chaos)
    == (@estimate is :fitted(_) and 20 * @ranking.rank <= @ranking.imitation_errors.size + 1)

  verdict.decide(@estimate, @ranking)
}

pub fn Analysis.exponent_per_sample(self) -> F64? {
  :fitted(stretch) = @estimate else return none
  stretch.exponent_per_sample(@divergence)
}

// What the user chose is what's reported, and the defaults come from the reported delay.
pub spec fn follows_settings(found: Analysis, settings: Settings) -> Bool {
  found.criteria.min_length == (settings.min_stretch else (4 * found.reconstruction.delay.samples))
    and found.is_stretch_given == (settings.fit is not none)
    and found.horizon == (settings.horizon else found.reconstruction.delay.samples)
    and found.seed == settings.seed
}

spec fn is_reported(embedding: Embedding, found: Analysis) -> Bool {
  embedding.delay == found.reconstruction.delay.samples
    and embedding.dimension == found.reconstruction.dimension.coordinates
    and embedding.window == found.reconstruction.window
}

// It uses no clock and no fresh randomness, so that a run can be repeated.
pub fn analyze(signal: Series, settings: Settings) -> Analysis uses nothing {
  claim if succeeds { follows_settings(result, settings) }
  claim if succeeds {
    any reconstruction.choose(judged, asked) returned made {
      identical(made, result.reconstruction) and identical(judged, signal) and asked == settings
    }
  }

  // A stretch can't start while a pair still holds a sample that it was matched on.
  claim if succeeds {
    result.criteria.earliest
      == (result.reconstruction.dimension.coordinates - 1) * result.reconstruction.delay.samples + 1
  }

  claim if succeeds and result.estimate is :fitted(stretch) {
    exponent.is_long_and_straight(stretch, result.divergence, result.criteria)
  }

  // A given stretch lies on the reported curve, and no other is ever used in its place.
  claim if succeeds and settings.fit is some(bounds) {
    bounds.to <= (result.divergence.levels.size - 1) * result.divergence.stride
      and if result.estimate is :fitted(stretch) {
        exponent.has_just_the_levels_within(stretch, bounds, result.divergence)
          and identical(
            result.estimate,
            exponent.estimate_given(bounds, result.divergence, result.criteria),
          )
      }
  }

  // Every stretch that gives an exponent was checked for neighbors that return.
  claim if succeeds and result.estimate is :fitted(_) {
    any returns.check(checked, used, curve, _) returned kept {
      identical(kept, result.estimate)
        and identical(checked, signal)
        and is_reported(used, result)
        and identical(curve, result.divergence)
    }
  }

  claim if succeeds { result.ranking.imitation_errors.size == settings.imitations }

  // Only these stages search for neighbors, and each after the first is given what's reported. (A
  // claim can't cover `Index.new` from here, since the imitations call it in parallel. So each
  // stage has its own.)
  claim never uses Index.new except [
    maps.correct_delay,
    dimension.choose,
    divergence.follow,
    ranking.rank,
  ]
  claim if succeeds {
    any ranking.rank(values, asked) returned ranked {
      identical(ranked, result.ranking)
        and identical(values, signal.values[..])
        and is_reported(asked.embedding, result)
        and asked.horizon == result.horizon
        and asked.seed == result.seed
    }
  }

  // Every curve keeps to the window, including the one that isn't reported.
  claim if succeeds {
    every divergence.follow(_, used, _) returned _ { is_reported(used, result) }
  }

  claim if succeeds {
    any divergence.follow(followed, used, used_steps) returned made {
      identical(made, result.divergence)
        and identical(followed, signal)
        and is_reported(used, result)
        and used_steps == (settings.steps else used_steps)
    }
  }

  chosen = reconstruction.choose(signal, settings)
  embedding = chosen.embedding()
  steps: Int = settings.steps else min(100 * embedding.delay, signal.fifth())
  curve = divergence.follow(signal, embedding, steps)
  criteria = Criteria {
    earliest: embedding.span() + 1,
    min_length: settings.min_stretch else (4 * embedding.delay),
  }

  var estimate = match settings.fit {
    some(bounds) => exponent.estimate_given(bounds, curve, criteria)
    none => exponent.estimate(curve, criteria)
  }

  if estimate is :fitted(stretch) { estimate = returns.check(signal, embedding, curve, stretch) }

  horizon: Int = settings.horizon else embedding.delay
  plan = ranking.Plan { embedding, horizon, imitations: settings.imitations, seed: settings.seed }

  Analysis {
    samples: signal.values.size,
    reconstruction: chosen,
    divergence: curve,
    criteria,
    is_stretch_given: settings.fit is not none,
    estimate,
    horizon,
    seed: settings.seed,
    ranking: ranking.rank(signal.values, plan),
  }
}

// Giving the stretch never changes the delay, the dimension, the curve or the rank.
pub fn fit_changes_only_the_exponent(signal: Series, settings: Settings) -> ProofOnly<Bool> {
  claim if succeeds { result }

  given = analyze(signal, settings)
  searched = analyze(signal, Settings { ..settings, fit: none })
  proof_only(
    identical(searched, Analysis { ..given, is_stretch_given: false, estimate: searched.estimate })
  )
}
