// Runs the stages in order: the reconstruction, the separation of neighbors and the rank.
import ./dimension
import ./divergence
import ./maps
import ./neighbors { Embedding, Index }
import ./ranking { Ranking }
import ./reconstruction { Reconstruction }
import ./separation { Separation }
import ./series { Series }
import ./settings { Settings }
import ./verdict { Verdict }

pub data Analysis {
  samples: Int,
  reconstruction: Reconstruction,
  separation: Separation,
  horizon: Int,
  seed: Int,
  ranking: Ranking,
}

pub fn Analysis.verdict(self) -> Verdict {
  claim (result == :consistent_with_chaos)
    == (@separation.estimate is :fitted(_)
      and 20 * @ranking.rank <= @ranking.imitation_errors.size + 1)

  verdict.decide(@separation.estimate, @ranking)
}

// It uses no clock and no fresh randomness, so that a run can be repeated. These claims say what
// each stage is given, and that its answer is reported. The stage's own say what it does.
pub fn analyze(signal: Series, settings: Settings) -> Analysis uses nothing {
  claim if succeeds {
    any reconstruction.choose(judged, asked) returned made {
      identical(made, result.reconstruction) and identical(judged, signal) and asked == settings
    }
  }

  claim if succeeds {
    any separation.measure(followed, used, asked) returned made {
      identical(made, result.separation)
        and identical(followed, signal)
        and is_reported(used, result)
        and asked == settings
    }
  }

  claim if succeeds {
    any ranking.rank(values, asked) returned made {
      identical(made, result.ranking)
        and identical(values, signal.values[..])
        and is_reported(asked.embedding, result)
        and asked.horizon == result.horizon
        and asked.seed == result.seed
    }
  }

  claim if succeeds {
    result.horizon == (settings.horizon else result.reconstruction.delay.samples)
      and result.seed == settings.seed
      and result.ranking.imitation_errors.size == settings.imitations
  }

  // Only these search for neighbors. (A claim can't cover `Index.new` from here, since the
  // imitations call it in parallel. So each of them has its own, about the window.)
  claim never uses Index.new except [
    maps.correct_delay,
    dimension.choose,
    divergence.follow,
    ranking.rank,
  ]

  // Every curve keeps to the window, including the one that isn't reported.
  claim if succeeds {
    every divergence.follow(_, used, _) returned _ { is_reported(used, result) }
  }

  chosen = reconstruction.choose(signal, settings)
  embedding = chosen.embedding()
  measured = separation.measure(signal, embedding, settings)
  horizon: Int = settings.horizon else embedding.delay
  plan = ranking.Plan { embedding, horizon, imitations: settings.imitations, seed: settings.seed }

  Analysis {
    samples: signal.values.size,
    reconstruction: chosen,
    separation: measured,
    horizon,
    seed: settings.seed,
    ranking: ranking.rank(signal.values, plan),
  }
}

spec fn is_reported(embedding: Embedding, found: Analysis) -> Bool {
  embedding.delay == found.reconstruction.delay.samples
    and embedding.dimension == found.reconstruction.dimension.coordinates
    and embedding.window == found.reconstruction.window
}

// Giving the stretch never changes the delay, the dimension, the curve or the rank.
pub fn fit_changes_only_the_exponent(signal: Series, settings: Settings) -> ProofOnly<Bool> {
  claim if succeeds { result }

  given = analyze(signal, settings)
  searched = analyze(signal, Settings { ..settings, fit: none })
  spec undone = Separation {
    ..given.separation,
    is_stretch_given: false,
    estimate: searched.separation.estimate,
  }

  proof_only(identical(searched, Analysis { ..given, separation: undone }))
}
