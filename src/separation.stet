// The second stage measures how fast neighbors separate: it follows them, fits a stretch of their
// curve, and checks that they don't return.
import ./divergence { Curve }
import ./exponent { Criteria, Estimate }
import ./neighbors { Embedding }
import ./returns
import ./series { Series }
import ./settings { Settings }

pub data Separation {
  curve: Curve,
  criteria: Criteria,
  is_stretch_given: Bool = false,
  estimate: Estimate,
}

pub fn Separation.exponent_per_sample(self) -> F64? {
  :fitted(stretch) = @estimate else return none
  stretch.exponent_per_sample(@curve)
}

pub fn measure(signal: Series, embedding: Embedding, settings: Settings) -> Separation {
  claim if succeeds {
    any divergence.follow(followed, used, time) returned made {
      identical(made, result.curve)
        and identical(followed, signal)
        and used == embedding
        and time == (settings.follow_for else time)
    }
  }

  // Every curve keeps to the window, including the one that isn't reported.
  claim if succeeds {
    every divergence.follow(_, used, _) returned _ { used == embedding }
  }

  // A stretch can't start while a pair still holds a sample that it was matched on.
  claim if succeeds {
    result.criteria.earliest == (embedding.dimension - 1) * embedding.delay + 1
      and result.criteria.min_length == (settings.min_stretch else (4 * embedding.delay))
      and result.is_stretch_given == (settings.fit is not none)
  }

  // An exponent needs a stretch that qualifies, and neighbors that don't return.
  claim if succeeds and result.estimate is :fitted(stretch) {
    exponent.is_long_and_straight(stretch, result.curve, result.criteria)
      and any returns.check(checked, used, reported, _) returned kept {
        identical(kept, result.estimate)
          and identical(checked, signal)
          and used == embedding
          and identical(reported, result.curve)
      }
  }

  // A given stretch lies on the reported curve, and no other is ever used in its place.
  claim if succeeds and settings.fit is some(bounds) {
    bounds.to <= (result.curve.levels.size - 1) * result.curve.stride
      and if result.estimate is :fitted(stretch) {
        exponent.has_just_the_levels_within(stretch, bounds, result.curve)
          and identical(
            result.estimate,
            exponent.estimate_given(bounds, result.curve, result.criteria),
          )
      }
  }

  follow_for: Int = settings.follow_for else min(100 * embedding.delay, signal.fifth())
  curve = divergence.follow(signal, embedding, follow_for)
  criteria = Criteria {
    earliest: embedding.span() + 1,
    min_length: settings.min_stretch else (4 * embedding.delay),
  }

  var estimate = match settings.fit {
    some(bounds) => exponent.estimate_given(bounds, curve, criteria)
    none => exponent.estimate(curve, criteria)
  }

  if estimate is :fitted(stretch) { estimate = returns.check(signal, embedding, curve, stretch) }
  Separation { curve, criteria, is_stretch_given: settings.fit is not none, estimate }
}
