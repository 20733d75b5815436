// Repeats the prediction test on imitations, and ranks the real signal among them.
import parallel
import ./imitations { Scrambler, Segment }
import ./neighbors { Embedding, TooShort }
import ./prediction

pub data Plan { embedding: Embedding, horizon: Int, imitations: Int, seed: Int }

// Rank 1 is the most predictable.
pub type Ranking {
  pub readonly segment: Segment,  // These are the samples that were tested and imitated.
  pub readonly error: F64,
  pub readonly imitation_errors: List<F64>,
  pub readonly rank: Int,
}
  claim @rank == 1 + @imitation_errors.count(other => not (@error < other))

  // A signal never comes first unless it really beat every imitation.
  claim if @rank == 1 {
    every other in @imitation_errors { @error < other }
  }
  claim 1 <= @rank <= @imitation_errors.size + 1

pub fn Ranking.new(segment: Segment, error: F64, take imitation_errors: List<F64>) -> Ranking {
  beaten = imitation_errors.count(other => error < other)
  Ranking { segment, error, rank: imitation_errors.size + 1 - beaten, imitation_errors }
}

// The signal is ranked too.
pub fn Ranking.places(self) -> Int { @imitation_errors.size + 1 }

// The chance that linear noise would rank this well.
pub fn Ranking.p_value(self) -> F64 { F64(@rank) / F64(@places()) }

pub fn rank(values: [F64], plan: Plan) -> Ranking {
  require plan.imitations >= 1

  claim if succeeds { result.imitation_errors.size == plan.imitations }
  claim never uses neighbors.Index.new except [prediction.error]

  // The signal and each imitation take the same test, and imitation 0, 1, 2… each take it once.
  claim if succeeds {
    compared = values[result.segment.start..result.segment.start + result.segment.length]
    identical(result.error, prediction.error(compared, plan.embedding, plan.horizon))
  }

  claim if succeeds {
    compared = values[result.segment.start..result.segment.start + result.segment.length]
    every number in 0..plan.imitations {
      imitation = Scrambler(compared).imitation(plan.seed, number)
      identical(
        result.imitation_errors[number],
        prediction.error(imitation, plan.embedding, plan.horizon),
      )
    }
  }

  segment = imitations.looping_segment(values)
  tested = values[segment.start..segment.start + segment.length]
  error = prediction.error(tested, plan.embedding, plan.horizon) catch TooShort(shortage) {
    fail TooShort { samples: values.size, needed: shortage.needed + values.size - tested.size }
  }

  scrambler = Scrambler(tested)
  errors = parallel.filled_by(plan.imitations, number => {
    imitation = scrambler.imitation(plan.seed, number)
    prediction.error(imitation, plan.embedding, plan.horizon) catch TooShort(_) {
      panic("an imitation is as long as the samples that it imitates")
    }
  })

  Ranking(segment, error, errors)
}
