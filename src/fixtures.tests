// Results that are made by hand.
import ./analysis { Analysis }
import ./delay
import ./dimension { Trial }
import ./divergence { Curve }
import ./exponent { Criteria, Estimate, Stretch }
import ./imitations { Segment }
import ./ranking { Ranking }
import ./reconstruction { Reconstruction }
import ./separation { Separation }

// This is for testing what's printed. Its curve is thinned and its numbers differ, so that one
// can't stand in for another.
pub fn thinned_analysis(
  estimate: Estimate = :fitted(Stretch { first: 1, last: 5, start_level: -5.0, slope: 0.5 }),
) -> Analysis {
  Analysis {
    samples: 900,
    reconstruction: Reconstruction {
      delay: delay.Choice {
        samples: 7,
        basis: :first_minimum,
        curve: [delay.Information { delay: 1, nats: 1.75 }],
      },
      window: 33,
      dimension: dimension.Choice {
        coordinates: 2,
        basis: :few_false_neighbors,
        curve: [
          Trial { dimension: 1, false_share: 0.625 },
          Trial { dimension: 2, false_share: 0.004 },
        ],
      },
    },
    separation: Separation {
      curve: Curve {
        stride: 10,
        levels: [-6.5, -5.0, -4.5, -4.0, -3.5, -3.0],
        unrelated_level: 0.3,
      },
      criteria: Criteria { earliest: 8, min_length: 28 },
      estimate,
    },
    horizon: 6,
    seed: 42,
    ranking: ranking_among([0.9, 0.125, 0.8, 0.7]),
  }
}

// The signal's own error is 0.25.
pub fn ranking_among(take errors: List<F64>) -> Ranking {
  Ranking(Segment { start: 12, length: 840 }, 0.25, errors)
}

// Unrelated points have a level of 0.
pub fn curve_of(levels: [F64], stride: Int = 1) -> Curve {
  Curve { stride, levels: copy levels, unrelated_level: 0.0 }
}

// This climbs by a half at each point, from -6 to the level of unrelated points.
pub fn ramp(stride: Int = 1) -> Curve {
  curve_of(List.filled_by(20, i => min(-6.0 + 0.5 * F64(i), 0.0)), stride)
}

// These let a stretch start at once, and last just five points.
pub const lenient = Criteria { earliest: 0, min_length: 4 }
