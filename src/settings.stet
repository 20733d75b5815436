// What the user can choose about an analysis. Each stage fills in its own defaults.
import ./exponent { Bounds }

// The upper limit only keeps products of these numbers from overflowing.
pub type Count = Int where 1 <= it <= 1_000_000_000
pub type CountOrZero = Int where 0 <= it <= 1_000_000_000

// Lengths of time are in samples. A setting that's none is chosen from the signal.
pub data Settings {
  delay: Count? = none,
  dimension: Count? = none,
  max_dimension: Count = 10,
  window: CountOrZero? = none,
  follow_for: Count? = none,  // This is `--steps`: how long neighbors are followed.
  min_stretch: Count? = none,
  fit: Bounds? = none,
  horizon: Count? = none,
  imitations: Count = 99,
  seed: Int = 1,
}
