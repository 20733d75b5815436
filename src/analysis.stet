// Runs the stages in order, and fills in whatever the user didn't choose.
import ./delay
import ./dimension
import ./series { Series }

// The upper limit only keeps products of these numbers from overflowing.
pub type Count = Int where 1 <= it <= 1_000_000_000
pub type CountOrZero = Int where 0 <= it <= 1_000_000_000

// Lengths of time are in samples. A setting that's none is chosen from the signal.
pub data Settings {
  delay: Count? = none,
  dimension: Count? = none,
  max_dimension: Count = 10,
  window: CountOrZero? = none,
}

pub data Analysis { samples: Int, delay: delay.Choice, window: Int, dimension: dimension.Choice }

pub fn analyze(signal: Series, settings: Settings) -> Analysis {
  decorrelation = delay.decorrelation_time(signal.values)
  delay_choice = match settings.delay {
    some(samples) => delay.Choice { samples, basis: :given }
    none => delay.choose(signal.values, decorrelation)
  }

  window: Int = settings.window else (4 * max(decorrelation, delay_choice.samples))
  dimension_choice = match settings.dimension {
    some(coordinates) => dimension.Choice { coordinates, basis: :given }
    none => dimension.choose(signal, delay_choice.samples, window, settings.max_dimension)
  }

  Analysis { samples: signal.values.size, delay: delay_choice, window, dimension: dimension_choice }
}
