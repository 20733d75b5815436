// The first stage chooses how the series is turned into points: the delay, the window and the
// dimension.
import ./delay
import ./dimension
import ./maps
import ./neighbors { Embedding }
import ./series { Series }
import ./settings { Settings }
import ./windows { WindowRule }

pub data Reconstruction { delay: delay.Choice, window: Int, dimension: dimension.Choice }

pub fn Reconstruction.embedding(self) -> Embedding {
  Embedding { delay: @delay.samples, dimension: @dimension.coordinates, window: @window }
}

pub fn choose(signal: Series, settings: Settings) -> Reconstruction {
  spec decorrelation_time = delay.decorrelation_time(signal.values)

  // What the user chose is what's reported.
  claim if succeeds {
    result.delay.samples == (settings.delay else result.delay.samples)
      and result.dimension.coordinates == (settings.dimension else result.dimension.coordinates)
      and result.window == (settings.window else result.window)
  }

  claim if succeeds and settings.delay is none {
    any maps.correct_delay(judged, usual, rule) returned chosen {
      identical(chosen, result.delay)
        and identical(judged, signal)
        and identical(usual, delay.choose(signal.values, decorrelation_time))
        and rule.decorrelation == decorrelation_time
        and rule.given == settings.window
    }
  }

  claim if succeeds and settings.window is none {
    result.window == 4 * max(decorrelation_time, result.delay.samples)
  }

  claim if succeeds and settings.dimension is none {
    any dimension.choose(_, used_delay, used_window, highest) returned chosen {
      identical(chosen, result.dimension)
        and used_delay == result.delay.samples
        and used_window == result.window
        and highest == settings.max_dimension
    }
  }

  decorrelation = delay.decorrelation_time(signal.values)
  window_rule = WindowRule { given: settings.window, decorrelation }
  delay_choice = match settings.delay {
    some(samples) => delay.Choice { samples, basis: :given }
    none => maps.correct_delay(signal, delay.choose(signal.values, decorrelation), window_rule)
  }

  window = window_rule.for_delay(delay_choice.samples)
  dimension_choice = match settings.dimension {
    some(coordinates) => dimension.Choice { coordinates, basis: :given }
    none => dimension.choose(signal, delay_choice.samples, window, settings.max_dimension)
  }

  Reconstruction { delay: delay_choice, window, dimension: dimension_choice }
}
