// A slow, obvious neighbor search, for models of the stages. It shares no code with the real one.
import ./neighbors { Embedding }
import ./series { Series }
import ./signals

type Few = Int where 1 <= it <= 3
type Window = Int where 0 <= it <= 12

// These all fit in 60 samples.
pub data Setup { delay: Few, dimension: Few, window: Window, ahead: Few, seed: u8 }

// If it's rounded, some samples have their own rounding steps. Removing a trend then keeps any two
// neighbors from being equally near, when either could be taken.
pub fn Setup.signal(self, is_rounded: Bool) -> Series {
  exact = signals.noise(60, 0.9, @seed)
  if not is_rounded { return signals.series_of(exact) }
  Series(exact.map(sample => (20.0 * sample).round()), 3) catch _ { panic("noise isn't a trend") }
}

// Two points count as at least as far apart as the largest step among the samples that they hold.
pub fn Setup.counted_distance(self, signal: Series, first: Int, second: Int) -> F64 {
  var counted = @distance(signal.values, first, second)
  for time in [first, second] {
    for axis in 0..@dimension {
      counted = max(counted, signal.rounding_steps[time + axis * @delay])
    }
  }

  counted
}

pub fn Setup.embedding(self) -> Embedding {
  Embedding { delay: @delay, dimension: @dimension, window: @window }
}

pub fn Setup.distance(self, values: [F64], first: Int, second: Int) -> F64 {
  var sum = 0.0
  for axis in 0..@dimension {
    sum += (values[first + axis * @delay] - values[second + axis * @delay]).powi(2)
  }

  sum.sqrt()
}

// Lists the times below `points` that are outside the origin's window, with the nearest point
// first.
pub fn Setup.neighbors_of(self, values: [F64], points: Int, origin: Int) -> List<Int> {
  List
    .filled_by(points, time => time)
    .filter(time => time < origin - @window or time > origin + @window)
    .sorted_by(time => @distance(values, origin, time))
}
