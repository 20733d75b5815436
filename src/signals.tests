// Signals whose dynamics are known, for the other tests.
import random
import ./series { Series }

pub fn series_of(values: [F64]) -> Series {
  Series(values) catch _ { panic("a test signal varies") }
}

pub fn as_input(values: [F64]) -> Text { values.map(value => "{value}\n").join("") }

pub fn sine(length: Size, period: F64) -> List<F64> {
  List.filled_by(length, time => (6.283185307179586 * F64(time) / period).sin())
}

// Its decorrelation time is 8 samples.
pub fn slow_wave() -> List<F64> { sine(601, 40.0) }

// A regular wave whose frequency swings. `carrier` and `swing` are in radians per sample.
pub fn modulated(length: Size, carrier: F64, depth: F64, swing: F64) -> List<F64> {
  List.filled_by(length, time => (carrier * F64(time) + depth * (swing * F64(time)).sin()).sin())
}

// Each value is `memory` times the one before it, plus a Gaussian kick.
pub fn noise(length: Size, memory: F64, seed: Int) -> List<F64> {
  var rng = random.new(seed), value = 0.0
  after_settling(length, () => {
    value = memory * value + rng.normal()
    value
  })
}

// Its exponent is 0.419 per step, and it needs two dimensions.
pub fn henon(length: Size) -> List<F64> {
  var x = 0.1, y = 0.1
  after_settling(length, () => {
    (x, y) = (1.0 - 1.4 * x * x + y, 0.3 * x)
    x
  })
}

// Its exponent is ln 2 per step, and it needs one dimension.
pub fn logistic(length: Size) -> List<F64> {
  var x = 0.1234
  after_settling(length, () => {
    x = 4.0 * x * (1.0 - x)
    x
  })
}

// Holmes's cubic map, which has two lobes. The lower the gain, the longer it stays in each.
pub fn holmes(length: Size, gain: F64, damping: F64) -> List<F64> {
  var x = 0.1, y = 0.1
  after_settling(length, () => {
    (x, y) = (y, gain * y - y * y * y - damping * x)
    y
  })
}

// The Lorenz system's x, every 0.02 time units. It needs three dimensions.
pub fn lorenz(length: Size) -> List<F64> {
  var x = 1.0, y = 1.0, z = 20.0
  after_settling(length, () => {
    for _ in 0..20 {
      (dx, dy, dz) = (10.0 * (y - x), x * (28.0 - z) - y, x * y - 8.0 / 3.0 * z)
      (x, y, z) = (x + 0.001 * dx, y + 0.001 * dy, z + 0.001 * dz)
    }

    x
  })
}

// The Rössler system's x, every 0.3 time units. It's chaotic, though it looks like a modulated
// wave.
pub fn rossler(length: Size) -> List<F64> {
  var x = 1.0, y = 1.0, z = 0.0
  after_settling(length, () => {
    for _ in 0..300 {
      (dx, dy, dz) = (-y - z, x + 0.2 * y, 0.2 + z * (x - 5.7))
      (x, y, z) = (x + 0.001 * dx, y + 0.001 * dy, z + 0.001 * dz)
    }

    x
  })
}

// A ramp with this slope, plus a pattern that no line fits, whose standard deviation is `size`.
pub fn ramp_with_pattern(slope: F64, size: F64) -> List<F64> {
  List.filled_by(400, i => slope * F64(i) + size * [1.0, -1.0, -1.0, 1.0][i % 4])
}

// Holds the samples from `first` to `last`, counting from 1, at the first one's value.
pub fn stuck(take values: List<F64>, first: Int, last: Int) -> List<F64> {
  held = values[first - 1]
  values[first..last].fill(held)
  values
}

// Adds a steady drift of `slope` per sample.
pub fn drifting(values: [F64], slope: F64) -> List<F64> {
  List.filled_by(values.size, time => values[time] + slope * F64(time))
}

fn after_settling(length: Size, next: fn() -> F64) -> List<F64> {
  for _ in 0..500 { _ = next() }
  List.filled_by(length, _ => next())
}
