// Makes scrambled imitations of a series, which keep its spectrum and lose any other structure.
// These are Schreiber and Schmitz's iterated surrogates.
import math
import random
import ./fourier { Complex }

pub data Segment { start: Int, length: Int }

const overlap = 4
const max_rounds = 100
const min_improvement = 0.01

// A spectrum treats a series as a loop. A jump where its ends meet would be spread through every
// imitation as noise, and make any smooth signal look special. So this gives up some 10% of the
// samples, to find a segment that's followed by what it starts with, and is quick to transform.
pub fn looping_segment(values: [F64]) -> Segment {
  if values.size <= overlap { return Segment { start: 0, length: values.size } }

  var longest = values.size - overlap
  while not fourier.is_quick_length(longest) { longest -= 1 }

  var best = Segment { start: 0, length: longest }, least = F64.infinity()
  for length in reverse longest - longest / 10..longest + 1 {
    if not fourier.is_quick_length(length) { continue }
    for start in 0..=values.size - overlap - length {
      end = start + length
      mismatch = squared_difference(values[start..start + overlap], values[end..end + overlap])
      if mismatch < least { (best, least) = (Segment { start, length }, mismatch) }
    }
  }

  best
}

// What all the imitations of one series share.
pub type Scrambler { plan: fourier.Plan, amplitudes: List<F64>, levels: List<F64>, sum: F64 }

pub fn Scrambler.new(values: [F64]) -> Scrambler {
  require values.size >= 1

  plan = fourier.Plan(values.size)
  spectrum = plan.spectrum(values)
  amplitudes = spectrum.map(term => term.power().sqrt())
  Scrambler { plan, amplitudes, levels: values.sorted_by(value => value), sum: spectrum[0].re }
}

// Starts from a shuffle, and restores the spectrum and the values in turn until that stops helping.
// Matching the values keeps noise that's merely skewed from standing out. The spectrum goes last,
// so it's the one that's exact.
pub fn Scrambler.imitation(self, seed: Int, number: Int) -> List<F64> {
  var shuffled = copy @levels, rng = random.stream(seed, number)
  rng.shuffle(edit shuffled)

  var current = @with_spectrum(shuffled), previous_misfit = F64.infinity()
  for _ in 0..max_rounds {
    leveled = @with_levels(current)
    misfit = squared_difference(leveled, current)
    if misfit >= previous_misfit * (1.0 - min_improvement) { break }
    previous_misfit = misfit
    current = @with_spectrum(leveled)
  }

  current
}

// Keeps the phases, and puts back the original amplitudes.
fn Scrambler.with_spectrum(self, values: [F64]) -> List<F64> {
  var spectrum = @plan.spectrum(values)
  spectrum[0] = Complex { re: @sum, im: 0.0 }

  // Each term is mirrored, since one that's only rounding error needn't match its twin.
  for frequency in 1..=values.size / 2 {
    twin = values.size - frequency
    found = spectrum[frequency]
    term = phase_of(if twin == frequency { Complex { re: found.re, im: 0.0 } } else { found })
      .scaled(@amplitudes[frequency])
    spectrum[frequency] = term
    spectrum[twin] = Complex { re: term.re, im: -term.im }
  }

  @plan.samples(spectrum)
}

fn phase_of(term: Complex) -> Complex {
  amplitude = term.power().sqrt()
  if amplitude < 1e-100 { Complex { re: 1.0, im: 0.0 } } else { term.scaled(1.0 / amplitude) }
}

// Keeps the order by size, and puts back the original values.
fn Scrambler.with_levels(self, values: [F64]) -> List<F64> {
  var times = List.filled_by(values.size, time => time)
  times.sort_by(time => values[time])
  var leveled = List.filled(values.size, 0.0)
  for rank, time in times { leveled[time] = @levels[rank] }
  leveled
}

fn squared_difference(first: [F64], second: [F64]) -> F64 {
  math.sum_of_pairs(first, second, (a, b) => (a - b) * (a - b))
}
