// Looks for faults in a recording that would mislead the analysis. Any of them could be real, so
// they're only reported. Samples are numbered from 1.
import big { Integer }

part proofs/warnings

pub data Warnings { wild_samples: WildSamples? = none, flat_parts: FlatParts? = none }
pub data WildSamples { count: Int, first: Int }

// There are `count` flat parts, which hold `samples` in all. `longest` is the earliest, in a tie.
pub data FlatParts { count: Int, samples: Int, longest: Run }

// The samples from `first` to `last`, including both, are equal.
pub data Run { first: Int, last: Int }

fn Run.length(self) -> Int { @last - @first + 1 }

// A sample is wild if it's outside the range of most samples by more than this many widths.
const wild_widths = 5

const min_flat_samples = 20

// Takes the samples as they were read, since standardizing them rounds. They have to be finite.
pub fn find(samples: [F64]) -> Warnings {
  require not samples.is_empty()

  // There's a warning just if a twentieth of the samples are stuck, however they're spread out.
  claim (result.flat_parts is not none) == (20 * count_stuck(samples, samples.size) >= samples.size)
  claim if result.flat_parts is some(flat) {
    is_first_longest_run(samples, flat.longest.first - 1, flat.longest.last, samples.size)
      and flat.longest.last - flat.longest.first + 1 >= 20
      and flat.count == count_flat_starts(samples, samples.size)
      and flat.samples == count_stuck(samples, samples.size)
  }

  Warnings { wild_samples: wild_samples(samples), flat_parts: flat_parts(samples) }
}

// Renumbers the warnings for a recording that has `offset` more samples before the judged ones.
pub fn Warnings.moved_by(self, offset: Int) -> Warnings {
  claim if @wild_samples is some(wild) {
    result.wild_samples is some(moved)
      and moved.count == wild.count
      and moved.first - wild.first == offset
  } else {
    result.wild_samples is none
  }

  claim if @flat_parts is some(flat) {
    result.flat_parts is some(moved)
      and moved.longest.first - flat.longest.first == offset
      and moved.longest.last - flat.longest.last == offset
      and moved.count == flat.count
      and moved.samples == flat.samples
  } else {
    result.flat_parts is none
  }

  Warnings {
    wild_samples: @wild_samples.map(wild => WildSamples { ..wild, first: wild.first + offset }),
    flat_parts: @flat_parts.map(flat => FlatParts {
      ..flat,
      longest: Run { first: flat.longest.first + offset, last: flat.longest.last + offset },
    }),
  }
}

fn wild_samples(samples: [F64]) -> WildSamples? {
  ordered = samples.sorted_by(sample => sample)
  set_aside = samples.size / 20
  (low, high) = (exact(ordered[set_aside]), exact(ordered[samples.size - 1 - set_aside]))
  margin = high.sub(low).mul_int(wild_widths)
  (lowest, highest) = (low.sub(margin), high.add(margin))
  verdicts = samples.map(sample => {
    value = exact(sample)
    value.compare(lowest) < 0 or value.compare(highest) > 0
  })

  first = try verdicts.find(true)
  WildSamples { count: verdicts.count(is_wild => is_wild), first: first + 1 }
}

// Returns the sample's decimal value, in units of 1e-400. Floats could overflow here, and would
// find that 1.3 is more than five widths above the range from 0.1 to 0.3.
fn exact(sample: F64) -> Integer {
  (digits, power) = sample.decimal_digits() else panic("samples are finite")
  Integer.from_int(10).pow(power + 400).mul_int(digits)
}

fn flat_parts(samples: [F64]) -> FlatParts? {
  require not samples.is_empty()

  var count = 0, held = 0, longest = Run { first: 1, last: 1 }, start = 0
  while start < samples.size {
    invariant start == samples.size or starts_run(samples, start)

    // The totals are right for the runs so far, and the lemma adds one whole run.
    invariant count == count_flat_starts(samples, start) and held == count_stuck(samples, start)

    // So is the longest, and a later run that only ties with it doesn't replace it.
    invariant is_first_longest_run(samples, longest.first - 1, longest.last, start)
    invariant longest.first <= start + 1

    run = run_from(samples, start)
    proof counts_along_run(samples, start, run.last, run.last)
    if run.length() >= min_flat_samples { (count, held) = (count + 1, held + run.length()) }
    if run.length() > longest.length() { longest = run }
    start = run.last
  }

  if held < samples.size.ceil_div(20) { return none }
  FlatParts { count, samples: held, longest }
}

// Returns the whole run that begins at this index.
fn run_from(samples: [F64], start: Int) -> Run {
  var end = start + 1
  while end < samples.size and samples[end] == samples[end - 1] { end += 1 }
  Run { first: start + 1, last: end }
}

spec fn is_run(samples: [F64], start: Int, end: Int) -> Bool {
  0 <= start < end <= samples.size and every i in start + 1..end { samples[i] == samples[i - 1] }
}

// No run among the first `reached` samples is longer than this one, or as long and earlier.
spec fn is_first_longest_run(samples: [F64], start: Int, end: Int, reached: Int) -> Bool {
  is_run(samples, start, end) and every from: Int, to: Int {
    if is_run(samples, from, to) and to <= reached {
      to - from < end - start or (to - from == end - start and start <= from)
    }
  }
}

// The sample is one of 20 in a row that are equal.
spec fn is_stuck(samples: [F64], at: Int) -> Bool {
  any start in at - 19..=at { is_run(samples, start, start + 20) }
}

spec fn count_stuck(samples: [F64], end: Int) -> Int {
  range_list(0, end).count(at => is_stuck(samples, at))
}

spec fn starts_run(samples: [F64], at: Int) -> Bool {
  0 <= at < samples.size and (at == 0 or samples[at] != samples[at - 1])
}

spec fn count_flat_starts(samples: [F64], end: Int) -> Int {
  range_list(0, end).count(at => starts_run(samples, at) and is_run(samples, at, at + 20))
}
