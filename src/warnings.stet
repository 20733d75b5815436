// Looks for faults in a recording that would mislead the analysis. Any of them could be real, so
// they're only reported. Samples are numbered from 1.
import big { Integer }

pub data Warnings { wild_samples: WildSamples? = none, flat_part: FlatPart? = none }
pub data WildSamples { count: Int, first: Int }

// `first` and `last` are those of the longest of `count` flat parts, which hold `samples` in all.
pub data FlatPart { first: Int, last: Int, count: Int, samples: Int }

// A sample is wild if it's outside the range of most samples by more than this many widths.
const wild_widths = 5

const min_flat_samples = 20

// Takes the samples as they were read, since standardizing them rounds. They have to be finite.
pub fn find(samples: [F64]) -> Warnings {
  require not samples.is_empty()

  // There's a warning just if a twentieth of the samples are stuck, however they're spread out.
  claim (result.flat_part is not none) == (20 * count_stuck(samples, samples.size) >= samples.size)
  claim if result.flat_part is some(flat) {
    is_first_longest_run(samples, flat.first - 1, flat.last)
      and flat.last - flat.first + 1 >= 20
      and flat.count == count_flat_starts(samples, samples.size)
      and flat.samples == count_stuck(samples, samples.size)
  }

  Warnings { wild_samples: wild_samples(samples), flat_part: flat_part(samples) }
}

// Renumbers the warnings for a recording that has `offset` more samples before the judged ones.
pub fn Warnings.moved_by(self, offset: Int) -> Warnings {
  claim if @wild_samples is some(wild) {
    result.wild_samples is some(moved)
      and moved.count == wild.count
      and moved.first - wild.first == offset
  } else {
    result.wild_samples is none
  }

  claim if @flat_part is some(flat) {
    result.flat_part is some(moved)
      and moved.first - flat.first == offset
      and moved.last - flat.last == offset
      and moved.count == flat.count
      and moved.samples == flat.samples
  } else {
    result.flat_part is none
  }

  Warnings {
    wild_samples: @wild_samples.map(wild => WildSamples { ..wild, first: wild.first + offset }),
    flat_part: @flat_part.map(flat => FlatPart {
      ..flat,
      first: flat.first + offset,
      last: flat.last + offset,
    }),
  }
}

fn wild_samples(samples: [F64]) -> WildSamples? {
  ordered = samples.sorted_by(sample => sample)
  set_aside = samples.size / 20
  (low, high) = (exact(ordered[set_aside]), exact(ordered[samples.size - 1 - set_aside]))
  margin = high.sub(low).mul_int(wild_widths)
  (lowest, highest) = (low.sub(margin), high.add(margin))
  verdicts = samples.map(sample => {
    value = exact(sample)
    value.compare(lowest) < 0 or value.compare(highest) > 0
  })

  first = try verdicts.find(true)
  WildSamples { count: verdicts.count(is_wild => is_wild), first: first + 1 }
}

// Returns the sample's decimal value, in units of 1e-400. Floats could overflow here, and would
// find that 1.3 is more than five widths above the range from 0.1 to 0.3.
fn exact(sample: F64) -> Integer {
  (digits, power) = sample.decimal_digits() else panic("samples are finite")
  Integer.from_int(10).pow(power + 400).mul_int(digits)
}

fn flat_part(samples: [F64]) -> FlatPart? {
  (count, held) = flat_totals(samples)
  if held < samples.size.ceil_div(20) { return none }

  (start, end) = longest_run(samples)
  FlatPart { first: start + 1, last: end, count, samples: held }
}

// Returns how many flat parts there are, and how many samples they hold.
fn flat_totals(samples: [F64]) -> (Int, Int) {
  claim result.0 == count_flat_starts(samples, samples.size)
  claim result.1 == count_stuck(samples, samples.size)

  var count = 0, held = 0, start = 0
  while start < samples.size {
    invariant start == samples.size or starts_run(samples, start)

    // The totals are right for the runs so far, and the lemma below adds one whole run.
    invariant count == count_flat_starts(samples, start) and held == count_stuck(samples, start)

    var end = start + 1
    while end < samples.size and samples[end] == samples[end - 1] { end += 1 }

    proof counts_along_run(samples, start, end, end)
    if end - start >= min_flat_samples { (count, held) = (count + 1, held + end - start) }
    start = end
  }

  (count, held)
}

// Returns the range of its indexes.
fn longest_run(samples: [F64]) -> (Int, Int) {
  require not samples.is_empty()

  claim is_first_longest_run(samples, result.0, result.1)

  var best_start = 0, best_end = 1, start = 0
  for at in 1..samples.size {
    invariant is_run(samples, start, at) and (start == 0 or samples[start] != samples[start - 1])

    if samples[at] != samples[at - 1] { start = at }
    if at + 1 - start > best_end - best_start { (best_start, best_end) = (start, at + 1) }
  }

  (best_start, best_end)
}

spec fn is_run(samples: [F64], start: Int, end: Int) -> Bool {
  0 <= start < end <= samples.size and every i in start + 1..end { samples[i] == samples[i - 1] }
}

spec fn is_first_longest_run(samples: [F64], start: Int, end: Int) -> Bool {
  is_run(samples, start, end) and every from: Int, to: Int {
    if is_run(samples, from, to) {
      to - from < end - start or (to - from == end - start and start <= from)
    }
  }
}

// The sample is one of 20 in a row that are equal.
spec fn is_stuck(samples: [F64], at: Int) -> Bool {
  any start in at - 19..=at { is_run(samples, start, start + 20) }
}

spec fn count_stuck(samples: [F64], end: Int) -> Int {
  range_list(0, end).count(at => is_stuck(samples, at))
}

spec fn starts_run(samples: [F64], at: Int) -> Bool {
  0 <= at < samples.size and (at == 0 or samples[at] != samples[at - 1])
}

spec fn count_flat_starts(samples: [F64], end: Int) -> Int {
  range_list(0, end).count(at => starts_run(samples, at) and is_run(samples, at, at + 20))
}

// A whole run's samples are either all stuck or none are, and only its first starts a flat part.
proof fn counts_along_run(samples: [F64], start: Int, end: Int, reached: Int) {
  require is_run(samples, start, end), start <= reached <= end
  require starts_run(samples, start), end == samples.size or starts_run(samples, end)
  claim count_stuck(samples, reached)
    == count_stuck(samples, start) + (if end - start >= 20 { reached - start } else { 0 })
  claim count_flat_starts(samples, reached)
    == count_flat_starts(samples, start) + Int(end - start >= 20 and reached > start)

  if reached > start {
    counts_along_run(samples, start, end, reached - 1)
    prove if end - start >= 20 {
      is_run(samples, min(reached - 1, end - 20), min(reached - 1, end - 20) + 20)
    }
  }
}
