// Looks for faults in a recording that would mislead the analysis. Any of them could be real, so
// they're only reported. Samples are numbered from 1.
import big { Integer }

pub data Warnings { wild_samples: WildSamples? = none }
pub data WildSamples { count: Int, first: Int }

// A sample is wild if it's outside the range of most samples by more than this many widths.
const wild_widths = 5

// Takes the samples as they were read, since standardizing them rounds. They have to be finite.
pub fn find(samples: [F64]) -> Warnings {
  require not samples.is_empty()

  Warnings { wild_samples: wild_samples(samples) }
}

fn wild_samples(samples: [F64]) -> WildSamples? {
  ordered = samples.sorted_by(sample => sample)
  set_aside = samples.size / 20
  (low, high) = (exact(ordered[set_aside]), exact(ordered[samples.size - 1 - set_aside]))
  margin = high.sub(low).mul_int(wild_widths)
  (lowest, highest) = (low.sub(margin), high.add(margin))
  verdicts = samples.map(sample => {
    value = exact(sample)
    value.compare(lowest) < 0 or value.compare(highest) > 0
  })

  first = try verdicts.find(true)
  WildSamples { count: verdicts.count(is_wild => is_wild), first: first + 1 }
}

// Returns the sample's decimal value, in units of 1e-400. Floats could overflow here, and would
// find that 1.3 is more than five widths above the range from 0.1 to 0.3.
fn exact(sample: F64) -> Integer {
  (digits, power) = sample.decimal_digits() else panic("samples are finite")
  Integer.from_int(10).pow(power + 400).mul_int(digits)
}
