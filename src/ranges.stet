// Chooses which of a recording's samples are analyzed. Samples are numbered from 1.

pub type Position = Int where it >= 1

// The samples from `first` to `last`, including both, of a recording that has `of` in all.
pub data Range { first: Int, last: Int, of: Int } where 1 <= first <= last <= of

pub data PastTheEnd { position: Int, samples: Int }

pub fn PastTheEnd.message(self) -> Text {
  "there's no sample {@position}, as the number of samples in the input is {@samples}"
}

// Returns none if neither end was chosen.
pub fn choose(from: Position?, to: Position?, samples: Size) -> Range? {
  require (from else 1) <= (to else from else 1)

  claim fails == ((from else 0) > samples or (to else 0) > samples)
  claim if succeeds { is_chosen(result, from, to, samples) }

  furthest = try (to else from)
  if furthest > samples { fail PastTheEnd { position: furthest, samples } }
  Range { first: from else 1, last: to else samples, of: samples }
}

pub spec fn is_chosen(range: Range?, from: Position?, to: Position?, samples: Int) -> Bool {
  if range is some(chosen) {
    (from is not none or to is not none)
      and chosen.first == (from else 1)
      and chosen.last == (to else samples)
      and chosen.of == samples
  } else {
    from is none and to is none
  }
}

// How many of the recording's samples come before the chosen ones.
pub fn offset(range: Range?) -> Int { (range?.first else 1) - 1 }

pub fn samples_in(recording: [F64], range: Range?) -> [F64] {
  recording[offset(range)..(range?.last else recording.size)]
}
