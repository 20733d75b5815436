// Checks whether neighbors return, which means that they separate and then come back together. A
// wave's neighbors do when its pattern repeats, and those of chaos don't.
import ./divergence { Curve }
import ./exponent { Estimate, Stretch }
import ./neighbors { Embedding, TooShort }
import ./series { Series }

const max_fall = 1.5

// Keeps a stretch of the reported curve, unless neighbors return within a fifth of the series.
pub fn check(signal: Series, embedding: Embedding, reported: Curve, stretch: Stretch) -> Estimate {
  proved require can_follow(signal, embedding, (reported.levels.size - 1) * reported.stride)

  claim every divergence.follow(_, used, _) returned _ { used == embedding }

  // There's no exponent if any two levels within a fifth of the series show a return, whichever
  // curves they're on. If that's too far to follow neighbors, the reported curve decides.
  claim if result is :fitted(kept) {
    start = stretch.first * reported.stride
    end = (signal.values.size + 4) / 5
    identical(kept, stretch)
      and if can_follow(signal, embedding, end) {
        any divergence.follow(followed, used, time) returned far {
          identical(followed, signal)
            and used == embedding
            and time == end
            and (far.levels.size - 1) * far.stride <= end
            and not shows_return([far, reported], start, end)
        }
      } else {
        (reported.levels.size - 1) * reported.stride <= end
          and not shows_return([reported], start, end)
      }
  }

  curves = curves_to_check(signal, embedding, reported)
  if neighbors_return(curves, stretch.start_time(reported), signal.fifth()) {
    :withheld(:neighbors_return(curves[0].duration()))
  } else {
    :fitted(stretch)
  }
}

// The first curve says how long neighbors were followed for the check.
fn curves_to_check(signal: Series, embedding: Embedding, reported: Curve) -> List<Curve> {
  far = divergence.follow(signal, embedding, signal.fifth()) catch TooShort(_) {
    // The window leaves no room to follow neighbors that far, so the reported curve has to do.
    return [reported]
  }

  [far, reported]
}

// A thinned curve can step over every fall, so the levels of all the curves are compared with each
// other. Only those from `start` to `end` count, which are in samples.
fn neighbors_return(curves: [Curve], start: Int, end: Int) -> Bool {
  claim result == shows_return(curves, start, end)

  curves.any(higher => curves.any(lower => return_between(higher, lower, start, end)))
}

fn return_between(higher: Curve, lower: Curve, start: Int, end: Int) -> Bool {
  claim result == shows_return_between(higher, lower, start, end)

  for later, level in lower.levels {
    for earlier, earlier_level in higher.levels {
      is_in_order = start <= higher.time_at(earlier) < lower.time_at(later) <= end
      if is_in_order and earlier_level - level > max_fall { return true }
    }
  }

  false
}

// Of the points that can be followed that far, each has another outside its window.
spec fn can_follow(signal: Series, embedding: Embedding, time: Int) -> Bool {
  span = (embedding.dimension - 1) * embedding.delay
  signal.values.size - span - time > 2 * embedding.window + 1
}

// This is README.md's rule, with its own number, so that it doesn't change with the code's.
spec fn shows_return(curves: [Curve], start: Int, end: Int) -> Bool {
  any higher in curves {
    any lower in curves { shows_return_between(higher, lower, start, end) }
  }
}

spec fn shows_return_between(higher: Curve, lower: Curve, start: Int, end: Int) -> Bool {
  any later in 0..lower.levels.size {
    any earlier in 0..higher.levels.size {
      start <= earlier * higher.stride < later * lower.stride <= end
        and higher.levels[earlier] - lower.levels[later] > 1.5
    }
  }
}
