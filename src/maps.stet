// A map that stays in one lobe for a while looks as slow as a flow, but a long delay scrambles it.
import ./delay
import ./dimension
import ./neighbors { Embedding, Index, TooShort }
import ./series { Series }
import ./windows { WindowRule }

// Any smooth signal nearly follows from its last two samples, so a map has to be rougher than this.
const max_autocorrelation = 0.9

// These are shares of false neighbors in dimension 2.
const max_false_in_map = 0.01
const min_false_if_scrambled = 0.1

// Returns a delay of 1 if the signal acts as a map, and otherwise the usual choice.
pub fn correct_delay(signal: Series, usual: delay.Choice, rule: WindowRule) -> delay.Choice {
  proved require rule.decorrelation >= 1

  // This is README.md's rule, with its own numbers.
  spec short_window = rule.given else (4 * rule.decorrelation)
  spec short = Embedding { delay: 1, dimension: 2, window: short_window }
  spec long_window = rule.given else (4 * max(rule.decorrelation, usual.samples))
  spec long = Embedding { delay: usual.samples, dimension: 2, window: long_window }
  claim if usual.samples > 1
      and delay.autocorrelation_at_1(signal.values) < 0.9
      and signal.values.size - 2 * usual.samples > 2 * long_window + 1
      and dimension.false_share(signal, short) <= 0.01
      and dimension.false_share(signal, long) > 0.1 {
    result.samples == 1 and result.basis == :map
  } else {
    identical(result, usual)
  }

  claim before Index.new(_, used, _, _) {
    used.window == (rule.given else (4 * max(rule.decorrelation, used.delay)))
  }

  if usual.samples <= 1 { return usual }

  (with_1, with_usual) = (pairs(1, rule), pairs(usual.samples, rule))
  is_map = acts_as_map(signal, with_1, with_usual) catch TooShort(_) { false }
  if is_map { delay.Choice { ..usual, samples: 1, basis: :map } } else { usual }
}

fn acts_as_map(signal: Series, with_1: Embedding, with_usual: Embedding) -> Bool {
  delay.autocorrelation_at_1(signal.values) < max_autocorrelation
    and dimension.false_share(signal, with_1) <= max_false_in_map
    and dimension.false_share(signal, with_usual) > min_false_if_scrambled
}

// Each point is a pair of samples that are `gap` apart.
fn pairs(gap: Int, rule: WindowRule) -> Embedding {
  Embedding { delay: gap, dimension: 2, window: rule.for_delay(gap) }
}
