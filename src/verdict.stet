// Draws one conclusion from the exponent and the rank.
import ./exponent { Estimate }
import ./ranking { Ranking }

pub type Verdict =
  | consistent_with_chaos
  | structure_without_exponent
  | exponent_without_structure
  | no_evidence
  | too_few_imitations

// A rank counts as evidence if linear noise would reach it at most one time in this many.
const odds = 20

pub fn decide(estimate: Estimate, ranked: Ranking) -> Verdict {
  claim (result == :consistent_with_chaos)
    == (estimate is :fitted(_) and 100 * ranked.rank <= 5 * (ranked.imitation_errors.size + 1))

  if ranked.places() < odds { return :too_few_imitations }
  combine(estimate is :fitted(_), ranked.rank <= ranked.places() / odds)
}

table combine(has_exponent: Bool, stands_out: Bool) -> Verdict {
  true  | true  => :consistent_with_chaos
  false | true  => :structure_without_exponent
  true  | false => :exponent_without_structure
  false | false => :no_evidence
}
