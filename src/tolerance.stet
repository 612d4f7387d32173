// How much of a broken shift is forgiven, and for which goods.
import ./answer { Answer, any_of }
import ./code { Code }
import ./exception { Exception }
import ./meaning { Facts, Part, allows, falls_under, is_listed, only_may_be_listed }
import ./money { Percent }

pub data Tolerance {
  percent: Percent,  // The share of the price that the parts which break a shift may cost.

  // The goods that it doesn't apply to. Every item of a bill shares this list.
  exceptions: Frozen<List<Exception>>,
}

// Whether the good that's being made is on the list. Its parts' codes play no part in this.
pub fn Tolerance.leaves_out(self, good_code: Code) -> Answer {
  claim never panics
  claim every facts: Facts {
    if good_code.digits.is_prefix_of(facts.code) { allows(result, is_listed(facts.code, self)) }
  } by {
    spec as_part = Part { code: facts.code, cost: 0, is_originating: false }
    prove every exception in @exceptions {
      allows(exception.covers(good_code), falls_under(as_part.code, exception))
    }
  }

  claim (result == :unknown) == only_may_be_listed(good_code.digits, self)

  if @exceptions.is_empty() { return :no }

  any_of(@exceptions.map(exception => exception.covers(good_code)))
}
