// How much of a broken shift is forgiven, and for which goods.
import ./answer { Answer, any_of }
import ./code { Code }
import ./exception { Exception }
import ./money { Percent }

pub data Tolerance {
  percent: Percent,  // The share of the price that the parts which break a shift may cost.

  // The goods that it doesn't apply to. Every item of a bill shares this list.
  exceptions: Frozen<List<Exception>>,
}

// Whether the good that's being made is on the list. Its parts' codes play no part in this.
pub fn Tolerance.leaves_out(self, good_code: Code) -> Answer {
  if @exceptions.is_empty() { return :no }

  any_of(@exceptions.map(exception => exception.covers(good_code)))
}
