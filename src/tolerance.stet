// How much of a broken shift is forgiven, and for which goods.
import ./exception_list { ExceptionList }
import ./money { Percent }

pub data Tolerance {
  percent: Percent,  // The share of the price that the parts which break a shift may cost.

  // The goods that it doesn't apply to, whatever their parts are. Every item of a bill shares this.
  exceptions: Frozen<ExceptionList>,
}
