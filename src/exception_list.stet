// The list that follows "except". A shift's is about the parts' codes, and the tolerance's is about
// the code of the good that's being made.
import ./answer { Answer }
import ./code { Code }
import ./exception { Exception }
import ./meaning { Facts, Part, allows, is_excepted, only_may_be_excepted }

// The items are in their written order.
pub data ExceptionList { items: List<Exception> = [] }

pub type Match = sure(read Exception) | possible(read Exception) | nothing

pub fn ExceptionList.is_empty(self) -> Bool { @items.is_empty() }

// Finds the first exception that a code surely falls under, or else the first that it may. Each is
// weighed on its own, so two that are only possible never add up to a sure match.
pub fn ExceptionList.best_match(self, code: Code) -> Match {
  claim never panics
  claim (result is :sure(_)) == any exception in @items { exception.covers(code) == :yes }
  claim (result is :nothing) == every exception in @items { exception.covers(code) == :no }

  var best: Match = :nothing
  for exception in @items {
    match exception.covers(code) {
      :yes => return :sure(exception)
      :unknown => if best is :nothing { best = :possible(exception) }
      :no => {}
    }
  }

  best
}

// Whether a code falls under one of the exceptions.
pub fn ExceptionList.covers(self, code: Code) -> Answer {
  claim never panics
  claim every part: Part {
    if code.digits.is_prefix_of(part.code) { allows(result, is_excepted(part.code, self)) }
  }

  // The prover needs this repeat for a good's own code. With one claim about every full code, the
  // proofs of `meets_shift` and `shift_is_decided` aren't found.
  claim every facts: Facts {
    if code.digits.is_prefix_of(facts.code) { allows(result, is_excepted(facts.code, self)) }
  } by {
    spec as_part = Part { code: facts.code, cost: 0, is_originating: false }
    prove allows(result, is_excepted(as_part.code, self))
  }

  claim (result == :unknown) == only_may_be_excepted(code.digits, self)
  claim if every exception in @items { exception.low.digits.size <= code.digits.size } {
    result != :unknown
  }

  match @best_match(code) {
    :sure(_) => :yes
    :possible(_) => :unknown
    :nothing => :no
  }
}

// The codes that one of the exceptions leaves open. They may repeat.
pub fn ExceptionList.open_codes(self) -> List<Code> {
  claim every code: Code {
    if @covers(code) == :unknown { result.has(code) }
  }

  @items.flat_map(exception => exception.open_codes())
}

pub fn ExceptionList.text(self) -> Text { @items.map(exception => exception.text()).join(", ") }
