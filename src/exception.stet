// One exception to a shift or to the tolerance: a code such as 8714, or a range such as 4011-4013.
import ./answer { Answer }
import ./code { Code }
import ./meaning { Part, allows, falls_under, leading_number, may_fall_under, must_fall_under }

// Both ends are included. An exception that's written as one code has that code at both ends.
pub data Exception { low: Code, high: Code, is_range: Bool }
  where low.digits.size == high.digits.size

pub fn Exception.single(code: Code) -> Exception {
  Exception { low: code, high: code, is_range: false }
}

// Whether every way of finishing a code falls under this exception, or none does. The lowest way is
// to add zeros, and the highest is to add nines.
pub fn Exception.covers(self, code: Code) -> Answer {
  claim never panics
  claim every part: Part {
    if code.digits.is_prefix_of(part.code) { allows(result, falls_under(part.code, self)) }
  } by {
    zeros_and_nines_are_the_bounds(code, part.code, @low.digits.size)
  }

  claim if code.digits.size >= @low.digits.size { result != :unknown }
  claim (result != :no) == may_fall_under(code.digits, self)
  claim (result == :yes) == must_fall_under(code.digits, self) by {
    zeros_and_nines_are_the_bounds(code, code.digits, @low.digits.size)
  }

  if code.compare(@low, '9') < 0 or code.compare(@high, '0') > 0 { return :no }
  if code.compare(@low, '0') >= 0 and code.compare(@high, '9') <= 0 { :yes } else { :unknown }
}

// The codes that only may fall under this exception. Each of them is the start of one of its ends.
pub fn Exception.open_codes(self) -> List<Code> {
  claim every code: Code {
    if @covers(code) == :unknown { result.has(code) }
  } by {
    spec length = @low.digits.size
    spec end = if leading_number(code.digits, length, '0')
        < leading_number(@low.digits, length, '0') {
      @low
    } else {
      @high
    }

    a_code_around_a_bound_begins_it(code, end, length)
  }

  var codes = @low.broader_codes()
  if @high != @low { codes += @high.broader_codes() }
  codes.retain(code => @covers(code) == :unknown)
  codes
}

pub fn Exception.text(self) -> Text {
  if @is_range { "{@low.text()}-{@high.text()}" } else { @low.text() }
}

proof fn zeros_and_nines_are_the_bounds(code: Code, full: [u8], length: Int) {
  require code.digits.is_prefix_of(full)

  spec least = leading_number(code.digits, length, '0')
  spec most = leading_number(code.digits, length, '9')
  claim least <= leading_number(full, length, '0') <= most
  claim if length <= code.digits.size { least == most }

  if length > 0 { zeros_and_nines_are_the_bounds(code, full, length - 1) }
}

// Only a code that `bound` begins with can be finished so as to fall on either side of it.
proof fn a_code_around_a_bound_begins_it(code: Code, bound: Code, length: Int) {
  require 0 <= length <= bound.digits.size
  require leading_number(code.digits, length, '0')
    <= leading_number(bound.digits, length, '0')
    <= leading_number(code.digits, length, '9')
  claim every at in 0..min(length, code.digits.size) { code.digits[at] == bound.digits[at] }
  claim if length <= code.digits.size {
    leading_number(code.digits, length, '0') == leading_number(code.digits, length, '9')
  }

  if length > 0 { a_code_around_a_bound_begins_it(code, bound, length - 1) }
}
