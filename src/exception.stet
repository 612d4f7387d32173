// One entry in a shift's list of exceptions, such as 8714 or 4011-4013.
import ./answer { Answer }
import ./code { Code }
import ./meaning { Part, allows, falls_under, leading_number, may_fall_under, must_fall_under }

// Both ends are included. An entry that's written as one code has that code at both ends.
pub data Exception { low: Code, high: Code, is_range: Bool }
  where low.digits.size == high.digits.size

pub fn Exception.single(code: Code) -> Exception {
  Exception { low: code, high: code, is_range: false }
}

// Whether every way of finishing a code falls under this entry, or none does. The lowest way is to
// add zeros, and the highest is to add nines.
pub fn Exception.covers(self, code: Code) -> Answer {
  claim never panics
  claim every part: Part {
    if code.digits.is_prefix_of(part.code) { allows(result, falls_under(part.code, self)) }
  } by {
    zeros_and_nines_are_the_bounds(code, part.code, @low.digits.size)
  }

  claim if code.digits.size >= @low.digits.size { result != :unknown }
  claim (result != :no) == may_fall_under(code.digits, self)
  claim (result == :yes) == must_fall_under(code.digits, self) by {
    zeros_and_nines_are_the_bounds(code, code.digits, @low.digits.size)
  }

  if code.compare(@low, '9') < 0 or code.compare(@high, '0') > 0 { return :no }
  if code.compare(@low, '0') >= 0 and code.compare(@high, '9') <= 0 { :yes } else { :unknown }
}

pub fn Exception.text(self) -> Text {
  if @is_range { "{@low.text()}-{@high.text()}" } else { @low.text() }
}

proof fn zeros_and_nines_are_the_bounds(code: Code, full: [u8], length: Int) {
  require code.digits.is_prefix_of(full)

  spec least = leading_number(code.digits, length, '0')
  spec most = leading_number(code.digits, length, '9')
  claim least <= leading_number(full, length, '0') <= most
  claim if length <= code.digits.size { least == most }

  if length > 0 { zeros_and_nines_are_the_bounds(code, full, length - 1) }
}
