// One entry in a shift's list of exceptions, such as 8714 or 4011-4013.
import ./answer { Answer }
import ./code { Code }

// Both ends are included. An entry that's written as one code has that code at both ends.
pub data Exception { low: Code, high: Code, is_range: Bool }
  where low.digits.size == high.digits.size

pub fn Exception.single(code: Code) -> Exception {
  Exception { low: code, high: code, is_range: false }
}

// Whether every way of finishing a code falls under this entry, or none does. The lowest way is to
// add zeros, and the highest is to add nines.
pub fn Exception.covers(self, code: Code) -> Answer {
  if code.compare(@low, '9') < 0 or code.compare(@high, '0') > 0 { return :no }
  if code.compare(@low, '0') >= 0 and code.compare(@high, '9') <= 0 { :yes } else { :unknown }
}

pub fn Exception.text(self) -> Text {
  if @is_range { "{@low.text()}-{@high.text()}" } else { @low.text() }
}
