// Customs classification codes, such as 8714.92.
import ./answer { Answer }
import ./meaning { Facts, Part, allows, differ, leading_number }

// The leading digits that are known. The full code may go on past them, so a missing code is just
// one with no digits.
pub data Code { digits: List<u8> } where digits.all(digit => digit.is_digit())

pub fn Code.missing() -> Code { Code { digits: [] } }

pub fn Code.is_missing(self) -> Bool { @digits.is_empty() }

// Stock systems write these for goods that nobody has classified. There's no chapter 00, but there
// is a chapter 99.
pub fn Code.is_placeholder(self) -> Bool {
  @digits.starts_with("00") or (@digits.size >= 4 and @digits.all(digit => digit == '9'))
}

// Reads groups of digits with dots between them, or with spaces, as in 8714 92 10.
pub fn Code.read(text: Str) -> Code? {
  is_spaced = text.has(' ')
  groups = text.split(if is_spaced { ' ' } else { '.' }).map(group => copy group.bytes)
  for at, group in groups {
    if group.is_empty() or not group.all(byte => byte.is_digit()) { return none }

    // A spreadsheet turns 0901.21 into 901.21, which would put coffee in chapter 90. A zero that's
    // lost further on would move the digits after it too.
    if group.size % 2 == 1 and (at == 0 or at < groups.size - 1) { return none }

    // Any other spacing could be a list of codes, such as 84 85 or 8712 8714.
    if is_spaced and (if at == 0 { group.size != 4 } else { group.size > 2 }) { return none }
  }

  Code { digits: groups.flat_map(group => group) }
}

pub fn Code.starts_with(self, prefix: Code) -> Bool { @digits.starts_with(prefix.digits) }

pub fn Code.is_narrower_than(self, other: Code) -> Bool {
  @digits.size > other.digits.size and @starts_with(other)
}

// Each shorter code that this one begins with, from the missing one on.
pub fn Code.broader_codes(self) -> List<Code> {
  claim every code: Code {
    if @is_narrower_than(code) { result.has(code) }
  }

  List.filled_by(@digits.size, size => Code { digits: copy @digits[..size] })
}

// Whether two codes differ somewhere in their first `length` digits.
pub fn Code.differs_from(self, other: Code, length: Size) -> Answer {
  claim every part: Part, assembly: Facts {
    if @digits.is_prefix_of(part.code) and other.digits.is_prefix_of(assembly.code) {
      allows(result, differ(part.code, assembly.code, length))
    }
  }

  known = min(length, min(@digits.size, other.digits.size))
  if @digits[..known] != other.digits[..known] { return :yes }
  if known == length { :no } else { :unknown }
}

// Compares as many digits as `bound` has, taking any that this code lacks to be `filler`. The
// result is negative if this code comes first, and 0 if it begins with `bound`.
pub fn Code.compare(self, bound: Code, filler: u8) -> Int {
  proved require filler.is_digit()
  claim never panics
  spec length = bound.digits.size
  claim (result < 0)
    == (leading_number(@digits, length, filler) < leading_number(bound.digits, length, '0'))
  claim (result > 0)
    == (leading_number(@digits, length, filler) > leading_number(bound.digits, length, '0'))

  for at, theirs in bound.digits {
    invariant leading_number(@digits, at, filler) == leading_number(bound.digits, at, '0')

    ours = @digits.get(at) else filler
    if ours != theirs {
      proof later_digits_keep_the_order(@digits, filler, bound.digits, at + 1, length)
      return Int(ours) - theirs
    }
  }

  0
}

proof fn later_digits_keep_the_order(a: [u8], filler: u8, b: [u8], start: Int, length: Int) {
  require filler.is_digit(), 0 <= start <= length
  claim if leading_number(a, start, filler) < leading_number(b, start, '0') {
    leading_number(a, length, filler) < leading_number(b, length, '0')
  }

  claim if leading_number(a, start, filler) > leading_number(b, start, '0') {
    leading_number(a, length, filler) > leading_number(b, length, '0')
  }

  if start < length { later_digits_keep_the_order(a, filler, b, start, length - 1) }
}

// Writes the digits as tariff schedules do, as in 8714.92.10.
pub fn Code.text(self) -> Text {
  var text = ""
  for at, digit in @digits {
    if at >= 4 and at % 2 == 0 { text.push('.') }
    text.push_char(Char(digit))
  }

  text
}
