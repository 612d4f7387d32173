// What an origin rule is, and which digits it looks at. good.stet says whether a good meets one.
import ./answer { Answer, both, opposite }
import ./code { Code }
import ./exception_list { ExceptionList }
import ./meaning { compares_at_most, excepts_at_most }
import ./money { Percent, percent_text }

pub type Rule =
  | shift(Shift)
  | cap(Percent)  // Non-originating parts are at most this share of the good's price.
  | all_of(Rules)
  | any_of(Rules)

pub type Rules = List<Rule> where it.size > 0

// Non-originating parts' codes differ from the good's in the first `length` digits, and fall under
// none of the exceptions.
pub data Shift { length: ShiftLength, exceptions: ExceptionList = ExceptionList {} }

pub const max_shift_length = 12

pub type ShiftLength = Int where 1 <= it <= max_shift_length

// Whether a non-originating part may have this code.
pub fn Shift.admits(self, code: Code, good_code: Code) -> Answer {
  differs = code.differs_from(good_code, @length)

  // This only saves time. Most shifts have no exceptions, and a part may be tried under thousands.
  if @exceptions.is_empty() { return differs }

  both(differs, opposite(@exceptions.covers(code)))
}

// The most digits that this rule compares with the good's own.
pub fn Rule.longest_shift(self) -> Size {
  claim every size: Size {
    if size >= result { compares_at_most(self, size) }
  }

  claim every size in 0..result { not compares_at_most(self, size) }
  claim result <= max_shift_length

  match self {
    :shift(shift) => shift.length
    :cap(_) => 0
    :all_of(rules) | :any_of(rules) => {
      lengths = rules.map(rule => rule.longest_shift())
      longest = lengths.max() else panic("there is a rule")
      prove any at in 0..rules.size {
        lengths[at] == longest
          and every size in 0..longest { not compares_at_most(rules[at], size) }
      }

      longest
    }
  }
}

// The parts' codes that one of this rule's exceptions leaves open. They may repeat.
pub fn Rule.open_codes(self) -> List<Code> {
  claim every code: Code, good_code: Code {
    result.has(code) or are_exceptions_settled(self, code, good_code)
  }

  match self {
    :shift(shift) => shift.exceptions.open_codes()
    :cap(_) => []
    :all_of(rules) | :any_of(rules) => rules.map(rule => rule.open_codes()).flatten()
  }
}

// Whether it takes more digits of a part's code to tell if an exception keeps it from a shift.
pub fn Rule.has_open_exception(self, code: Code, good_code: Code) -> Bool {
  claim result == not are_exceptions_settled(self, code, good_code)
  claim if result { not excepts_at_most(self, code.digits.size) }

  match self {
    :shift(shift) =>
      shift.exceptions.covers(code) == :unknown and shift.admits(code, good_code) == :unknown
    :cap(_) => false
    :all_of(rules) | :any_of(rules) => rules.any(rule => rule.has_open_exception(code, good_code))
  }
}

pub spec fn are_exceptions_settled(rule: Rule, code: Code, good_code: Code) -> Bool {
  match rule {
    :shift(shift) =>
      shift.exceptions.covers(code) != :unknown or shift.admits(code, good_code) != :unknown
    :cap(_) => true
    :all_of(rules) | :any_of(rules) => every inner in rules {
      are_exceptions_settled(inner, code, good_code)
    }
  }
}

// Writes a rule as the rules file does.
pub fn Rule.text(self) -> Text {
  match self {
    :shift(shift) if shift.exceptions.is_empty() => "shift {shift.length}"
    :shift(shift) => "shift {shift.length} except {shift.exceptions.text()}"
    :cap(percent) => "foreign <= {percent_text(percent)}"
    :all_of(rules) => rules.map(rule => rule.operand_text()).join(" and ")
    :any_of(rules) => rules.map(rule => rule.operand_text()).join(" or ")
  }
}

fn Rule.operand_text(self) -> Text {
  if self is :all_of(_) | :any_of(_) { "({@text()})" } else { @text() }
}
