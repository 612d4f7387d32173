// A trade agreement: its member countries, the rule for each kind of good, and any tolerance.
import ./answer { Answer }
import ./code { Code }
import ./meaning { compares_at_most, excepts_at_most, governs, is_too_short_to_choose, may_govern }
import ./rule { Rule, ShiftLength, are_exceptions_settled }
import ./tolerance { Tolerance }

// Only two-letter codes are allowed, since "Germany" or "n/a" would pass for a non-member.
pub type Country = Text where it.size == 2 and not is_placeholder_country(it)

// Stock systems write these for an origin that nobody knows.
pub fn is_placeholder_country(text: Str) -> Bool {
  text.equals_no_case_ascii("XX") or text.equals_no_case_ascii("ZZ")
}

pub fn read_country(text: Str) -> Country? {
  if text.bytes.all(byte => byte.is_letter()) { Country.of(text.upper_ascii()) } else { none }
}

// The rule for goods whose codes begin with `prefix`, and its line in the rules file.
pub data Provision { prefix: Code, rule: Rule, line: Int }

pub type Agreement {
  pub readonly members: List<Country>,
  pub readonly provisions: List<Provision>,
  pub readonly tolerance: Tolerance?,

  // For a part's code, the positions of the provisions with an exception that leaves it open. This
  // spares each part of an assembly with no code a search through thousands of rules.
  leaving_open: Map<Code, List<Int>>,
}
  claim every at, provision in @provisions { is_indexed(provision.rule, at, @leaving_open) }

  // A code has only one rule.
  claim every a in @provisions {
    every b in @provisions {
      if a.prefix == b.prefix { a == b }
    }
  }

pub fn Agreement.new(
  take members: List<Country>,
  by_prefix: Map<Code, Provision>,
  take tolerance: Tolerance? = none,
) -> Agreement {
  proved require every prefix, provision in by_prefix { provision.prefix == prefix }
  claim result.members == members and result.provisions == by_prefix.values()
  claim result.tolerance == tolerance

  provisions = by_prefix.values()
  leaving_open = index_by_open_code(provisions)
  Agreement { members, provisions, tolerance, leaving_open }
}

fn index_by_open_code(provisions: [Provision]) -> Map<Code, List<Int>> {
  claim every at, provision in provisions { is_indexed(provision.rule, at, result) }

  var index = Map<Code, List<Int>>()
  for at, provision in provisions {
    invariant every done in 0..at { is_indexed(provisions[done].rule, done, index) }

    codes = provision.rule.open_codes()
    for count, code in codes {
      invariant every done in 0..at { is_indexed(provisions[done].rule, done, index) }
      invariant every done in codes[..count] { index.get(done) is some(listed) and listed.has(at) }

      edit positions = index.get_or_insert(code, [])
      if positions.last() != at { positions.push(at) }
    }
  }

  index
}

// Whether the rule at this position is listed under each code that it may want more digits of.
spec fn is_indexed(rule: Rule, at: Int, index: Map<Code, List<Int>>) -> Bool {
  every code: Code, good_code: Code {
    are_exceptions_settled(rule, code, good_code)
      or (index.get(code) is some(positions) and positions.has(at))
  }
}

pub type Lookup =
  | found(Provision)
  | several     // The code is too short to choose between rules, but one of them is sure to apply.
  | needs_code  // The code is missing, or too short to tell whether it has a rule.
  | needs_rule

pub fn Agreement.is_member(self, origin: Country?) -> Answer {
  country = origin else return :unknown
  Answer.of(@members.has(country))
}

// Finds the provision with the longest prefix of `code`.
pub fn Agreement.look_up(self, code: Code) -> Lookup {
  claim (result is :several | :needs_code) == is_too_short_to_choose(code.digits, self)
  claim if code.digits.size > 0 {
    (result is :needs_code | :needs_rule)
      == every provision in @provisions { not provision.prefix.digits.is_prefix_of(code.digits) }
  }

  claim if code.digits.size == 0 { result == :needs_code }

  // No further digits could lead to another provision.
  claim if result is :found(provision) {
    @provisions.has(provision) and every full: List<u8> {
      if code.digits.is_prefix_of(full) { governs(provision, full, self) }
    }
  }

  if code.is_missing() { return :needs_code }

  has_narrower = @provisions.any(provision => provision.prefix.is_narrower_than(code))
  match @narrowest_covering(code) {
    some(provision) => if has_narrower { :several } else { :found(provision) }
    none => if has_narrower { :needs_code } else { :needs_rule }
  }
}

// The provisions that goods with this code could turn out to have.
pub fn Agreement.candidates(self, code: Code) -> List<Provision> {
  claim every provision in result {
    @provisions.has(provision) and may_govern(provision, code.digits, self)
  }

  claim every provision in @provisions {
    if may_govern(provision, code.digits, self) { result.has(provision) }
  }

  narrower = @provisions.filter(provision => provision.prefix.is_narrower_than(code))
  if @narrowest_covering(code) is some(provision) { [provision] + narrower } else { narrower }
}

fn Agreement.narrowest_covering(self, code: Code) -> Provision? {
  covering = @provisions.filter(provision => code.starts_with(provision.prefix))
  covering.max_by(provision => provision.prefix.digits.size)
}

// The most digits that are compared by a rule that further digits of `code` could lead to. A rule
// that's still to be written counts as comparing one, since any more could only be guessed.
pub fn Agreement.longest_shift_below(self, code: Code) -> ShiftLength {
  claim is_compared(result, code.digits, self)
  claim every provision in @provisions {
    if code.digits.is_prefix_of(provision.prefix.digits) {
      compares_at_most(provision.rule, result)
    }
  }

  var longest: ShiftLength = 1
  for at, provision in @provisions {
    invariant every done in @provisions[..at] {
      if done.prefix.starts_with(code) {
        every size: Size {
          if size >= longest { compares_at_most(done.rule, size) }
        }
      }
    }

    if provision.prefix.starts_with(code) { longest = max(longest, provision.rule.longest_shift()) }
  }

  longest
}

// Whether an exception wants more digits of `part_code`, in a rule that further digits of `code`
// could lead to.
pub fn Agreement.has_open_exception_below(self, code: Code, part_code: Code) -> Bool {
  claim if result {
    any provision in @provisions {
      may_govern(provision, code.digits, self)
        and not excepts_at_most(provision.rule, part_code.digits.size)
    }
  }

  claim result == not @has_settled_exceptions_below(code, part_code)

  positions = @leaving_open.get(part_code) else return false
  positions.any(at => {
    provision = @provisions[at]
    provision.prefix.starts_with(code) and provision.rule.has_open_exception(part_code, code)
  })
}

pub spec fn Agreement.has_settled_exceptions_below(self, code: Code, part_code: Code) -> Bool {
  every provision in @provisions {
    if code.digits.is_prefix_of(provision.prefix.digits) {
      are_exceptions_settled(provision.rule, part_code, code)
    }
  }
}

// Whether a rule that may apply to a code compares at least this many digits.
spec fn is_compared(length: Int, code: [u8], agreement: Agreement) -> Bool {
  length == 1 or any provision in agreement.provisions {
    may_govern(provision, code, agreement)
      and every size in 0..length { not compares_at_most(provision.rule, size) }
  }
}
