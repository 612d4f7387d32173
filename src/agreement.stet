// A trade agreement: its member countries, and the rule for each kind of good.
import ./answer { Answer }
import ./code { Code }
import ./meaning { compares_at_most, governs, may_govern }
import ./rule { Rule }

// Only two-letter codes are allowed, since "Germany" or "n/a" would pass for a non-member.
pub type Country = Text where it.size == 2

pub fn read_country(text: Str) -> Country? {
  if text.bytes.all(byte => byte.is_letter()) { Country.of(text.upper_ascii()) } else { none }
}

// The rule for goods whose codes begin with `prefix`, and its line in the rules file.
pub data Provision { prefix: Code, rule: Rule, line: Int }

pub type Agreement { pub readonly members: List<Country>, pub readonly provisions: List<Provision> }
  // A code has only one rule.
  claim every a in @provisions {
    every b in @provisions {
      if a.prefix == b.prefix { a == b }
    }
  }

pub fn Agreement.new(take members: List<Country>, by_prefix: Map<Code, Provision>) -> Agreement {
  proved require every prefix, provision in by_prefix { provision.prefix == prefix }
  claim result.members == members and result.provisions == by_prefix.values()

  Agreement { members, provisions: by_prefix.values() }
}

pub type Lookup =
  | found(Provision)
  | needs_code  // The code is missing, or too short to choose between rules.
  | needs_rule

pub fn Agreement.is_member(self, origin: Country?) -> Answer {
  country = origin else return :unknown
  Answer.of(@members.has(country))
}

// Finds the provision with the longest prefix of `code`.
pub fn Agreement.look_up(self, code: Code) -> Lookup {
  claim (result == :needs_code)
    == (code.digits.size == 0 or any provision in @provisions {
      code.digits.is_prefix_of(provision.prefix.digits) and code != provision.prefix
    })

  claim if result == :needs_rule {
    every provision in @provisions { not provision.prefix.digits.is_prefix_of(code.digits) }
  }

  // No further digits could lead to another provision.
  claim if result is :found(provision) {
    @provisions.has(provision) and every full: List<u8> {
      if code.digits.is_prefix_of(full) { governs(provision, full, self) }
    }
  }

  if code.is_missing() or @provisions.any(provision => provision.prefix.is_narrower_than(code)) {
    return :needs_code
  }

  :found(@narrowest_covering(code) else return :needs_rule)
}

fn Agreement.narrowest_covering(self, code: Code) -> Provision? {
  covering = @provisions.filter(provision => code.starts_with(provision.prefix))
  covering.max_by(provision => provision.prefix.digits.size)
}

// The most digits that a rule for goods with this code may compare. A rule that's still to be
// written counts as comparing one, since how many more it needs can only be guessed.
pub fn Agreement.longest_shift_for(self, code: Code) -> Size {
  claim result >= 1 and is_compared(result, code.digits, self)

  var longest: Size = 1
  if @narrowest_covering(code) is some(provision) {
    longest = max(longest, provision.rule.longest_shift())
  }

  for provision in @provisions {
    invariant longest >= 1 and is_compared(longest, code.digits, self)

    if provision.prefix.is_narrower_than(code) {
      longest = max(longest, provision.rule.longest_shift())
    }
  }

  longest
}

// Whether a rule that may apply to a code compares at least this many digits.
spec fn is_compared(length: Int, code: [u8], agreement: Agreement) -> Bool {
  length == 1 or any provision in agreement.provisions {
    may_govern(provision, code, agreement)
      and every size in 0..length { not compares_at_most(provision.rule, size) }
  }
}
