// What it means to qualify when nothing is missing. The proofs hold the program to this, so it's
// written from the spec, and mustn't call the code that it checks.
import ./agreement { Agreement, Provision }
import ./answer { Answer }
import ./bill { Item }
import ./exception { Exception }
import ./exception_list { ExceptionList }
import ./money { Percent }
import ./rule { Rule, Shift }
import ./tolerance { Tolerance }

// An item with every fact known. Its cost is in Money's units.
pub spec data Complete {
  code: List<u8>,
  cost: Int,
  is_from_member: Bool,
  rule: Rule,
  tolerance: Tolerance?,
  parts: List<Complete>,
}

pub spec data Part { code: List<u8>, cost: Int, is_originating: Bool }

// All that a rule may look at.
pub spec data Facts { code: List<u8>, price: Int, parts: List<Part>, tolerance: Tolerance? }

pub spec fn qualifies(item: Complete) -> Bool {
  item.is_from_member and is_met(item.rule, facts_of(item))
}

pub spec fn facts_of(item: Complete) -> Facts {
  parts = item.parts.map(part => Part {
    code: part.code,
    cost: part.cost,
    is_originating: qualifies(part),
  })

  Facts { code: item.code, price: item.cost, parts, tolerance: item.tolerance }
}

pub spec fn is_met(rule: Rule, facts: Facts) -> Bool {
  match rule {
    :shift(shift) => match tolerance_for(facts.code, facts.tolerance) {
      none => every part in facts.parts { not breaks(part, shift, facts.code) }
      some(percent) =>
        breaking_cost(facts.parts, shift, facts.code) * 10_000 <= facts.price * percent.units
    }
    :cap(percent) => foreign_cost(facts.parts) * 10_000 <= facts.price * percent.units
    :all_of(rules) => every inner in rules { is_met(inner, facts) }
    :any_of(rules) => any inner in rules { is_met(inner, facts) }
  }
}

// A good whose own code the tolerance excepts is judged as if there were no tolerance.
pub spec fn tolerance_for(code: [u8], tolerance: Tolerance?) -> Percent? {
  given = tolerance else return none
  if is_excepted(code, given.exceptions) { none } else { given.percent }
}

// This is why a bought part, or an assembly of originating parts, needs no rule.
pub proof fn originating_parts_meet_any_rule(rule: Rule, facts: Facts) {
  require facts.price >= 0, every part in facts.parts { part.is_originating }
  claim is_met(rule, facts)

  if rule is :all_of(rules) | :any_of(rules) {
    prove every inner in rules { is_met(inner, facts) } by {
      originating_parts_meet_any_rule(inner, facts)
    }
  }
}

pub spec fn breaks(part: Part, shift: Shift, assembly_code: [u8]) -> Bool {
  not part.is_originating
    and (not differ(part.code, assembly_code, shift.length)
      or is_excepted(part.code, shift.exceptions))
}

// A part counts once, however many reasons it has.
pub spec fn breaking_cost(parts: [Part], shift: Shift, assembly_code: [u8]) -> Int {
  parts.sum(part => if breaks(part, shift, assembly_code) { part.cost } else { 0 })
}

// So repeating an exception, or excepting the assembly's own code, can't use the tolerance up
// twice.
pub proof fn no_more_breaks_than_is_foreign(parts: [Part], shift: Shift, assembly_code: [u8]) {
  require every part in parts { part.cost >= 0 }
  claim breaking_cost(parts, shift, assembly_code) <= foreign_cost(parts)
}

pub spec fn is_excepted(code: [u8], list: ExceptionList) -> Bool {
  any exception in list.items { falls_under(code, exception) }
}

pub spec fn falls_under(code: [u8], exception: Exception) -> Bool {
  length = exception.low.digits.size
  leading_number(exception.low.digits, length, '0')
    <= leading_number(code, length, '0')
    <= leading_number(exception.high.digits, length, '0')
}

// The number that a code's first digits make. Where it has no digit, it counts as having `filler`.
pub spec fn leading_number(code: [u8], length: Int, filler: u8) -> Int {
  if length <= 0 { return 0 }

  10 * leading_number(code, length - 1, filler) + digit_at(code, length - 1, filler)
}

spec fn digit_at(code: [u8], at: Int, filler: u8) -> Int {
  Int(if 0 <= at < code.size and code[at].is_digit() { code[at] } else { filler }) - '0'
}

pub spec fn differ(a: [u8], b: [u8], length: Int) -> Bool {
  any at in 0..length { at < a.size and at < b.size and a[at] != b[at] }
}

pub spec fn foreign_cost(parts: [Part]) -> Int {
  parts.sum(part => if part.is_originating { 0 } else { part.cost })
}

// Whether this is the narrowest provision that covers the code.
pub spec fn governs(provision: Provision, code: [u8], agreement: Agreement) -> Bool {
  provision.prefix.digits.is_prefix_of(code) and every other in agreement.provisions {
    if other.prefix.digits.is_prefix_of(code) {
      other.prefix.digits.size <= provision.prefix.digits.size
    }
  }
}

// Whether a provision governs a code as it's written, or could once it has further digits.
pub spec fn may_govern(provision: Provision, code: [u8], agreement: Agreement) -> Bool {
  governs(provision, code, agreement) or code.is_prefix_of(provision.prefix.digits)
}

// Of the provisions that cover a code, one is the narrowest.
pub proof fn a_covered_code_is_governed(code: [u8], agreement: Agreement) {
  claim if agreement.provisions.any(provision => provision.prefix.digits.is_prefix_of(code)) {
    any provision in agreement.provisions { governs(provision, code, agreement) }
  }

  covering = agreement.provisions.filter(provision => provision.prefix.digits.is_prefix_of(code))
  if covering.max_by(provision => provision.prefix.digits.size) is some(narrowest) {
    prove agreement.provisions.has(narrowest) and governs(narrowest, code, agreement)
  }
}

// Whether `full` agrees with all that the bill and the agreement say. It may have any further
// digits in a code, any origin where that's missing, and any rule where none covers its code.
pub spec fn fills_in(full: Complete, item: Item, agreement: Agreement) -> Bool {
  item.entry.code.digits.is_prefix_of(full.code)
    and full.cost == item.entry.cost.units
    and full.tolerance == agreement.tolerance
    and (if item.entry.origin is some(country) {
      full.is_from_member == agreement.members.has(country)
    })
    and (every provision in agreement.provisions {
      if governs(provision, full.code, agreement) { full.rule == provision.rule }
    })
    and full.parts.size == item.parts.size
    and (every at in 0..item.parts.size { fills_in(full.parts[at], item.parts[at], agreement) })
}

// Every bill can be filled in, so a claim about all the ways of doing that is never empty.
pub proof fn can_be_filled_in(item: Item, agreement: Agreement) {
  claim fills_in(one_filling(item, agreement), item, agreement)

  // This is where it matters that a code has only one rule.
  a_rule_fits_any_code(item.entry.code.digits, agreement)
  prove every part in item.parts { fills_in(one_filling(part, agreement), part, agreement) } by {
    can_be_filled_in(part, agreement)
  }
}

spec fn one_filling(item: Item, agreement: Agreement) -> Complete {
  Complete {
    code: item.entry.code.digits,
    cost: item.entry.cost.units,
    is_from_member: item.entry.origin is some(country) and agreement.members.has(country),
    rule: one_rule_for(item.entry.code.digits, agreement),
    tolerance: agreement.tolerance,
    parts: item.parts.map(part => one_filling(part, agreement)),
  }
}

// Nor is any way of finishing a code left out because two rules would govern it.
pub proof fn a_rule_fits_any_code(code: [u8], agreement: Agreement) {
  claim every provision in agreement.provisions {
    if governs(provision, code, agreement) { one_rule_for(code, agreement) == provision.rule }
  }
}

spec fn one_rule_for(code: [u8], agreement: Agreement) -> Rule {
  at = agreement.provisions.find_where(provision => governs(provision, code, agreement))
    else return :cap(0)
  agreement.provisions[at].rule
}

// Whether nothing is missing. A code only has to be as long as the rule that looks at it needs, so
// the rules for other goods play no part in this.
pub spec fn has_no_gaps(item: Item, agreement: Agreement) -> Bool {
  item.entry.origin is not none
    and (item.parts.size == 0 or has_usable_rule(item, agreement))
    and (every part in item.parts { has_no_gaps(part, agreement) })
}

// Whether an assembly's code chooses a rule, and the bill has every digit that this compares.
pub spec fn has_usable_rule(assembly: Item, agreement: Agreement) -> Bool {
  code = assembly.entry.code.digits
  not is_too_short_to_choose(code, agreement) and any provision in agreement.provisions {
    governs(provision, code, agreement)
      and compares_at_most(provision.rule, code.size)
      and not tolerance_wants_digits(provision.rule, code, agreement.tolerance)
      and every part in assembly.parts {
        reads_at_most(provision.rule, part.entry.code.digits.size)
      }
  }
}

// Whether a code is missing, or further digits could lead to another rule.
pub spec fn is_too_short_to_choose(code: [u8], agreement: Agreement) -> Bool {
  code.size == 0 or any provision in agreement.provisions {
    code.is_prefix_of(provision.prefix.digits) and code != provision.prefix.digits
  }
}

// Whether a good's code is too short to tell if the tolerance applies to its rule.
pub spec fn tolerance_wants_digits(rule: Rule, code: [u8], tolerance: Tolerance?) -> Bool {
  has_shift(rule) and tolerance is some(given) and only_may_be_excepted(code, given.exceptions)
}

pub spec fn has_shift(rule: Rule) -> Bool {
  match rule {
    :shift(_) => true
    :cap(_) => false
    :all_of(rules) | :any_of(rules) => any inner in rules { has_shift(inner) }
  }
}

// Each exception is weighed on its own.
pub spec fn only_may_be_excepted(code: [u8], list: ExceptionList) -> Bool {
  (any exception in list.items { may_fall_under(code, exception) })
    and every exception in list.items { not must_fall_under(code, exception) }
}

// The ways of finishing a code run from adding zeros to adding nines.
pub spec fn may_fall_under(code: [u8], exception: Exception) -> Bool {
  length = exception.low.digits.size
  leading_number(exception.low.digits, length, '0') <= leading_number(code, length, '9')
    and leading_number(code, length, '0') <= leading_number(exception.high.digits, length, '0')
}

pub spec fn must_fall_under(code: [u8], exception: Exception) -> Bool {
  length = exception.low.digits.size
  leading_number(exception.low.digits, length, '0') <= leading_number(code, length, '0')
    and leading_number(code, length, '9') <= leading_number(exception.high.digits, length, '0')
}

pub spec fn compares_at_most(rule: Rule, length: Int) -> Bool {
  match rule {
    :shift(shift) => shift.length <= length
    :cap(_) => true
    :all_of(rules) | :any_of(rules) => every inner in rules { compares_at_most(inner, length) }
  }
}

// Whether this many digits of a part's code are all that a rule looks at. An exception may look at
// more than the shift compares with the assembly's.
pub spec fn reads_at_most(rule: Rule, length: Int) -> Bool {
  compares_at_most(rule, length) and excepts_at_most(rule, length)
}

pub spec fn excepts_at_most(rule: Rule, length: Int) -> Bool {
  match rule {
    :shift(shift) => every exception in shift.exceptions.items {
      exception.low.digits.size <= length
    }
    :cap(_) => true
    :all_of(rules) | :any_of(rules) => every inner in rules { excepts_at_most(inner, length) }
  }
}

// Whether an answer is right, or else doesn't commit itself.
pub spec fn allows(answer: Answer, truth: Bool) -> Bool {
  if truth { answer != :no } else { answer != :yes }
}

// Nothing inside a subassembly that qualifies counts against its parent: any other part that
// qualifies could take its place.
pub proof fn absorbed_contents_never_count(item: Complete, at: Int, other: Complete) {
  require 0 <= at < item.parts.size, qualifies(item.parts[at]), qualifies(other)
  claim qualifies(Complete { ..item, parts: item.parts.with_item_at(at, other) }) == qualifies(item)

  before = facts_of(item)
  after = facts_of(Complete { ..item, parts: item.parts.with_item_at(at, other) })
  only_foreign_parts_count(item.rule, before, after)
}

proof fn only_foreign_parts_count(rule: Rule, a: Facts, b: Facts) {
  require a.code == b.code,
    a.price == b.price,
    a.tolerance == b.tolerance,
    a.parts.size == b.parts.size
  require every at, part in a.parts {
    part == b.parts[at] or (part.is_originating and b.parts[at].is_originating)
  }

  claim is_met(rule, a) == is_met(rule, b)

  if rule is :all_of(rules) | :any_of(rules) {
    prove every inner in rules { is_met(inner, a) == is_met(inner, b) } by {
      only_foreign_parts_count(inner, a, b)
    }
  }
}
