// Proves that adding or raising a tolerance never stops a product qualifying, and that adding an
// exception, to a shift or to the tolerance, never makes one qualify. It's about the program's
// verdict, on bills with gaps too. It also proves that the tolerance forgives nothing for a good
// that it excepts.
import ./agreement { Agreement }
import ./bill { Item }
import ./good { Good }
import ./judgment { Judgment, is_judgment_of, judge }
import ./meaning {
  Complete, Facts, allows, breaks, facts_of, fills_in, is_excepted, is_met, may_govern, qualifies,
}
import ./rule { Rule, Shift }
import ./tolerance { Tolerance }

pub proof fn leniency_never_hurts(product: Item, strict: Agreement, lenient: Agreement) {
  require is_as_strict(strict, lenient)
  claim if judge(product, strict).originates() == :yes {
    judge(product, lenient).originates() == :yes
  } by {
    still_originates(product, judge(product, strict), strict, judge(product, lenient), lenient)
  }
}

// If the tolerance excepts an item, or turns out to, a definite verdict is the one that it has with
// no tolerance. Its subassemblies keep theirs. `judge` claims what this requires, at every level.
pub proof fn an_excepted_item_has_no_tolerance(
  judgment: Judgment,
  item: Item,
  full: Complete,
  agreement: Agreement,
) {
  require is_judgment_of(judgment, item, agreement), fills_in(full, item, agreement)
  require agreement.tolerance is some(tolerance) and is_excepted(full.code, tolerance.exceptions)
  claim allows(judgment.originates(), qualifies(Complete { ..full, tolerance: none }))

  an_exception_removes_the_tolerance(full.rule, facts_of(full))
}

// Nor is one of its shifts ever called met while a part could break it, however cheap.
pub proof fn no_part_of_an_excepted_good_is_forgiven(good: Good, shift: Shift, facts: Facts) {
  require good.could_be(facts),
    good.tolerance is some(tolerance) and is_excepted(facts.code, tolerance.exceptions)
  claim if good.meets(:shift(shift)) == :yes {
    every part in facts.parts { not breaks(part, shift, facts.code) }
  }
}

// Whether two agreements are the same, except that the first may have more exceptions, to its
// shifts or its tolerance, and a lower tolerance or none.
pub spec fn is_as_strict(strict: Agreement, lenient: Agreement) -> Bool {
  strict.members == lenient.members
    and forgives_no_more(strict.tolerance, lenient.tolerance)
    and strict.provisions.size == lenient.provisions.size
    and every at in 0..strict.provisions.size {
      strict.provisions[at].prefix == lenient.provisions[at].prefix
        and only_adds_exceptions(strict.provisions[at].rule, lenient.provisions[at].rule)
    }
}

pub spec fn forgives_no_more(strict: Tolerance?, lenient: Tolerance?) -> Bool {
  low = strict else return true
  lenient is some(high)
    and low.percent <= high.percent
    and every exception in high.exceptions.items { low.exceptions.items.has(exception) }
}

pub spec fn only_adds_exceptions(strict: Rule, lenient: Rule) -> Bool {
  match strict {
    :shift(more) => lenient is :shift(fewer)
      and more.length == fewer.length
      and every exception in fewer.exceptions.items { more.exceptions.items.has(exception) }
    :cap(percent) => lenient is :cap(same) and same == percent
    :all_of(rules) => lenient is :all_of(others)
      and rules.size == others.size
      and every at in 0..rules.size { only_adds_exceptions(rules[at], others[at]) }
    :any_of(rules) => lenient is :any_of(others)
      and rules.size == others.size
      and every at in 0..rules.size { only_adds_exceptions(rules[at], others[at]) }
  }
}

// Whether the second good is the first, with no less tolerance and no fewer originating parts.
spec fn is_no_worse(a: Good, b: Good) -> Bool {
  a.code == b.code
    and a.price == b.price
    and forgives_no_more(a.tolerance, b.tolerance)
    and a.materials.size == b.materials.size
    and every at in 0..a.materials.size {
      a.materials[at].code == b.materials[at].code
        and a.materials[at].cost == b.materials[at].cost
        and (if a.materials[at].originates == :yes { b.materials[at].originates == :yes })
    }
}

proof fn still_originates(
  item: Item,
  a: Judgment,
  strict: Agreement,
  b: Judgment,
  lenient: Agreement,
) {
  require is_as_strict(strict, lenient)
  require is_judgment_of(a, item, strict), a.is_made_under(strict)
  require is_judgment_of(b, item, lenient), b.is_made_under(lenient)
  claim if a.originates() == :yes { b.originates() == :yes }

  prove every at in 0..item.parts.size {
    a.parts[at].entry == b.parts[at].entry
      and (if a.parts[at].originates() == :yes { b.parts[at].originates() == :yes })
  } by {
    still_originates(item.parts[at], a.parts[at], strict, b.parts[at], lenient)
  }

  // A part that originated still does, so each rule that was met still is.
  prove is_no_worse(a.good, b.good)

  // Under each agreement, the verdict comes down to the rules that the item could have.
  when_the_rule_is_met(a, strict)
  when_the_rule_is_met(b, lenient)
  if meets_every_possible_rule(a.good, strict) {
    still_meets_every_rule(a.good, strict, b.good, lenient)
  }
}

spec fn meets_every_possible_rule(good: Good, agreement: Agreement) -> Bool {
  code = good.code.digits
  code.size > 0
    and (any provision in agreement.provisions { provision.prefix.digits.is_prefix_of(code) })
    and every provision in agreement.provisions {
      if may_govern(provision, code, agreement) {
        good.under(provision.prefix).surely_meets(provision.rule)
      }
    }
}

proof fn when_the_rule_is_met(judgment: Judgment, agreement: Agreement) {
  require judgment.is_made_under(agreement)
  claim (judgment.meets_rule == :yes)
    == (judgment.lookup is none or meets_every_possible_rule(judgment.good, agreement))
}

proof fn still_meets_every_rule(a: Good, strict: Agreement, b: Good, lenient: Agreement) {
  require is_as_strict(strict, lenient), is_no_worse(a, b), meets_every_possible_rule(a, strict)
  claim meets_every_possible_rule(b, lenient)

  prove every at, provision in lenient.provisions {
    if may_govern(provision, b.code.digits, lenient) {
      b.under(provision.prefix).surely_meets(provision.rule)
    }
  } by {
    still_meets(
      a.under(provision.prefix),
      strict.provisions[at].rule,
      b.under(provision.prefix),
      provision.rule,
    )
  }
}

proof fn still_meets(a: Good, strict: Rule, b: Good, lenient: Rule) {
  require is_no_worse(a, b), only_adds_exceptions(strict, lenient)
  claim if a.surely_meets(strict) { b.surely_meets(lenient) }

  if strict is :shift(more) and lenient is :shift(fewer) {
    prove every at in 0..a.materials.size {
      if a.materials[at].passes_shift(a.code, more) == :yes {
        b.materials[at].passes_shift(b.code, fewer) == :yes
      }
    }
  }

  if strict is :all_of(rules) | :any_of(rules) and lenient is :all_of(others) | :any_of(others) {
    prove every at in 0..rules.size {
      if a.surely_meets(rules[at]) { b.surely_meets(others[at]) }
    } by {
      still_meets(a, rules[at], b, others[at])
    }
  }
}

proof fn an_exception_removes_the_tolerance(rule: Rule, facts: Facts) {
  require facts.tolerance is some(tolerance) and is_excepted(facts.code, tolerance.exceptions)

  spec without = Facts { ..facts, tolerance: none }
  claim is_met(rule, facts) == is_met(rule, without)

  if rule is :all_of(rules) | :any_of(rules) {
    prove every inner in rules { is_met(inner, facts) == is_met(inner, without) } by {
      an_exception_removes_the_tolerance(inner, facts)
    }
  }
}
