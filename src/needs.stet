// Finds the missing facts that an undetermined verdict depends on.
part sufficiency

import ./agreement { Agreement }
import ./bill { Entry, Item }
import ./gaps {
  are_enough, differ_in, differ_in_own, has_no_rule, is_open_gap, is_too_short_for_tolerance,
  is_too_short_to_compare, is_too_short_to_read,
}
import ./good { Good, Material, failed_cost }
import ./judgment { Judgment, is_judgment_of }
import ./meaning {
  Complete, Facts, Part, a_covered_code_is_governed, allows, breaks, compares_at_most, facts_of,
  fills_in, foreign_cost, governs, is_met, is_too_short_to_choose, may_govern,
  originating_parts_meet_any_rule, qualifies, reads_at_most, tolerance_wants_digits,
}
import ./money { Money, Percent, allowance }
import ./rule { Rule, Shift, ShiftLength, are_exceptions_settled }

pub type Fact = code | origin | rule

pub data Need { fact: Fact, entry: Entry }

// What leaves one good's rule open. The sets hold positions among its materials.
type Doubts {
  own_code: Bool = false,
  own_rule: Bool = false,
  part_codes: Set<Int> = Set(),
  part_origins: Set<Int> = Set(),
}

// Whether these doubts lead to no question at all.
spec fn Doubts.asks_nothing(self, good: Good) -> Bool {
  not @own_code and not @own_rule and every at, material in good.materials {
    not @part_codes.has(at) and not (@part_origins.has(at) and material.originates == :unknown)
  }
}

// Whether all that's been added since `before` is origins, and codes that are too short for `rule`.
spec fn Doubts.adds_only_gaps(self, before: Doubts, good: Good, rule: Rule) -> Bool {
  @own_rule == before.own_rule
    and (if @own_code {
      before.own_code
        or not compares_at_most(rule, good.code.digits.size)
        or tolerance_wants_digits(rule, good.code.digits, good.tolerance)
    })
    and every at, material in good.materials {
      if @part_codes.has(at) and not before.part_codes.has(at) {
        material.originates != :yes and not reads_at_most(rule, material.code.digits.size)
      }
    }
}

// Lists each need once, in the order of the bill.
pub fn needs_of(product: Judgment, agreement: Agreement) -> List<Need> {
  proved require product.is_made_under(agreement)
  claim result.is_empty() == (product.originates() != :unknown)
  claim every need in result { is_open_gap(need, product, agreement) }
  claim are_enough(result, product, agreement)

  var needs = Set<Need>()
  add_needs(product, agreement, edit needs)
  needs.keys()
}

fn add_needs(judgment: Judgment, agreement: Agreement, edit needs: Set<Need>) {
  proved require judgment.is_made_under(agreement)
  claim every need in old needs { needs.has(need) }
  claim are_enough(needs.keys(), judgment, agreement)
  claim needs.is_empty() == ((old needs).is_empty() and judgment.originates() != :unknown)
  claim every need in needs {
    (old needs).has(need) or is_open_gap(need, judgment, agreement)
  }

  if judgment.originates() != :unknown { return }

  entry = judgment.entry
  doubts = doubts_of(judgment, agreement)
  if doubts.own_code { needs.add(Need { fact: :code, entry }) }
  if judgment.is_from_member == :unknown { needs.add(Need { fact: :origin, entry }) }
  if doubts.own_rule { needs.add(Need { fact: :rule, entry }) }
  spec was_empty = needs.is_empty()
  for at, part in judgment.parts {
    invariant every need in needs {
      (old needs).has(need) or is_open_gap(need, judgment, agreement)
    }

    invariant if needs.is_empty() {
      was_empty and every done in 0..at {
        not doubts.part_codes.has(done)
          and not (doubts.part_origins.has(done) and judgment.parts[done].originates() == :unknown)
      }
    }

    invariant every need in old needs { needs.has(need) }
    invariant doubts.are_asked_of_item(needs.keys(), judgment)
    invariant every done in 0..at {
      doubts.are_asked_of_part(needs.keys(), done, judgment.parts[done], agreement)
    }

    spec before = needs.keys()
    if doubts.part_codes.has(at) { needs.add(Need { fact: :code, entry: part.entry }) }
    if doubts.part_origins.has(at) { add_needs(part, agreement, edit needs) }
    proof more_needs_are_enough(before, needs.keys(), agreement)
  }

  proof asking_is_enough(doubts, needs.keys(), judgment, agreement)
}

fn doubts_of(judgment: Judgment, agreement: Agreement) -> Doubts {
  proved require judgment.is_made_under(agreement)
  spec code = judgment.entry.code.digits
  claim if judgment.meets_rule == :unknown { not result.asks_nothing(judgment.good) }
  claim if result.own_code or result.own_rule { judgment.parts.size > 0 }
  claim if result.own_rule { has_no_rule(code, agreement) }
  claim if result.own_code {
    is_too_short_to_choose(code, agreement)
      or is_too_short_to_compare(code.size, code, agreement)
      or is_too_short_for_tolerance(code, agreement)
  }

  claim every at, material in judgment.good.materials {
    if result.part_codes.has(at) {
      material.originates != :yes
        and is_too_short_to_read(material.code.digits.size, code, agreement)
    }
  }

  claim if judgment.meets_rule == :unknown { result.cover_every_rule(judgment.good, agreement) }

  match judgment.lookup {
    none => Doubts {}
    some(:needs_code) => Doubts {
      ..doubts_under_any_rule(judgment.good, agreement),
      own_code: true,
    }
    some(:needs_rule) => Doubts {
      ..doubts_under_any_rule(judgment.good, agreement),
      own_rule: true,
    }
    some(:found(provision)) => {
      var doubts = Doubts {}
      doubts.add_rule(judgment.good, provision.rule)
      doubts
    }
    some(:several) => {
      if judgment.meets_rule != :unknown { return Doubts {} }

      var doubts = Doubts { own_code: true }
      candidates = agreement.candidates(judgment.good.code)
      for at, provision in candidates {
        invariant every done in candidates[..at] {
          doubts.decide(judgment.good.under(done.prefix), done.rule)
        }

        doubts.add_rule(judgment.good.under(provision.prefix), provision.rule)
      }

      doubts
    }
  }
}

// A rule that isn't known yet could ask about any part that may be non-originating.
fn doubts_under_any_rule(good: Good, agreement: Agreement) -> Doubts {
  // It takes more of the good's own code to reach one of these rules, so the caller asks for that.
  claim every provision in agreement.provisions {
    if good.code.digits.is_prefix_of(provision.prefix.digits) {
      Doubts { ..result, own_code: true }.decide(good, provision.rule)
    }
  } by {
    spec asked = Doubts { ..result, own_code: true }
    spec longest = agreement.longest_shift_below(good.code)
    prove result.cover_shift(good, Shift { length: longest })
    prove every at, material in good.materials {
      material.originates == :yes
        or result.part_codes.has(at)
        or are_exceptions_settled(provision.rule, material.code, good.code)
    }

    any_rule_is_decided(asked, good, longest, provision.rule)
  }

  claim every at, material in good.materials {
    if result.part_codes.has(at) {
      material.originates != :yes
        and is_too_short_to_read(material.code.digits.size, good.code.digits, agreement)
    }
  }

  var doubts = Doubts {}
  doubts.add_shift(good, Shift { length: agreement.longest_shift_below(good.code) })
  spec shifted = doubts
  for at, material in good.materials {
    invariant doubts.includes(shifted)
    invariant every done in 0..at {
      good.materials[done].originates == :yes
        or doubts.part_codes.has(done)
        or agreement.has_settled_exceptions_below(good.code, good.materials[done].code)
    }

    if material.originates == :unknown { doubts.part_origins.add(at) }
    if material.originates != :yes
        and agreement.has_open_exception_below(good.code, material.code) {
      doubts.part_codes.add(at)
    }
  }

  doubts
}

fn Doubts.add_rule(edit self, good: Good, rule: Rule) {
  claim @includes(old self) and @decide(good, rule)
  claim @adds_only_gaps(old self, good, rule)
  claim if @asks_nothing(good) {
    (old self).asks_nothing(good) and good.meets(rule) != :unknown
  }

  if good.meets(rule) != :unknown { return }

  match rule {
    :shift(shift) => {
      @add_shift(good, shift)
      if may_turn_on_tolerance(good, shift) { @own_code = true }
      proof shift_is_decided(self, good, shift)
    }
    :cap(percent) => @add_cap(good, percent)
    :all_of(rules) | :any_of(rules) => for at, inner in rules {
      invariant @includes(old self)
      invariant every done in 0..at { @decide(good, rules[done]) }
      invariant if @asks_nothing(good) {
        (old self).asks_nothing(good)
          and every done in 0..at { good.meets(rules[done]) != :unknown }
      }

      spec before = self
      @add_rule(good, inner)
      proof more_doubts_still_decide(before, self)
    }
  }
}

fn Doubts.add_shift(edit self, good: Good, shift: Shift) {
  claim @includes(old self) and @cover_shift(good, shift)
  claim @adds_only_gaps(old self, good, :shift(shift))
  claim if @asks_nothing(good) {
    (old self).asks_nothing(good)
      and every material in good.materials { material.passes_shift(good.code, shift) != :unknown }
  }

  for at, material in good.materials {
    if material.passes_shift(good.code, shift) != :unknown { continue }
    if material.originates == :unknown { @part_origins.add(at) }

    // No further digits could clear a code that surely breaks the shift for one reason.
    if shift.admits(material.code, good.code) == :no { continue }
    if shift.exceptions.covers(material.code) == :unknown { @part_codes.add(at) }
    if material.code.differs_from(good.code, shift.length) == :unknown {
      if material.code.digits.size < shift.length { @part_codes.add(at) }
      if good.code.digits.size < shift.length { @own_code = true }
    }
  }
}

// Whether an open shift takes more of the good's own digits, to tell if it has the tolerance. That
// can't matter if each part that may break the shift would exceed the tolerance alone.
fn may_turn_on_tolerance(good: Good, shift: Shift) -> Bool {
  tolerance = good.tolerance else return false
  if tolerance.exceptions.covers(good.code) != :unknown { return false }

  allowed = allowance(good.price, tolerance.percent)
  good.materials.any(
    material => material.cost <= allowed and material.passes_shift(good.code, shift) != :yes
  )
}

// If the cheap parts in doubt fit under the cap all together, only a part that would break the cap
// alone can matter. Ruling out every part that can't matter would be a subset-sum problem.
fn Doubts.add_cap(edit self, good: Good, percent: Percent) {
  proved require good.meets(:cap(percent)) == :unknown
  claim @includes(old self) and @decide(good, :cap(percent))
  claim not @asks_nothing(good)

  room = allowance(good.price, percent) - good.foreign_cost().least
  cheap =
    good.materials.filter(material => material.originates == :unknown and material.cost <= room)
  harmless_cost = if cheap.sum(material => material.cost) <= room { room } else { 0 }

  // The cap is open, so the parts in doubt can't all be harmless.
  prove any material in good.materials {
    material.originates == :unknown and material.cost > harmless_cost
  }

  for at, material in good.materials {
    invariant every done in 0..at {
      if good.materials[done].originates == :unknown and good.materials[done].cost > harmless_cost {
        @part_origins.has(done)
      }
    }

    if material.originates == :unknown and material.cost > harmless_cost { @part_origins.add(at) }
  }

  proof cap_is_decided(self, good, percent, harmless_cost)
}
