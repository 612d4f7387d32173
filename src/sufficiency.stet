// Proves that the needs are enough to decide the outcome: first for one rule, and then for a bill.
part of needs

spec fn Doubts.includes(self, other: Doubts) -> Bool {
  (if other.own_code { @own_code })
    and (every at in other.part_codes { @part_codes.has(at) })
    and (every at in other.part_origins { @part_origins.has(at) })
}

// Whether two ways that a good could turn out agree on all that's in doubt.
spec fn Doubts.are_answered_alike(self, good: Good, a: Facts, b: Facts) -> Bool {
  good.could_be(a)
    and good.could_be(b)
    and (if @own_code { a.code == b.code })
    and every at in 0..good.materials.size {
      (if @part_codes.has(at) { a.parts[at].code == b.parts[at].code })
        and (if @part_origins.has(at) { a.parts[at].is_originating == b.parts[at].is_originating })
    }
}

// Whether the answers to these doubts are enough to tell if the good meets the rule.
spec fn Doubts.decide(self, good: Good, rule: Rule) -> Bool {
  every a: Facts, b: Facts {
    if @are_answered_alike(good, a, b) { is_met(rule, a) == is_met(rule, b) }
  }
}

proof fn more_doubts_still_decide(fewer: Doubts, more: Doubts) {
  require more.includes(fewer)
  claim every good: Good, rule: Rule {
    if fewer.decide(good, rule) { more.decide(good, rule) }
  }
}

spec fn Doubts.cover_shift(self, good: Good, shift: Shift) -> Bool {
  every at, material in good.materials {
    if material.passes_shift(good.code, shift) == :unknown {
      (if material.originates == :unknown { @part_origins.has(at) })
        and (if shift.admits(material.code, good.code) == :unknown {
          (if shift.exceptions.covers(material.code) == :unknown { @part_codes.has(at) })
            and (if material.code.differs_from(good.code, shift.length) == :unknown {
              (if material.code.digits.size < shift.length { @part_codes.has(at) })
                and (if good.code.digits.size < shift.length { @own_code })
            })
        })
    }
  }
}

// Whether it will be known if the good has the tolerance, or else that could forgive no part.
spec fn Doubts.cover_tolerance(self, good: Good, shift: Shift) -> Bool {
  tolerance = good.tolerance else return true
  @own_code
    or tolerance.exceptions.covers(good.code) != :unknown
    or every material in good.materials {
      material.passes_shift(good.code, shift) == :yes
        or material.cost.units * 10_000 > good.price.units * tolerance.percent.units
    }
}

proof fn shift_is_decided(doubts: Doubts, good: Good, shift: Shift) {
  require doubts.cover_shift(good, shift), doubts.cover_tolerance(good, shift)
  claim doubts.decide(good, :shift(shift))

  prove every a: Facts, b: Facts {
    if doubts.are_answered_alike(good, a, b) {
      is_met(:shift(shift), a) == is_met(:shift(shift), b)
    }
  } by {
    prove every at in 0..good.materials.size {
      a.parts[at].cost == b.parts[at].cost
        and breaks(a.parts[at], shift, a.code) == breaks(b.parts[at], shift, b.code)
    }
  }
}

// With every origin and the good's own code known, what decides the longest shift and the
// exceptions decides any rule.
proof fn any_rule_is_decided(doubts: Doubts, good: Good, longest: ShiftLength, rule: Rule) {
  require doubts.own_code,
    doubts.cover_shift(good, Shift { length: longest }),
    compares_at_most(rule, longest)
  require every at, material in good.materials {
    if material.originates == :unknown { doubts.part_origins.has(at) }
  }

  require every at, material in good.materials {
    material.originates == :yes
      or doubts.part_codes.has(at)
      or are_exceptions_settled(rule, material.code, good.code)
  }

  claim doubts.decide(good, rule)

  match rule {
    :shift(shift) => shift_is_decided(doubts, good, shift)
    :cap(percent) => cap_is_decided(doubts, good, percent, 0)
    :all_of(rules) | :any_of(rules) => {
      prove every inner in rules { doubts.decide(good, inner) } by {
        any_rule_is_decided(doubts, good, longest, inner)
      }
    }
  }
}

spec fn Doubts.cover_origins_above(self, good: Good, harmless_cost: Money) -> Bool {
  every at, material in good.materials {
    if material.originates == :unknown and material.cost > harmless_cost { @part_origins.has(at) }
  }
}

spec fn cheap_cost(materials: [Material], limit: Money) -> Int {
  materials.sum(material => if material.originates == :unknown and material.cost <= limit {
    material.cost.units
  } else {
    0
  })
}

// The parts that aren't asked about are free, or else they fit under the cap all together, and each
// of the others would break it alone.
proof fn cap_is_decided(doubts: Doubts, good: Good, percent: Percent, harmless_cost: Money) {
  require doubts.cover_origins_above(good, harmless_cost)
  require harmless_cost == 0
    or (harmless_cost.units + failed_cost(good.materials) == allowance(good.price, percent).units
      and cheap_cost(good.materials, harmless_cost) <= harmless_cost.units)
  claim doubts.decide(good, :cap(percent))

  prove every a: Facts, b: Facts {
    if doubts.are_answered_alike(good, a, b) {
      is_met(:cap(percent), a) == is_met(:cap(percent), b)
    }
  } by {
    foreign_costs_are_close(good.materials, a.parts, b.parts, harmless_cost)
  }
}

proof fn foreign_costs_are_close(materials: [Material], a: [Part], b: [Part], limit: Money) {
  require materials.size == a.size == b.size
  require every at, material in materials {
    a[at].cost == material.cost.units
      and b[at].cost == material.cost.units
      and allows(material.originates, a[at].is_originating)
      and allows(material.originates, b[at].is_originating)
      and (if material.cost > limit { a[at].is_originating == b[at].is_originating })
  }

  spec least = failed_cost(materials)
  claim foreign_cost(a) >= least and foreign_cost(b) >= least
  claim if limit == 0 { foreign_cost(a) == foreign_cost(b) }
  claim max(foreign_cost(a), foreign_cost(b)) <= least + cheap_cost(materials, limit)
    or min(foreign_cost(a), foreign_cost(b)) > least + limit.units

  last = materials.size - 1
  if last >= 0 {
    foreign_costs_are_close(materials[..last], a[..last], b[..last], limit)
  }
}

// Whether these doubts settle which rule applies, and decide each one that could.
spec fn Doubts.cover_every_rule(self, good: Good, agreement: Agreement) -> Bool {
  code = good.code.digits
  (if is_too_short_to_choose(code, agreement) { @own_code })
    and (if has_no_rule(code, agreement) { @own_rule })
    and every provision in agreement.provisions {
      if may_govern(provision, code, agreement) {
        @decide(good.under(provision.prefix), provision.rule)
      }
    }
}

spec fn Doubts.are_asked_of_item(self, needs: [Need], item: Judgment) -> Bool {
  (if @own_code { needs.has(Need { fact: :code, entry: item.entry }) })
    and (if @own_rule { needs.has(Need { fact: :rule, entry: item.entry }) })
    and (if item.entry.origin is none { needs.has(Need { fact: :origin, entry: item.entry }) })
}

spec fn Doubts.are_asked_of_part(
  self,
  needs: [Need],
  at: Int,
  part: Judgment,
  agreement: Agreement,
) -> Bool {
  (if @part_codes.has(at) { needs.has(Need { fact: :code, entry: part.entry }) })
    and (if @part_origins.has(at) { are_enough(needs, part, agreement) })
}

proof fn more_needs_are_enough(fewer: [Need], more: [Need], agreement: Agreement) {
  require every need in fewer { more.has(need) }
  claim every judgment: Judgment {
    if are_enough(fewer, judgment, agreement) { are_enough(more, judgment, agreement) }
  }
}

proof fn asking_is_enough(doubts: Doubts, needs: [Need], judgment: Judgment, agreement: Agreement) {
  require judgment.is_made_under(agreement)
  require if judgment.meets_rule == :unknown { doubts.cover_every_rule(judgment.good, agreement) }
  require doubts.are_asked_of_item(needs, judgment)
  require every at, part in judgment.parts { doubts.are_asked_of_part(needs, at, part, agreement) }
  claim are_enough(needs, judgment, agreement)

  prove every item: Item, a: Complete, b: Complete {
    if is_judgment_of(judgment, item, agreement)
        and fills_in(a, item, agreement)
        and fills_in(b, item, agreement)
        and every need in needs { not differ_in(need, item, a, b, agreement) } {
      qualifies(a) == qualifies(b)
    }
  } by {
    filling_fits(judgment, item, a, agreement)
    filling_fits(judgment, item, b, agreement)
    prove every need in needs { not differ_in_own(need, item, a, b, agreement) }
    prove every at in 0..item.parts.size {
      if doubts.part_codes.has(at) { a.parts[at].code == b.parts[at].code }
    } by {
      spec need = Need { fact: :code, entry: item.parts[at].entry }
      prove needs.has(need)
      prove not differ_in(need, item.parts[at], a.parts[at], b.parts[at], agreement)
    }

    prove every at in 0..item.parts.size {
      if doubts.part_origins.has(at) { qualifies(a.parts[at]) == qualifies(b.parts[at]) }
    } by {
      prove are_enough(needs, judgment.parts[at], agreement)
      prove every need in needs {
        not differ_in(need, item.parts[at], a.parts[at], b.parts[at], agreement)
      }
    }

    // So the two agree on all that's in doubt, which decides whichever rule applies.
    prove doubts.are_answered_alike(judgment.good, facts_of(a), facts_of(b))
    prove if judgment.meets_rule == :unknown {
      is_met(a.rule, facts_of(a)) == is_met(b.rule, facts_of(b))
    } by {
      prove every provision in agreement.provisions {
        if governs(provision, a.code, agreement) {
          is_met(a.rule, facts_of(a)) == is_met(b.rule, facts_of(b))
        }
      } by {
        prove may_govern(provision, item.entry.code.digits, agreement)
        prove governs(provision, b.code, agreement)
        prove doubts.are_answered_alike(
          judgment.good.under(provision.prefix),
          facts_of(a),
          facts_of(b),
        )
      }

      a_covered_code_is_governed(a.code, agreement)
    }
  }
}

proof fn filling_fits(judgment: Judgment, item: Item, full: Complete, agreement: Agreement) {
  require judgment.is_made_under(agreement), is_judgment_of(judgment, item, agreement)
  require fills_in(full, item, agreement)
  claim judgment.good.could_be(facts_of(full))
  claim allows(judgment.meets_rule, is_met(full.rule, facts_of(full)))

  prove judgment.good.could_be(facts_of(full))

  a_covered_code_is_governed(full.code, agreement)
  if judgment.lookup is none { originating_parts_meet_any_rule(full.rule, facts_of(full)) }
}
