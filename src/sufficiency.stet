// Proves that the needs are enough to decide the outcome of each rule that could apply.
part of needs

spec fn Doubts.includes(self, other: Doubts) -> Bool {
  (if other.own_code { @own_code })
    and (every at in other.part_codes { @part_codes.has(at) })
    and (every at in other.part_origins { @part_origins.has(at) })
}

// Whether two ways that a good could turn out agree on all that's in doubt.
spec fn Doubts.are_answered_alike(self, good: Good, a: Facts, b: Facts) -> Bool {
  good.could_be(a)
    and good.could_be(b)
    and (if @own_code { a.code == b.code })
    and every at in 0..good.materials.size {
      (if @part_codes.has(at) { a.parts[at].code == b.parts[at].code })
        and (if @part_origins.has(at) { a.parts[at].is_originating == b.parts[at].is_originating })
    }
}

// Whether the answers to these doubts are enough to tell if the good meets the rule.
spec fn Doubts.decide(self, good: Good, rule: Rule) -> Bool {
  every a: Facts, b: Facts {
    if @are_answered_alike(good, a, b) { is_met(rule, a) == is_met(rule, b) }
  }
}

proof fn more_doubts_still_decide(fewer: Doubts, more: Doubts) {
  require more.includes(fewer)
  claim every good: Good, rule: Rule {
    if fewer.decide(good, rule) { more.decide(good, rule) }
  }
}

spec fn Doubts.cover_shift(self, good: Good, length: Size) -> Bool {
  every at, material in good.materials {
    if material.passes_shift(good.code, length) == :unknown {
      (if material.originates == :unknown { @part_origins.has(at) })
        and (if material.code.digits.size < length { @part_codes.has(at) })
        and (if good.code.digits.size < length { @own_code })
    }
  }
}

proof fn shift_is_decided(doubts: Doubts, good: Good, length: Size) {
  require doubts.cover_shift(good, length)
  claim doubts.decide(good, :shift(length))

  prove every a: Facts, b: Facts {
    if doubts.are_answered_alike(good, a, b) {
      is_met(:shift(length), a) == is_met(:shift(length), b)
    }
  } by {
    prove every at in 0..good.materials.size {
      (a.parts[at].is_originating or differ(a.parts[at].code, a.code, length))
        == (b.parts[at].is_originating or differ(b.parts[at].code, b.code, length))
    } by {
      cases good.materials[at].passes_shift(good.code, length)
    }
  }
}

// With every origin known, what decides the longest shift decides any rule.
proof fn any_rule_is_decided(doubts: Doubts, good: Good, longest: Size, rule: Rule) {
  require doubts.cover_shift(good, longest),
    doubts.cover_origins_above(good, 0),
    compares_at_most(rule, longest)
  require every at, material in good.materials {
    if material.originates == :unknown { doubts.part_origins.has(at) }
  }

  claim doubts.decide(good, rule)

  match rule {
    :shift(length) => shift_is_decided(doubts, good, length)
    :cap(percent) => cap_is_decided(doubts, good, percent, 0)
    :all_of(rules) | :any_of(rules) => {
      prove every inner in rules { doubts.decide(good, inner) } by {
        any_rule_is_decided(doubts, good, longest, inner)
      }
    }
  }
}

spec fn Doubts.cover_origins_above(self, good: Good, harmless_cost: Money) -> Bool {
  every at, material in good.materials {
    if material.originates == :unknown and material.cost > harmless_cost { @part_origins.has(at) }
  }
}

spec fn cheap_cost(materials: [Material], limit: Money) -> Int {
  materials.sum(material => if material.originates == :unknown and material.cost <= limit {
    material.cost.units
  } else {
    0
  })
}

// The parts that aren't asked about are free, or else they fit under the cap all together, and each
// of the others would break it alone.
proof fn cap_is_decided(doubts: Doubts, good: Good, percent: Percent, harmless_cost: Money) {
  require doubts.cover_origins_above(good, harmless_cost)
  require harmless_cost == 0
    or (harmless_cost.units + failed_cost(good.materials) == allowance(good.price, percent).units
      and cheap_cost(good.materials, harmless_cost) <= harmless_cost.units)
  claim doubts.decide(good, :cap(percent))

  prove every a: Facts, b: Facts {
    if doubts.are_answered_alike(good, a, b) {
      is_met(:cap(percent), a) == is_met(:cap(percent), b)
    }
  } by {
    foreign_costs_are_close(good.materials, a.parts, b.parts, harmless_cost)
  }
}

proof fn foreign_costs_are_close(materials: [Material], a: [Part], b: [Part], limit: Money) {
  require materials.size == a.size == b.size
  require every at, material in materials {
    a[at].cost == material.cost.units
      and b[at].cost == material.cost.units
      and allows(material.originates, a[at].is_originating)
      and allows(material.originates, b[at].is_originating)
      and (if material.cost > limit { a[at].is_originating == b[at].is_originating })
  }

  spec least = failed_cost(materials)
  claim foreign_cost(a) >= least and foreign_cost(b) >= least
  claim if limit == 0 { foreign_cost(a) == foreign_cost(b) }
  claim max(foreign_cost(a), foreign_cost(b)) <= least + cheap_cost(materials, limit)
    or min(foreign_cost(a), foreign_cost(b)) > least + limit.units

  last = materials.size - 1
  if last >= 0 {
    foreign_costs_are_close(materials[..last], a[..last], b[..last], limit)
  }
}
