// Judges each subassembly of a bill, and then the product.
import ./agreement { Agreement, Lookup }
import ./answer { Answer, both, consensus }
import ./bill { Entry, Item }
import ./good { Good, Material }
import ./meaning {
  Complete, Facts, a_covered_code_is_governed, allows, facts_of, fills_in, governs, has_no_gaps,
  is_met, may_govern, originating_parts_meet_any_rule, qualifies,
}

// Whether an item originates, and the facts that led to that answer.
pub data Judgment {
  entry: Entry,
  parts: List<Judgment>,
  good: Good,
  lookup: Lookup?,  // This is none if no part can be non-originating, since any rule is then met.
  is_from_member: Answer,
  meets_rule: Answer,
}

pub fn Judgment.originates(self) -> Answer { both(@is_from_member, @meets_rule) }

// An item goes into its parent whole, under its own code and at its own cost. So a subassembly
// that qualifies is absorbed, and one that fails is non-originating in full.
pub fn Judgment.material(self) -> Material {
  Material { code: @entry.code, cost: @entry.cost, originates: @originates() }
}

// Whether a definite verdict is the right one, however the gaps are filled.
pub spec fn is_sound(judgment: Judgment, item: Item, agreement: Agreement) -> Bool {
  judgment.entry == item.entry and every full: Complete {
    if fills_in(full, item, agreement) { allows(judgment.originates(), qualifies(full)) }
  }
}

// Whether there's a definite verdict if nothing is missing.
pub spec fn is_decisive(judgment: Judgment, item: Item, agreement: Agreement) -> Bool {
  if has_no_gaps(item, agreement) { judgment.originates() != :unknown }
}

// Whether this is the judgment of `item` all the way down. The report shows every level of it.
pub spec fn is_judgment_of(judgment: Judgment, item: Item, agreement: Agreement) -> Bool {
  is_sound(judgment, item, agreement)
    and is_decisive(judgment, item, agreement)
    and judgment.parts.size == item.parts.size
    and every at in 0..item.parts.size {
      is_judgment_of(judgment.parts[at], item.parts[at], agreement)
    }
}

// Whether each level's answers follow from the level below.
pub spec fn Judgment.is_made_under(self, agreement: Agreement) -> Bool {
  @sees_only_direct_parts()
    and @follows(agreement)
    and every part in @parts { part.is_made_under(agreement) }
}

// Whether the good that the rule looks at has each direct part once, and nothing else.
pub spec fn Judgment.sees_only_direct_parts(self) -> Bool {
  @good.code == @entry.code
    and @good.price == @entry.cost
    and @good.materials.size == @parts.size
    and every at, part in @parts {
      @good.materials[at].code == part.entry.code
        and @good.materials[at].cost == part.entry.cost
        and @good.materials[at].originates == part.originates()
    }
}

// Whether the answers come from the agreement, the item's own row and its good, and nothing else.
pub spec fn Judgment.follows(self, agreement: Agreement) -> Bool {
  @is_from_member == agreement.is_member(@entry.origin)
    and @good.tolerance == agreement.tolerance
    and (@lookup is none) == (every material in @good.materials { material.originates == :yes })
    and (if @lookup is some(lookup) {
      agreement.look_up(@entry.code) returns _ and agreement.look_up(@entry.code) == lookup
    })
    and match @lookup {
      none => @meets_rule == :yes
      some(:found(provision)) =>
        @good.meets(provision.rule) returns _ and @good.meets(provision.rule) == @meets_rule
      some(:several) => meets_whichever_applies(@good, agreement) returns _
        and meets_whichever_applies(@good, agreement) == @meets_rule
      some(:needs_code | :needs_rule) => @meets_rule == :unknown
    }
}

// costs.stet, absorption.stet and leniency.stet prove more about the result, from these two claims.
pub fn judge(item: Item, agreement: Agreement) -> Judgment {
  claim is_judgment_of(result, item, agreement)
  claim result.is_made_under(agreement)

  var parts = List<Judgment>()
  for done, part in item.parts {
    invariant parts.size == done

    // The proof is an induction: the claims already hold of each part that's been judged.
    invariant every at in 0..done { is_judgment_of(parts[at], item.parts[at], agreement) }

    parts.push(judge(part, agreement))
  }

  entry = item.entry
  good = Good {
    code: entry.code,
    price: entry.cost,
    materials: parts.map(part => part.material()),
    tolerance: agreement.tolerance,
  }

  is_rule_needed = good.materials.any(material => material.originates != :yes)
  lookup: Lookup? = if is_rule_needed { agreement.look_up(entry.code) } else { none }
  meets_rule: Answer = match lookup {
    none => :yes
    some(:found(provision)) => good.meets(provision.rule)
    some(:several) => meets_whichever_applies(good, agreement)
    some(:needs_code | :needs_rule) => :unknown
  }

  is_from_member = agreement.is_member(entry.origin)
  prove every full: Complete {
    if fills_in(full, item, agreement) { allows(both(is_from_member, meets_rule), qualifies(full)) }
  } by {
    spec facts = facts_of(full)
    prove good.could_be(facts)
    a_covered_code_is_governed(full.code, agreement)
    prove if not is_rule_needed { is_met(full.rule, facts) } by {
      originating_parts_meet_any_rule(full.rule, facts)
    }
  }

  prove if has_no_gaps(item, agreement) { meets_rule != :unknown }

  Judgment { entry, parts, good, lookup, is_from_member, meets_rule }
}

// Which rule applies can't change the outcome if the good meets them all, or fails them all.
fn meets_whichever_applies(good: Good, agreement: Agreement) -> Answer {
  claim every facts: Facts {
    every provision in agreement.provisions {
      if good.could_be(facts) and governs(provision, facts.code, agreement) {
        allows(result, is_met(provision.rule, facts))
      }
    }
  }

  claim if any provision in agreement.provisions {
    may_govern(provision, good.code.digits, agreement)
  } {
    (result == :yes) == every provision in agreement.provisions {
      if may_govern(provision, good.code.digits, agreement) {
        good.under(provision.prefix).surely_meets(provision.rule)
      }
    }
  }

  candidates = agreement.candidates(good.code)
  consensus(candidates.map(provision => good.under(provision.prefix).meets(provision.rule)))
}
