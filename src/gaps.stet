// What it means for a fact to be missing, and for a list of them to be enough. Like meaning.stet,
// this mustn't call the code that it checks.
import ./agreement { Agreement }
import ./bill { Item }
import ./judgment { Judgment, is_judgment_of }
import ./meaning {
  Complete, compares_at_most, facts_of, fills_in, governs, is_met, is_too_short_to_choose,
  may_govern, qualifies, reads_at_most, tolerance_wants_digits,
}
import ./needs { Need }

// Whether a need is a fact that's missing from this item or from something in it. Each assembly on
// the way down to it has to be undetermined, so it's never inside one that's absorbed.
pub spec fn is_open_gap(need: Need, item: Judgment, agreement: Agreement) -> Bool {
  item.originates() == :unknown
    and (is_own_gap(need, item, agreement) or any part in item.parts {
      is_part_code_gap(need, part, item, agreement) or is_open_gap(need, part, agreement)
    })
}

pub spec fn is_own_gap(need: Need, item: Judgment, agreement: Agreement) -> Bool {
  code = item.entry.code.digits
  need.entry == item.entry and match need.fact {
    :origin => item.entry.origin is none
    :rule => item.parts.size > 0 and has_no_rule(code, agreement)
    :code => item.parts.size > 0
      and (is_too_short_to_choose(code, agreement)
        or is_too_short_to_compare(code.size, code, agreement)
        or is_too_short_for_tolerance(code, agreement))
  }
}

pub spec fn is_part_code_gap(
  need: Need,
  part: Judgment,
  assembly: Judgment,
  agreement: Agreement,
) -> Bool {
  need.entry == part.entry
    and need.fact == :code
    and part.originates() != :yes
    and is_too_short_to_read(part.entry.code.digits.size, assembly.entry.code.digits, agreement)
}

// Whether no rule covers a code, whatever its further digits are.
pub spec fn has_no_rule(code: [u8], agreement: Agreement) -> Bool {
  not is_too_short_to_choose(code, agreement)
    and every provision in agreement.provisions { not provision.prefix.digits.is_prefix_of(code) }
}

// Whether a rule that may apply to an assembly compares more than `size` digits. Any shift rule
// would compare one.
pub spec fn is_too_short_to_compare(size: Int, assembly_code: [u8], agreement: Agreement) -> Bool {
  size == 0 or any provision in agreement.provisions {
    may_govern(provision, assembly_code, agreement) and not compares_at_most(provision.rule, size)
  }
}

// The same for the code of one of its parts, which an exception may look at too.
pub spec fn is_too_short_to_read(size: Int, assembly_code: [u8], agreement: Agreement) -> Bool {
  size == 0 or any provision in agreement.provisions {
    may_govern(provision, assembly_code, agreement) and not reads_at_most(provision.rule, size)
  }
}

// Whether an assembly's rule has a shift, and its code can't tell if that has the tolerance.
pub spec fn is_too_short_for_tolerance(code: [u8], agreement: Agreement) -> Bool {
  any provision in agreement.provisions {
    governs(provision, code, agreement)
      and tolerance_wants_digits(provision.rule, code, agreement.tolerance)
  }
}

// Whether any two ways of filling the gaps that have different outcomes differ in one of the needs.
pub spec fn are_enough(needs: [Need], judgment: Judgment, agreement: Agreement) -> Bool {
  every item: Item, a: Complete, b: Complete {
    if is_judgment_of(judgment, item, agreement)
        and fills_in(a, item, agreement)
        and fills_in(b, item, agreement)
        and qualifies(a) != qualifies(b) {
      any need in needs { differ_in(need, item, a, b, agreement) }
    }
  }
}

// Whether two ways of filling an item's gaps give different answers to a need, at any depth.
pub spec fn differ_in(
  need: Need,
  item: Item,
  a: Complete,
  b: Complete,
  agreement: Agreement,
) -> Bool {
  differ_in_own(need, item, a, b, agreement)
    or (a.parts.size == b.parts.size == item.parts.size and any at in 0..item.parts.size {
      differ_in(need, item.parts[at], a.parts[at], b.parts[at], agreement)
    })
}

// A rule that's still to be written could ask for anything, so its answer is whether it's met. The
// digits that would choose a rule may lead to such a one too.
pub spec fn differ_in_own(
  need: Need,
  item: Item,
  a: Complete,
  b: Complete,
  agreement: Agreement,
) -> Bool {
  differ_in_unwritten_rule = is_met(a.rule, facts_of(a)) != is_met(b.rule, facts_of(b))
    and every provision in agreement.provisions { not governs(provision, a.code, agreement) }
  need.entry == item.entry and match need.fact {
    :origin => a.is_from_member != b.is_from_member
    :rule => differ_in_unwritten_rule
    :code => a.code != b.code
      or (differ_in_unwritten_rule and is_too_short_to_choose(item.entry.code.digits, agreement))
  }
}
