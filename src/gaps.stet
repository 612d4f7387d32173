// What it means for a fact to be missing. Like meaning.stet, this mustn't call the code that it
// checks.
import ./agreement { Agreement }
import ./judgment { Judgment }
import ./meaning { compares_at_most, is_too_short_to_choose, may_govern }
import ./needs { Need }

// Whether a need is a fact that's missing from this item or from something in it. Each assembly on
// the way down to it has to be undetermined, so it's never inside one that's absorbed.
pub spec fn is_open_gap(need: Need, item: Judgment, agreement: Agreement) -> Bool {
  item.originates() == :unknown
    and (is_own_gap(need, item, agreement) or any part in item.parts {
      is_part_code_gap(need, part, item, agreement) or is_open_gap(need, part, agreement)
    })
}

pub spec fn is_own_gap(need: Need, item: Judgment, agreement: Agreement) -> Bool {
  code = item.entry.code.digits
  need.entry == item.entry and match need.fact {
    :origin => item.entry.origin is none
    :rule => item.parts.size > 0 and has_no_rule(code, agreement)
    :code => item.parts.size > 0
      and (is_too_short_to_choose(code, agreement)
        or is_too_short_to_compare(code.size, code, agreement))
  }
}

pub spec fn is_part_code_gap(
  need: Need,
  part: Judgment,
  assembly: Judgment,
  agreement: Agreement,
) -> Bool {
  need.entry == part.entry
    and need.fact == :code
    and part.originates() != :yes
    and is_too_short_to_compare(part.entry.code.digits.size, assembly.entry.code.digits, agreement)
}

// Whether no rule covers a code, whatever its further digits are.
pub spec fn has_no_rule(code: [u8], agreement: Agreement) -> Bool {
  not is_too_short_to_choose(code, agreement)
    and every provision in agreement.provisions { not provision.prefix.digits.is_prefix_of(code) }
}

// Whether a rule that may apply to an assembly compares more than `size` digits. Any shift rule
// would compare one.
pub spec fn is_too_short_to_compare(size: Int, assembly_code: [u8], agreement: Agreement) -> Bool {
  size == 0 or any provision in agreement.provisions {
    may_govern(provision, assembly_code, agreement) and not compares_at_most(provision.rule, size)
  }
}
