// Proves that nothing inside an absorbed subassembly reaches the verdict or the needs, however deep
// in the bill it is. meaning.stet proves the like of the definition, and this is about the program.
import ./agreement { Agreement }
import ./bill { Entry, Item }
import ./gaps { is_open_gap }
import ./judgment { Judgment, is_judgment_of, judge }
import ./meaning { has_usable_rule }
import ./needs { Need, needs_of }

// Two bills get the same verdict if they differ only inside subassemblies that qualify in both.
pub proof fn contents_never_change_the_verdict(a: Item, b: Item, agreement: Agreement) {
  claim if are_alike_outside_absorbed(judge(a, agreement), judge(b, agreement)) {
    judge(a, agreement).originates() == judge(b, agreement).originates()
  } by {
    alike_judgments_agree(judge(a, agreement), judge(b, agreement), agreement)
  }
}

// A gap inside a subassembly that qualifies can't leave the product undetermined.
pub proof fn gaps_never_leave_it_undetermined(product: Item, agreement: Agreement) {
  claim if has_no_gaps_outside_absorbed(judge(product, agreement), product, agreement) {
    judge(product, agreement).originates() != :unknown
  } by {
    outside_gaps_decide(judge(product, agreement), product, agreement)
  }
}

// Nothing is asked about a subassembly that qualifies, or about anything in it.
pub proof fn gaps_are_never_asked_for(product: Judgment, agreement: Agreement) {
  require product.is_made_under(agreement)
  claim every need in needs_of(product, agreement) { is_outside_absorbed(need.entry, product) } by {
    open_gaps_are_outside(need, product, agreement)
  }
}

// Names and lines may differ anywhere, since a longer subassembly moves the rows below it.
spec fn are_alike_outside_absorbed(a: Judgment, b: Judgment) -> Bool {
  a.entry.code == b.entry.code
    and a.entry.origin == b.entry.origin
    and a.entry.cost == b.entry.cost
    and ((a.originates() == :yes and b.originates() == :yes)
      or (a.parts.size == b.parts.size
        and every at in 0..a.parts.size { are_alike_outside_absorbed(a.parts[at], b.parts[at]) }))
}

spec fn has_no_gaps_outside_absorbed(judgment: Judgment, item: Item, agreement: Agreement) -> Bool {
  item.entry.origin is not none
    and (item.parts.size == 0 or has_usable_rule(item, agreement))
    and judgment.parts.size == item.parts.size
    and every at, part in judgment.parts {
      part.originates() == :yes or has_no_gaps_outside_absorbed(part, item.parts[at], agreement)
    }
}

spec fn is_outside_absorbed(entry: Entry, item: Judgment) -> Bool {
  item.originates() != :yes
    and (entry == item.entry or any part in item.parts { is_outside_absorbed(entry, part) })
}

proof fn alike_judgments_agree(a: Judgment, b: Judgment, agreement: Agreement) {
  require a.is_made_under(agreement), b.is_made_under(agreement), are_alike_outside_absorbed(a, b)
  claim a.originates() == b.originates()

  if a.originates() != :yes or b.originates() != :yes {
    prove every at in 0..a.parts.size { a.good.materials[at] == b.good.materials[at] } by {
      alike_judgments_agree(a.parts[at], b.parts[at], agreement)
    }
  }
}

proof fn outside_gaps_decide(judgment: Judgment, item: Item, agreement: Agreement) {
  require is_judgment_of(judgment, item, agreement), judgment.is_made_under(agreement)
  require has_no_gaps_outside_absorbed(judgment, item, agreement)
  claim judgment.originates() != :unknown

  prove every at, part in judgment.parts {
    part.originates() != :unknown and part.entry == item.parts[at].entry
  } by {
    if part.originates() != :yes { outside_gaps_decide(part, item.parts[at], agreement) }
  }
}

proof fn open_gaps_are_outside(need: Need, item: Judgment, agreement: Agreement) {
  claim if is_open_gap(need, item, agreement) { is_outside_absorbed(need.entry, item) }

  prove every part in item.parts {
    if is_open_gap(need, part, agreement) { is_outside_absorbed(need.entry, part) }
  } by {
    open_gaps_are_outside(need, part, agreement)
  }
}
