// Proves that the costs which count against an assembly are neither doubled nor hidden. `judge`
// claims what these lemmas require, at every level of the bill.
import ./agreement { Agreement }
import ./answer { Answer }
import ./bill { Item, total_cost }
import ./good { Material, doubted_cost, failed_cost }
import ./judgment { Judgment, is_judgment_of }

// The total of the parts that the report lists with one status.
pub spec fn cost_with(status: Answer, parts: [Judgment]) -> Int {
  parts.sum(part => if part.originates() == status { part.entry.cost.units } else { 0 })
}

// A value rule looks at the totals of the parts that are listed.
pub proof fn rule_sees_listed_costs(materials: [Material], parts: [Judgment]) {
  require materials.size == parts.size
  require every at, part in parts {
    materials[at].cost == part.entry.cost and materials[at].originates == part.originates()
  }

  claim failed_cost(materials) == cost_with(:no, parts)
  claim doubted_cost(materials) == cost_with(:no, parts) + cost_with(:unknown, parts)

  last = parts.size - 1
  if last >= 0 { rule_sees_listed_costs(materials[..last], parts[..last]) }
}

// Each direct part's cost is in just one of the three totals. With the lemma above, that means that
// it's either originating or may count against a value rule, and never both.
pub proof fn no_cost_is_doubled(judgment: Judgment, item: Item, agreement: Agreement) {
  require is_judgment_of(judgment, item, agreement)
  claim cost_with(:yes, judgment.parts)
      + cost_with(:no, judgment.parts)
      + cost_with(:unknown, judgment.parts)
    == total_cost(item.parts)
}

// What may count against an assembly covers every bought part, at any depth, that may be foreign
// and isn't absorbed. This is why a subassembly mustn't cost less than its parts.
pub proof fn no_cost_is_hidden(judgment: Judgment, item: Item, agreement: Agreement) {
  require is_judgment_of(judgment, item, agreement)
  claim judgment.parts.sum(part => unabsorbed_cost(part))
    <= cost_with(:no, judgment.parts) + cost_with(:unknown, judgment.parts)

  prove every at, part in judgment.parts { unabsorbed_cost(part) <= part.entry.cost.units } by {
    no_cost_is_hidden(part, item.parts[at], agreement)
    no_cost_is_doubled(part, item.parts[at], agreement)
  }
}

spec fn unabsorbed_cost(item: Judgment) -> Int {
  if item.originates() == :yes { return 0 }
  if item.parts.size == 0 {
    item.entry.cost.units
  } else {
    item.parts.sum(part => unabsorbed_cost(part))
  }
}
