// Judges each subassembly of a bill, and then the product.
import ./agreement { Agreement, Lookup }
import ./answer { Answer, both }
import ./bill { Entry, Item }
import ./rule { Good, Material }

// Whether an item originates, and the facts that led to that answer.
pub data Judgment {
  entry: Entry,
  parts: List<Judgment>,
  good: Good,
  lookup: Lookup?,  // This is none if no part can be non-originating, since any rule is then met.
  is_from_member: Answer,
  meets_rule: Answer,
}

pub fn Judgment.originates(self) -> Answer { both(@is_from_member, @meets_rule) }

// An item goes into its parent whole, under its own code and at its own cost. So a subassembly
// that qualifies is absorbed, and one that fails is non-originating in full.
pub fn Judgment.material(self) -> Material {
  Material { code: @entry.code, cost: @entry.cost, originates: @originates() }
}

pub fn judge(item: Item, agreement: Agreement) -> Judgment {
  entry = item.entry
  parts = item.parts.map(part => judge(part, agreement))
  good = Good { code: entry.code, price: entry.cost, materials: parts.map(part => part.material()) }
  is_rule_needed = good.materials.any(material => material.originates != :yes)
  lookup: Lookup? = if is_rule_needed { agreement.look_up(entry.code) } else { none }
  meets_rule: Answer = match lookup {
    none => :yes
    some(:found(provision)) => good.meets(provision.rule)
    some(:needs_code | :needs_rule) => :unknown
  }

  is_from_member = agreement.is_member(entry.origin)
  Judgment { entry, parts, good, lookup, is_from_member, meets_rule }
}
