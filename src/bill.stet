// A bill of materials.
import ./agreement { Country }
import ./code { Code }
import ./money { Money }

// One row of a bill. An assembly's origin is where it's made, and its cost is its whole price,
// which includes its parts.
pub data Entry { line: Int, name: Text, code: Code, origin: Country?, cost: Money }

// The product, a subassembly, or with no parts of its own, a bought part.
pub type Item { pub readonly entry: Entry, pub readonly parts: List<Item> }
  // Only the product may cost less than its parts.
  claim every part in @parts { total_cost(part.parts) <= part.entry.cost.units }

  // A value rule adds up an assembly's parts, and takes their share of its price.
  claim total_cost(@parts) <= Int.max_value()
  claim @parts.size == 0 or @entry.cost > 0

pub spec fn total_cost(items: [Item]) -> Int { items.sum(item => item.entry.cost.units) }

pub fn Item.new(take entry: Entry, take parts: List<Item>) -> Item {
  proved require every part in parts { total_cost(part.parts) <= part.entry.cost.units }
  proved require total_cost(parts) <= Int.max_value()
  proved require parts.size == 0 or entry.cost > 0
  claim result.entry == entry and result.parts == parts

  Item { entry, parts }
}
