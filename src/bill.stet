// A bill of materials.
import ./agreement { Country }
import ./code { Code }
import ./money { Money }

// One row of a bill. An assembly's origin is where it's made, and its cost is its whole price,
// which includes its parts.
pub data Entry { line: Int, name: Text, code: Code, origin: Country?, cost: Money }

// The product, a subassembly, or with no parts of its own, a bought part.
pub data Item { entry: Entry, parts: List<Item> }
