// Reads a bill of materials from CSV. Each row is one line, and is a part of the nearest row above
// it whose level is one less.
import csv
import unicode
import ./agreement { Country, is_placeholder_country, read_country }
import ./bill { Entry, Item, total_cost }
import ./code { Code }
import ./mistake { Mistake }
import ./money { Money, amount_text, read_money }

const columns: List<Text> = ["level", "name", "code", "origin", "cost"]

// Judging an item recurses into its parts, so the stack has to hold this many levels.
const max_level = 1000

type Row { level: Int, entry: Entry }

// An item whose parts are still being read.
type OpenItem { entry: Entry, parts: List<Item> = [] }
  claim every part in @parts { total_cost(part.parts) <= part.entry.cost.units }

pub fn read_bill(text: Str) -> Item {
  rows = read_rows(text) catch csv.ParseError(e) {
    fail Mistake { line: e.line, message: "{e.kind.message()}" }
  }

  nest(rows)
}

fn read_rows(text: Str) -> List<Row> {
  var reader = csv.named_reader(end_at_unpaired_quote(text), ','), rows = List<Row>()
  reader.rename_columns(name => name.trim().lower_ascii())

  // Skipping a column such as "quantity" would silently give the wrong costs.
  if reader.names.sorted() != columns.sorted() {
    fail Mistake { line: reader.line, message: "the columns must be {columns.join(", ")}" }
  }

  while reader.next() {
    if not reader.row.all(cell => cell.is_blank()) { rows.push(read_row(reader)) }
  }

  rows
}

// CSV lets a quoted cell run on, so a stray quote would swallow the rows after it. If the text ends
// with the first line whose quotes don't pair up, the reader has to refuse that line instead.
fn end_at_unpaired_quote(text: Str) -> Str {
  var end = 0
  for line in text.split('\n') {
    end += line.size
    if line.count("\"") % 2 == 1 { return text[..end] }

    end += 1
  }

  text
}

fn cell(reader: csv.Reader, column: Str) -> Text {
  unicode.trim(reader.get(column) else panic("the header was checked"))
}

fn bad_cell(reader: csv.Reader, column: Str, expected: Str) -> Mistake {
  message = "the {column} is \"{cell(reader, column)}\", but must be {expected}"
  Mistake { line: reader.line, message }
}

fn is_blank_or_question_mark(text: Str) -> Bool { text == "" or text == "?" }

fn read_row(reader: csv.Reader) -> Row {
  level = read_level(cell(reader, "level"))
    else fail bad_cell(reader, "level", "a whole number from 0 to {max_level}")
  name = cell(reader, "name")
  if name.is_empty() {
    fail Mistake { line: reader.line, message: "the row has no name" }
  }

  code = code_in(reader)
  origin = origin_in(reader)
  cost = read_money(cell(reader, "cost")) else fail bad_cell(
    reader,
    "cost",
    "an amount such as 12.50, from 0 to 922 trillion, with at most 4 decimal places",
  )
  Row { level, entry: Entry { line: reader.line, name, code, origin, cost } }
}

fn read_level(text: Str) -> Int? {
  level = try text.to_int()
  if 0 <= level <= max_level { level } else { none }
}

fn code_in(reader: csv.Reader) -> Code {
  text = cell(reader, "code")
  if is_blank_or_question_mark(text) { return Code.missing() }

  code = Code.read(text)
    else fail bad_cell(reader, "code", "one code such as 0901.21, with any leading zero")
  if code.is_placeholder() { Code.missing() } else { code }
}

fn origin_in(reader: csv.Reader) -> Country? {
  text = cell(reader, "origin")
  if is_blank_or_question_mark(text) or is_placeholder_country(text) { return none }

  country = read_country(text) else fail bad_cell(reader, "origin", "two letters such as DE")
  country
}

fn nest(rows: [Row]) -> Item {
  if rows.is_empty() {
    fail Mistake { line: none, message: "the bill has no product" }
  }

  var open = List<OpenItem>()  // There is one for each level.
  for row in rows {
    check_level(row, open.size)
    while open.size > row.level { close_subassembly(edit open) }
    open.push(OpenItem { entry: row.entry })
  }

  while open.size > 1 { close_subassembly(edit open) }
  product = open.pop() else panic("the product is open until the end")
  if product.parts.is_empty() { fail mistake_in(product, "has no parts") }

  _ = checked_parts_cost(product)
  Item(take product.entry, take product.parts)
}

fn check_level(row: Row, open_count: Size) {
  line = row.entry.line
  if open_count == 0 and row.level != 0 {
    fail Mistake { line, message: "the first row must be the product, at level 0" }
  }

  if open_count > 0 and row.level == 0 {
    fail Mistake { line, message: "a bill has only one product, so only one row at level 0" }
  }

  if row.level > open_count {
    fail Mistake {
      line,
      message: "level {row.level} can't come right after level {open_count - 1}",
    }
  }
}

// Moves the deepest open item into its parent.
fn close_subassembly(edit open: List<OpenItem>) {
  require open.size >= 2

  item = open.pop() else panic("two items are open")

  // The product may be sold at a loss, but a subassembly that's entered below the cost of its parts
  // would hide some of that cost from the level above.
  parts_cost = checked_parts_cost(item)
  if parts_cost > item.entry.cost {
    fail mistake_in(item, "costs less than its parts, which add up to {amount_text(parts_cost)}")
  }

  open[open.size - 1].parts.push(Item(take item.entry, take item.parts))
}

// Adds up an item's parts, and checks that a value rule can take their share of its price.
fn checked_parts_cost(item: OpenItem) -> Money {
  claim if succeeds { result.units == total_cost(item.parts) }

  if item.entry.cost == 0 and not item.parts.is_empty() {
    fail mistake_in(item, "has parts, so it must cost more than 0")
  }

  var total: Money = 0
  for part in item.parts {
    total = total.checked_add(part.entry.cost)
      else fail mistake_in(item, "has parts that add up to more than 922 trillion")
  }

  total
}

fn mistake_in(item: OpenItem, problem: Str) -> Mistake {
  Mistake { line: item.entry.line, message: "{item.entry.name} {problem}" }
}
