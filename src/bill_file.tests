import ./samples { bill_header, mistake }

fn outline(item: Item) -> Text {
  if item.parts.is_empty() { return item.entry.name }

  "{item.entry.name}({item.parts.map(part => outline(part)).join(" ")})"
}

test "rows nest by their levels" {
  rows = "0,A,,,9\n1,B,,,3\n2,C,,,2\n3,D,,,1\n1,E,,,2\n2,F,,,1\n2,G,,,1\n"
  expect outline(read_bill(bill_header + rows)) == "A(B(C(D)) E(F G))"
}

test "a spreadsheet's export is read" {
  product = read_bill(
    "\u{feff}Name, Level,Cost,Origin,Code\r\nA,0,9,?,?\r\n,,,,\r\n\"  B, big\",1, 0.125,de,0901.21\r\n"
  )
  expect product.entry.code.is_missing() and product.entry.origin is none
  expect product.parts.map(part => part.entry) == [
    Entry {
      line: 4,
      name: "B, big",
      code: Code { digits: "090121".bytes },
      origin: "DE",
      cost: 0.125,
    },
  ]
}

test "a header with a column too few or too many is refused" {
  expect mistake(
    read_bill,
    each("", "level,name,code,cost\n", "level,name,code,origin,cost,quantity\n"),
  ) == "1: the columns must be level, name, code, origin, cost"
}

test "a bad cell is pointed out" {
  start = bill_header + "0,A,,,9\n"
  expect mistake(read_bill, start + "1,B,901.21,,1")
    == `3: the code is "901.21", but must be one code such as 0901.21, with any leading zero`
  expect mistake(read_bill, start + "1,B,,Germany,1")
    == `3: the origin is "Germany", but must be two letters such as DE`
  expect mistake(read_bill, start + "1,B,,,{each("", "-1", "0.00001", "$5", "1e15")}")
    .starts_with("3: the cost is")
  expect mistake(read_bill, start + "{each("", "-1", "1.5", "1001")},B,,,1")
    .starts_with("3: the level is")
  expect mistake(read_bill, start + "1, ,,,1") == "3: the row has no name"
  expect mistake(read_bill, start + "1,\"B,,,1") == "3: a quote isn't closed"
  expect mistake(read_bill, start + "1,B,,,1,500.00").starts_with("3: ")
}

test "a bill is one product with parts" {
  expect mistake(read_bill, bill_header) == "0: the bill has no product"
  expect mistake(read_bill, bill_header + "0,A,,,9") == "2: A has no parts"
  expect mistake(read_bill, bill_header + "1,A,,,9")
    == "2: the first row must be the product, at level 0"
  expect mistake(read_bill, bill_header + "0,A,,,9\n2,B,,,1")
    == "3: level 2 can't come right after level 0"
  expect mistake(read_bill, bill_header + "0,A,,,9\n1,B,,,1\n0,C,,,1")
    == "4: a bill has only one product, so only one row at level 0"
}

test "only the product may cost less than its parts" {
  expect mistake(read_bill, bill_header + "0,A,,,1\n1,B,,,2\n2,C,,,2") == "none"
  expect mistake(read_bill, bill_header + "0,A,,,9\n1,B,,,2\n2,C,,,2.01")
    == "3: B costs less than its parts, which add up to 2.01"
}

test "an assembly's price and its parts' total have to be usable" {
  expect mistake(read_bill, bill_header + "0,A,,,0\n1,B,,,0")
    == "2: A has parts, so it must cost more than 0"
  expect mistake(read_bill, bill_header + "0,A,,,1\n1,B,,,9e14\n1,C,,,9e14")
    == "2: A has parts that add up to more than 922 trillion"
}

test "a mistake's line counts blank lines, but not a lone CR inside a name" (paddings: List<u8>) {
  fillers = ["\n", "\r\n", ",,,,\n", "1,B,,,0\r\n", "1,\"B, big\rred\",,,0\n"]
  start =
    bill_header + "0,A,,,9\n" + paddings.map(pick => "{fillers[Int(pick) % fillers.size]}").join("")
  bad_rows = each(
    "x,C,,,1",
    "3,C,,,1",
    "0,C,,,1",
    "1,,,,1",
    "1,C,9,,1",
    "1,C,,D,1",
    "1,\"C\nD\",,,x",
    "1,C,,1",
    "1,C\",,,1",
    "1,C,,,1\n2,D,,,2",
    "1,C,,,0\n2,D,,,0",
  )
  expect mistake(read_bill, "{start}{bad_rows}\n1,E,,,1\n").starts_with("{start.count("\n") + 1}: ")
}

test "a part with two codes isn't judged by just the first" {
  expect mistake(read_bill, bill_header + "0,Bicycle,8712.00,DE,9\n1,Kit,8714.91 8712.00,CN,1")
    .starts_with(`3: the code is "8714.91 8712.00", but`)
}

type Quoting = plain | quoted | opened | closed | ditto | with_comma | with_doubled_quote

table written(text: Str, quoting: Quoting) -> Text {
  _ | :plain              => text
  _ | :quoted             => "\"{text}\""
  _ | :opened             => "\"{text}"
  _ | :closed             => "{text}\""
  _ | :ditto              => "\""
  _ | :with_comma         => "\"{text}, big\""
  _ | :with_doubled_quote => "\"{text} 28\"\"\""
}

type Column = Int where 0 <= it < 5

// A part's line, with quotes in one of its cells.
data QuotedLine { column: Column, quoting: Quoting, has_cr: Bool }

fn QuotedLine.text(self) -> Text {
  var cells: List<Text> = ["1", "B", "8714", "CN", "1"]
  cells[@column] = written(cells[@column], @quoting)
  cells.join(",") + if @has_cr { "\r\n" } else { "\n" }
}

// Each line has to become the part that it is alone, up to the first that's a mistake alone.
test "no line's quotes change how another line is read" (lines: List<QuotedLine>) {
  start = bill_header + "0,A,,,9\n1,First,,,1\n"
  bill = start + lines.map(line => line.text()).join("")
  var entries = List<Entry>()
  for at, line in lines {
    alone = start + "\n".repeat(at) + line.text()
    product = read_bill(alone) catch _ {
      expect (bill, mistake(read_bill, bill)) == (bill, mistake(read_bill, alone))
      return
    }

    entries.push(product.parts[1].entry)
  }

  expect read_bill(bill).parts[1..].map(part => part.entry) == entries
}

test "a quote that's open at the end of its line is refused there" (later: List<QuotedLine>) {
  open = QuotedLine {
    column: each(0..5),
    quoting: each(:opened, :ditto),
    has_cr: each(false, true),
  }

  rest = later.map(line => line.text()).join("")
  expect mistake(read_bill, bill_header + "0,A,,,9\n" + open.text() + rest)
    == "3: a quote isn't closed"
  expect mistake(read_bill, open.text() + rest) == "1: a quote isn't closed"
}
