// A slow model that's written from the spec. It imports nothing, so it shares no code with the
// program. It knows nothing of doubt, and instead tries every way of filling a small bill's gaps.

pub type Term = shift(Int, List<Text>) | cap(Int) | both(Term, Term) | either(Term, Term)

// A full code has four digits here. The last field stands for a rule that's missing.
pub data Row { level: Int, code: Text, origin: Text, cost: Int, meets_missing_rule: Bool = false }

pub data Case {
  rows: List<Row>,
  rules: Map<Text, Term>,
  tolerance: Int?,
  tolerance_exceptions: List<Text> = [],
}

// The bills use the first three. The others let a gap be filled with a code that's like no other.
pub const full_codes: List<Text> = ["1010", "1020", "2010", "1030", "2020", "3010"]

pub fn parts_of(rows: [Row], parent: Int) -> List<Int> {
  var parts = List<Int>()
  for at in parent + 1..rows.size {
    if rows[at].level <= rows[parent].level { break }
    if rows[at].level == rows[parent].level + 1 { parts.push(at) }
  }

  parts
}

pub fn falls_under(code: Str, exception: Str) -> Bool {
  (low, high) = exception.cut('-')
  low <= code[..low.size] <= (high else low)
}

pub fn breaks(part: Row, good: Row, length: Int, exceptions: [Text]) -> Bool {
  part.code[..length] == good.code[..length]
    or exceptions.any(exception => falls_under(part.code, exception))
}

pub fn is_met(term: Term, good: Row, foreign: [Row], tolerance: Int?) -> Bool {
  match term {
    :shift(length, exceptions) => {
      breaking = foreign.filter(part => breaks(part, good, length, exceptions))
      percent = tolerance else return breaking.is_empty()
      breaking.sum(part => part.cost) * 100 <= percent * good.cost
    }
    :cap(percent) => foreign.sum(part => part.cost) * 100 <= percent * good.cost
    :both(a, b) => is_met(a, good, foreign, tolerance) and is_met(b, good, foreign, tolerance)
    :either(a, b) => is_met(a, good, foreign, tolerance) or is_met(b, good, foreign, tolerance)
  }
}

pub fn tolerance_exception_for(good: Row, case: Case) -> Text? {
  case.tolerance_exceptions.first_where(exception => falls_under(good.code, exception))
}

pub fn tolerance_for(good: Row, case: Case) -> Int? {
  if tolerance_exception_for(good, case) is none { case.tolerance } else { none }
}

pub fn foreign_parts(rows: [Row], at: Int, case: Case) -> List<Row> {
  parts_of(rows, at).filter(part => not qualifies(rows, part, case)).map(part => rows[part])
}

pub fn qualifies(rows: [Row], at: Int, case: Case) -> Bool {
  row = rows[at]
  if row.origin != "DE" { return false }

  foreign = foreign_parts(rows, at, case)
  if foreign.is_empty() { return true }

  term =
    (case.rules.get(row.code) else case.rules.get(row.code[..2])) else return row.meets_missing_rule
  is_met(term, row, foreign, tolerance_for(row, case))
}

pub fn fillings_of(rows: [Row]) -> List<List<Row>> {
  var fillings: List<List<Row>> = [[]]
  for at, row in rows {
    var longer = List<List<Row>>()
    for code in full_codes.filter(code => code.starts_with(row.code)) {
      for origin in ["DE", "CN"].filter(origin => origin.starts_with(row.origin)) {
        for meets_missing_rule in [false, true] {
          if meets_missing_rule and parts_of(rows, at).is_empty() { continue }
          for start in fillings {
            longer.push(start + [Row { ..row, code, origin, meets_missing_rule }])
          }
        }
      }
    }

    fillings = longer
  }

  fillings
}

pub fn has_full_assembly_codes(rows: [Row]) -> Bool {
  for at, row in rows {
    if row.code.size < 4 and not parts_of(rows, at).is_empty() { return false }
  }

  true
}
