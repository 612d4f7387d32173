// Draws small random cases for the model and the program to judge.
import random
import ./model { Case, Row, Term, full_codes, parts_of }

// What a case's rules may have. Each kind has seeds of its own, so that it gets different bills.
pub table Kind         | first_seed: Int {
  plain                | 0       // No exceptions and no tolerance.
  shift_exceptions     | 10_000  // Exceptions to shifts, and usually a tolerance.
  tolerance_exceptions | 20_000  // Exceptions to shifts, and a tolerance that has its own.
}

// All that it takes to draw a case again, which is why a test that fails prints it.
pub data Draw { kind: Kind, seed: Int }

pub fn draws_of(kinds: [Kind], count_of_each: Size = 10_000) -> List<Draw> {
  kinds.flat_map(kind => List.filled_by(count_of_each, n => Draw {
    kind,
    seed: kind.first_seed + n,
  }))
}

// An exception that has only some of the codes under 10 has 1020 and not 1030, and under 20 it has
// 2010 and not 2020. So one of the full codes breaks every shift that a short code could, and
// another breaks only those that it must.
const possible_exceptions: List<Text> = [
  "10", "20", "1020", "2010", "10-20", "1000-1099", "1010-1020", "1000-2010", "2000-2010",
]

pub fn random_exception(edit rng: random.Rng) -> Text {
  possible_exceptions[rng.below(possible_exceptions.size)]
}

fn random_term(edit rng: random.Rng, depth: Int) -> Term {
  match rng.below(if depth == 0 { 2 } else { 4 }) {
    0 => :shift(1 + rng.below(4), [])
    1 => :cap(10 * rng.below(8))
    2 => :both(random_term(edit rng, depth - 1), random_term(edit rng, depth - 1))
    else => :either(random_term(edit rng, depth - 1), random_term(edit rng, depth - 1))
  }
}

// Adds an exception to some of the shifts.
pub fn with_exceptions(term: Term, edit rng: random.Rng) -> Term {
  match term {
    :shift(length, exceptions) if rng.below(2) == 0 =>
      :shift(length, exceptions + [random_exception(edit rng)])
    :shift(_, _) | :cap(_) => term
    :both(a, b) => :both(with_exceptions(a, edit rng), with_exceptions(b, edit rng))
    :either(a, b) => :either(with_exceptions(a, edit rng), with_exceptions(b, edit rng))
  }
}

// Draws a valid bill, with up to four gaps.
fn random_rows(edit rng: random.Rng) -> List<Row> {
  var rows = List<Row>()
  for at in 0..2 + rng.below(6) {
    level = if at == 0 { 0 } else { 1 + rng.below(rows[at - 1].level + 1) }
    rows.push(Row { level, code: full_codes[rng.below(3)], origin: "DE", cost: rng.below(5) })
  }

  for at in reverse 0..rows.size {
    parts = parts_of(rows, at)
    parts_cost = parts.sum(part => rows[part].cost)
    if not parts.is_empty() { rows[at].cost = max(rows[at].cost + parts_cost, 1) }
    if rng.below(if parts.is_empty() { 2 } else { 12 }) == 0 { rows[at].origin = "CN" }
  }

  for _ in 0..rng.below(5) {
    edit row = rows[rng.below(rows.size)]
    match rng.below(4) {
      0 => row.code = ""
      1 => row.code.truncate(2)
      else => row.origin = ""
    }
  }

  rows
}

fn random_plain_case(edit rng: random.Rng) -> Case {
  var rows = random_rows(edit rng), rules = Map<Text, Term>()
  for prefix in ["10", "1010", "1020", "20"] {
    if rng.below(3) > 0 { rules[prefix] = random_term(edit rng, 2) }
  }

  // Scaling every cost alike keeps the shares that fall exactly on a cap.
  scales = [1, 1250, 10_000, 12_345_678_901_234]
  scale = scales[rng.below(scales.size)]
  for edit row in rows { row.cost *= scale }

  Case { rows, rules, tolerance: none }
}

fn add_shift_exceptions(edit case: Case, edit rng: random.Rng) {
  for _, edit term in case.rules {
    for _ in 0..3 { term = with_exceptions(term, edit rng) }
  }
}

pub fn random_case(draw: Draw) -> Case {
  var rng = random.new(u64(draw.seed))
  var case = random_plain_case(edit rng)
  match draw.kind {
    :plain => {}
    :shift_exceptions => {
      add_shift_exceptions(edit case, edit rng)
      if rng.below(3) > 0 { case.tolerance = 10 * rng.below(6) }
    }
    :tolerance_exceptions => {
      add_shift_exceptions(edit case, edit rng)
      case.tolerance_exceptions = List.filled_by(1 + rng.below(2), _ => random_exception(edit rng))
      case.tolerance = 10 * rng.below(11)
    }
  }

  case
}
