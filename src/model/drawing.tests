// Draws small random cases for the model and the program to judge.
import random
import ./model { Case, Row, Term, full_codes, parts_of }

// An entry that has only some of the codes under 10 has 1020 and not 1030, and under 20 it has 2010
// and not 2020. So one of the full codes breaks every shift that a short code could, and another
// breaks only those that it must.
const entries: List<Text> = [
  "10", "20", "1020", "2010", "10-20", "1000-1099", "1010-1020", "1000-2010", "2000-2010",
]

// Only the cases from this seed on have exceptions or a tolerance.
pub const plain_case_count = 10_000

// Only those from this seed on have a tolerance that leaves out some goods.
pub const first_case_with_list = 2 * plain_case_count

pub fn random_exception(edit rng: random.Rng) -> Text { entries[rng.below(entries.size)] }

fn random_term(edit rng: random.Rng, depth: Int) -> Term {
  match rng.below(if depth == 0 { 2 } else { 4 }) {
    0 => :shift(1 + rng.below(4), [])
    1 => :cap(10 * rng.below(8))
    2 => :both(random_term(edit rng, depth - 1), random_term(edit rng, depth - 1))
    else => :either(random_term(edit rng, depth - 1), random_term(edit rng, depth - 1))
  }
}

// Adds an exception to some of the shifts.
pub fn with_exceptions(term: Term, edit rng: random.Rng) -> Term {
  match term {
    :shift(length, exceptions) if rng.below(2) == 0 =>
      :shift(length, exceptions + [random_exception(edit rng)])
    :shift(_, _) | :cap(_) => term
    :both(a, b) => :both(with_exceptions(a, edit rng), with_exceptions(b, edit rng))
    :either(a, b) => :either(with_exceptions(a, edit rng), with_exceptions(b, edit rng))
  }
}

pub fn random_case(seed: Int) -> Case {
  var rng = random.new(u64(seed)), rows = List<Row>(), rules = Map<Text, Term>()
  for at in 0..2 + rng.below(6) {
    level = if at == 0 { 0 } else { 1 + rng.below(rows[at - 1].level + 1) }
    rows.push(Row { level, code: full_codes[rng.below(3)], origin: "DE", cost: rng.below(5) })
  }

  for at in reverse 0..rows.size {
    parts = parts_of(rows, at)
    parts_cost = parts.sum(part => rows[part].cost)
    if not parts.is_empty() { rows[at].cost = max(rows[at].cost + parts_cost, 1) }
    if rng.below(if parts.is_empty() { 2 } else { 12 }) == 0 { rows[at].origin = "CN" }
  }

  for _ in 0..rng.below(5) {
    edit row = rows[rng.below(rows.size)]
    match rng.below(4) {
      0 => row.code = ""
      1 => row.code.truncate(2)
      else => row.origin = ""
    }
  }

  for prefix in ["10", "1010", "1020", "20"] {
    if rng.below(3) > 0 { rules[prefix] = random_term(edit rng, 2) }
  }

  // Scaling every cost alike keeps the shares that fall exactly on a cap.
  scales = [1, 1250, 10_000, 12_345_678_901_234]
  scale = scales[rng.below(scales.size)]
  for edit row in rows { row.cost *= scale }

  if seed < plain_case_count { return Case { rows, rules, tolerance: none } }

  for _, edit term in rules {
    for _ in 0..3 { term = with_exceptions(term, edit rng) }
  }

  if seed < first_case_with_list {
    return Case { rows, rules, tolerance: if rng.below(3) == 0 { none } else { 10 * rng.below(6) } }
  }

  left_out = List.filled_by(1 + rng.below(2), _ => random_exception(edit rng))
  Case { rows, rules, tolerance: 10 * rng.below(11), left_out }
}
