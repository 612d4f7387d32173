// Compares the program with a slow model that's written from the spec and shares no code with it.
// The model knows nothing of doubt. It tries every way of filling the gaps in a small bill.
import random
import ./agreement { Agreement }
import ./answer { Answer }
import ./bill { Item }
import ./bill_file { read_bill }
import ./judgment { judge }
import ./needs { Need, needs_of }
import ./rules_file { read_agreement }

pub type Term = shift(Int) | cap(Int) | both(Term, Term) | either(Term, Term)

// A full code has four digits here. The last field stands for a rule that's missing.
pub data Row { level: Int, code: Text, origin: Text, cost: Int, meets_missing_rule: Bool = false }

pub data Case { rows: List<Row>, rules: Map<Text, Term> }

// The bills use the first three. The others let a gap be filled with a code that's like no other.
const full_codes: List<Text> = ["1010", "1020", "2010", "1030", "2020", "3010"]

pub fn parts_of(rows: [Row], parent: Int) -> List<Int> {
  var parts = List<Int>()
  for at in parent + 1..rows.size {
    if rows[at].level <= rows[parent].level { break }
    if rows[at].level == rows[parent].level + 1 { parts.push(at) }
  }

  parts
}

pub fn is_met(term: Term, good: Row, foreign: [Row]) -> Bool {
  match term {
    :shift(length) => foreign.all(part => part.code[..length] != good.code[..length])
    :cap(percent) => foreign.sum(part => part.cost) * 100 <= percent * good.cost
    :both(a, b) => is_met(a, good, foreign) and is_met(b, good, foreign)
    :either(a, b) => is_met(a, good, foreign) or is_met(b, good, foreign)
  }
}

pub fn foreign_parts(rows: [Row], at: Int, rules: Map<Text, Term>) -> List<Row> {
  parts_of(rows, at).filter(part => not qualifies(rows, part, rules)).map(part => rows[part])
}

pub fn qualifies(rows: [Row], at: Int, rules: Map<Text, Term>) -> Bool {
  row = rows[at]
  if row.origin != "DE" { return false }

  foreign = foreign_parts(rows, at, rules)
  if foreign.is_empty() { return true }

  term = (rules.get(row.code) else rules.get(row.code[..2])) else return row.meets_missing_rule
  is_met(term, row, foreign)
}

pub fn fillings_of(rows: [Row]) -> List<List<Row>> {
  var fillings: List<List<Row>> = [[]]
  for at, row in rows {
    var longer = List<List<Row>>()
    for code in full_codes.filter(code => code.starts_with(row.code)) {
      for origin in ["DE", "CN"].filter(origin => origin.starts_with(row.origin)) {
        for meets_missing_rule in [false, true] {
          if meets_missing_rule and parts_of(rows, at).is_empty() { continue }
          for start in fillings {
            longer.push(start + [Row { ..row, code, origin, meets_missing_rule }])
          }
        }
      }
    }

    fillings = longer
  }

  fillings
}

fn random_term(edit rng: random.Rng, depth: Int) -> Term {
  match rng.below(if depth == 0 { 2 } else { 4 }) {
    0 => :shift(1 + rng.below(4))
    1 => :cap(10 * rng.below(8))
    2 => :both(random_term(edit rng, depth - 1), random_term(edit rng, depth - 1))
    else => :either(random_term(edit rng, depth - 1), random_term(edit rng, depth - 1))
  }
}

pub fn random_case(seed: Int) -> Case {
  var rng = random.new(u64(seed)), rows = List<Row>(), rules = Map<Text, Term>()
  for at in 0..2 + rng.below(6) {
    level = if at == 0 { 0 } else { 1 + rng.below(rows[at - 1].level + 1) }
    rows.push(Row { level, code: full_codes[rng.below(3)], origin: "DE", cost: rng.below(5) })
  }

  for at in reverse 0..rows.size {
    parts = parts_of(rows, at)
    parts_cost = parts.sum(part => rows[part].cost)
    if not parts.is_empty() { rows[at].cost = max(rows[at].cost + parts_cost, 1) }
    if rng.below(if parts.is_empty() { 2 } else { 12 }) == 0 { rows[at].origin = "CN" }
  }

  for _ in 0..rng.below(5) {
    edit row = rows[rng.below(rows.size)]
    match rng.below(4) {
      0 => row.code = ""
      1 => row.code.truncate(2)
      else => row.origin = ""
    }
  }

  for prefix in ["10", "1010", "1020", "20"] {
    if rng.below(3) > 0 { rules[prefix] = random_term(edit rng, 2) }
  }

  // Scaling every cost alike keeps the shares that fall exactly on a cap.
  scales = [1, 1250, 10_000, 12_345_678_901_234]
  scale = scales[rng.below(scales.size)]
  for edit row in rows { row.cost *= scale }

  Case { rows, rules }
}

fn term_text(term: Term) -> Text {
  match term {
    :shift(length) => "shift {length}"
    :cap(percent) => "foreign <= {percent}%"
    :both(a, b) => "({term_text(a)} and {term_text(b)})"
    :either(a, b) => "({term_text(a)} or {term_text(b)})"
  }
}

// The model counts in ten-thousandths. An amount has two places unless it needs more.
pub fn written_cost(cost: Int) -> Text {
  whole = cost / 10_000
  fraction = cost % 10_000
  if fraction % 100 == 0 { return "{whole}.{(fraction / 100).zero_pad(2)}" }
  if fraction % 10 == 0 { return "{whole}.{(fraction / 10).zero_pad(3)}" }

  "{whole}.{fraction.zero_pad(4)}"
}

// Row n is on line n + 2 of the bill.
pub fn read_case(case: Case) -> (Item, Agreement) {
  rows = case.rows.map(row => "{row.level},part,{row.code},{row.origin},{written_cost(row.cost)}\n")
  rules = case.rules.map((prefix, term) => "{prefix}: {term_text(term)}\n")
  product = read_bill("level,name,code,origin,cost\n" + rows.join(""))
  agreement = read_agreement("members: DE\n" + rules.join(""))
  (product, agreement)
}

fn program_answer(case: Case) -> (Answer, List<Need>) {
  (product, agreement) = read_case(case)
  judgment = judge(product, agreement)
  (judgment.originates(), needs_of(judgment, agreement))
}

pub fn has_full_assembly_codes(rows: [Row]) -> Bool {
  for at, row in rows {
    if row.code.size < 4 and not parts_of(rows, at).is_empty() { return false }
  }

  true
}

fn compares_more_than(term: Term, size: Int) -> Bool {
  match term {
    :shift(length) => length > size
    :cap(_) => false
    :both(a, b) | :either(a, b) => compares_more_than(a, size) or compares_more_than(b, size)
  }
}

// Whether some assembly's missing digits have two effects, which the program weighs separately
// (NOTES.md). Its parent's rule may compare them, or they may lead away from a rule that does.
fn has_digits_with_two_effects(case: Case) -> Bool {
  for at, row in case.rows {
    parts = parts_of(case.rows, at)
    if parts.is_empty() { continue }

    rules = case.rules.filter_map(
      (prefix, term) => if prefix.starts_with(row.code) or row.code.starts_with(prefix) {
        term
      } else {
        none
      }
    )
    subassemblies = parts.filter(part => not parts_of(case.rows, part).is_empty())
    if subassemblies.any(
      part => rules.any(term => compares_more_than(term, case.rows[part].code.size))
    ) {
      return true
    }

    if rules.size > 1
        and case.rules.get(row.code) is some(broadest)
        and compares_more_than(broadest, row.code.size) {
      return true
    }
  }

  false
}

// What someone would learn by looking up a need. A code leads them to its rule too.
fn learned(need: Need, filling: [Row]) -> Text {
  row = filling[need.entry.line - 2]
  match need.fact {
    :origin => row.origin
    :code => "{row.code} {row.meets_missing_rule}"
    :rule => "{row.meets_missing_rule}"
  }
}

const case_count = 10_000

test "a verdict is definite just when every way of filling the gaps agrees" {
  var counts = Map<Answer, Int>()
  for seed in 0..case_count {
    case = random_case(seed)
    outcomes = fillings_of(case.rows).map(filling => qualifies(filling, 0, case.rules))
    exact: Answer = if not outcomes.has(false) {
      :yes
    } else if outcomes.has(true) {
      :unknown
    } else {
      :no
    }

    verdict = program_answer(case).0
    counts.increment(verdict)

    if verdict != :unknown or not has_digits_with_two_effects(case) {
      expect (seed, verdict) == (seed, exact)
    }
  }

  expect Answer.all.all(verdict => (counts.get(verdict) else 0) > case_count / 10)
}

test "the facts that are asked for are missing, and decide the outcome" {
  for seed in 0..case_count {
    case = random_case(seed)
    (verdict, needs) = program_answer(case)
    expect needs.is_empty() == (verdict != :unknown)

    for need in needs {
      row = case.rows[need.entry.line - 2]
      expect match need.fact {
        :origin => row.origin == ""
        :code => row.code.size < 4
        :rule => not case.rules.any((prefix, _) => row.code.starts_with(prefix))
      }
    }

    var outcomes = Map<List<Text>, Bool>()
    for filling in fillings_of(case.rows) {
      outcome = qualifies(filling, 0, case.rules)
      earlier = outcomes.get_or_insert(needs.map(need => learned(need, filling)), outcome)
      expect (seed, outcome) == (seed, earlier)
    }
  }
}

test "a rule for other goods changes neither the verdict nor the needs" {
  for seed in 0..case_count {
    case = random_case(seed)

    // An assembly with no code could be any goods.
    if case.rows.any(row => row.code == "") { continue }

    var wider = copy case
    wider.rules["4010"] = :shift(8)
    expect (seed, program_answer(wider)) == (seed, program_answer(case))
  }
}
