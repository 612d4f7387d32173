// Compares the program with a slow model that's written from the spec and shares no code with it.
// The model knows nothing of doubt. It tries every way of filling the gaps in a small bill.
import random
import ./agreement { Agreement }
import ./answer { Answer }
import ./bill { Item }
import ./bill_file { read_bill }
import ./judgment { judge }
import ./needs { Need, needs_of }
import ./rules_file { read_agreement }
import ./samples { bill_header }

pub type Term = shift(Int, List<Text>) | cap(Int) | both(Term, Term) | either(Term, Term)

// A full code has four digits here. The last field stands for a rule that's missing.
pub data Row { level: Int, code: Text, origin: Text, cost: Int, meets_missing_rule: Bool = false }

pub data Case {
  rows: List<Row>,
  rules: Map<Text, Term>,
  tolerance: Int?,
  left_out: List<Text> = [],
}

// The bills use the first three. The others let a gap be filled with a code that's like no other.
const full_codes: List<Text> = ["1010", "1020", "2010", "1030", "2020", "3010"]

// An entry that has only some of the codes under 10 has 1020 and not 1030, and under 20 it has 2010
// and not 2020. So one of the full codes breaks every shift that a short code could, and another
// breaks only those that it must.
const entries: List<Text> = [
  "10", "20", "1020", "2010", "10-20", "1000-1099", "1010-1020", "1000-2010", "2000-2010",
]

// Only the cases from this seed on have exceptions or a tolerance.
pub const plain_case_count = 10_000

// Only those from this seed on have a tolerance that leaves out some goods.
pub const first_case_with_list = 2 * plain_case_count

pub fn parts_of(rows: [Row], parent: Int) -> List<Int> {
  var parts = List<Int>()
  for at in parent + 1..rows.size {
    if rows[at].level <= rows[parent].level { break }
    if rows[at].level == rows[parent].level + 1 { parts.push(at) }
  }

  parts
}

pub fn falls_under(code: Str, entry: Str) -> Bool {
  (low, high) = entry.cut('-')
  low <= code[..low.size] <= (high else low)
}

pub fn breaks(part: Row, good: Row, length: Int, exceptions: [Text]) -> Bool {
  part.code[..length] == good.code[..length]
    or exceptions.any(entry => falls_under(part.code, entry))
}

pub fn is_met(term: Term, good: Row, foreign: [Row], tolerance: Int?) -> Bool {
  match term {
    :shift(length, exceptions) => {
      breaking = foreign.filter(part => breaks(part, good, length, exceptions))
      percent = tolerance else return breaking.is_empty()
      breaking.sum(part => part.cost) * 100 <= percent * good.cost
    }
    :cap(percent) => foreign.sum(part => part.cost) * 100 <= percent * good.cost
    :both(a, b) => is_met(a, good, foreign, tolerance) and is_met(b, good, foreign, tolerance)
    :either(a, b) => is_met(a, good, foreign, tolerance) or is_met(b, good, foreign, tolerance)
  }
}

pub fn listing_of(good: Row, case: Case) -> Text? {
  case.left_out.first_where(entry => falls_under(good.code, entry))
}

pub fn tolerance_for(good: Row, case: Case) -> Int? {
  if listing_of(good, case) is none { case.tolerance } else { none }
}

pub fn foreign_parts(rows: [Row], at: Int, case: Case) -> List<Row> {
  parts_of(rows, at).filter(part => not qualifies(rows, part, case)).map(part => rows[part])
}

pub fn qualifies(rows: [Row], at: Int, case: Case) -> Bool {
  row = rows[at]
  if row.origin != "DE" { return false }

  foreign = foreign_parts(rows, at, case)
  if foreign.is_empty() { return true }

  term =
    (case.rules.get(row.code) else case.rules.get(row.code[..2])) else return row.meets_missing_rule
  is_met(term, row, foreign, tolerance_for(row, case))
}

pub fn fillings_of(rows: [Row]) -> List<List<Row>> {
  var fillings: List<List<Row>> = [[]]
  for at, row in rows {
    var longer = List<List<Row>>()
    for code in full_codes.filter(code => code.starts_with(row.code)) {
      for origin in ["DE", "CN"].filter(origin => origin.starts_with(row.origin)) {
        for meets_missing_rule in [false, true] {
          if meets_missing_rule and parts_of(rows, at).is_empty() { continue }
          for start in fillings {
            longer.push(start + [Row { ..row, code, origin, meets_missing_rule }])
          }
        }
      }
    }

    fillings = longer
  }

  fillings
}

fn random_term(edit rng: random.Rng, depth: Int) -> Term {
  match rng.below(if depth == 0 { 2 } else { 4 }) {
    0 => :shift(1 + rng.below(4), [])
    1 => :cap(10 * rng.below(8))
    2 => :both(random_term(edit rng, depth - 1), random_term(edit rng, depth - 1))
    else => :either(random_term(edit rng, depth - 1), random_term(edit rng, depth - 1))
  }
}

// Adds an exception to some of the shifts.
fn with_exceptions(term: Term, edit rng: random.Rng) -> Term {
  match term {
    :shift(length, exceptions) if rng.below(2) == 0 =>
      :shift(length, exceptions + [entries[rng.below(entries.size)]])
    :shift(_, _) | :cap(_) => term
    :both(a, b) => :both(with_exceptions(a, edit rng), with_exceptions(b, edit rng))
    :either(a, b) => :either(with_exceptions(a, edit rng), with_exceptions(b, edit rng))
  }
}

pub fn random_case(seed: Int) -> Case {
  var rng = random.new(u64(seed)), rows = List<Row>(), rules = Map<Text, Term>()
  for at in 0..2 + rng.below(6) {
    level = if at == 0 { 0 } else { 1 + rng.below(rows[at - 1].level + 1) }
    rows.push(Row { level, code: full_codes[rng.below(3)], origin: "DE", cost: rng.below(5) })
  }

  for at in reverse 0..rows.size {
    parts = parts_of(rows, at)
    parts_cost = parts.sum(part => rows[part].cost)
    if not parts.is_empty() { rows[at].cost = max(rows[at].cost + parts_cost, 1) }
    if rng.below(if parts.is_empty() { 2 } else { 12 }) == 0 { rows[at].origin = "CN" }
  }

  for _ in 0..rng.below(5) {
    edit row = rows[rng.below(rows.size)]
    match rng.below(4) {
      0 => row.code = ""
      1 => row.code.truncate(2)
      else => row.origin = ""
    }
  }

  for prefix in ["10", "1010", "1020", "20"] {
    if rng.below(3) > 0 { rules[prefix] = random_term(edit rng, 2) }
  }

  // Scaling every cost alike keeps the shares that fall exactly on a cap.
  scales = [1, 1250, 10_000, 12_345_678_901_234]
  scale = scales[rng.below(scales.size)]
  for edit row in rows { row.cost *= scale }

  if seed < plain_case_count { return Case { rows, rules, tolerance: none } }

  for _, edit term in rules {
    for _ in 0..3 { term = with_exceptions(term, edit rng) }
  }

  if seed < first_case_with_list {
    return Case { rows, rules, tolerance: if rng.below(3) == 0 { none } else { 10 * rng.below(6) } }
  }

  left_out = List.filled_by(1 + rng.below(2), _ => entries[rng.below(entries.size)])
  Case { rows, rules, tolerance: 10 * rng.below(11), left_out }
}

pub fn term_text(term: Term) -> Text {
  match term {
    :shift(length, exceptions) if exceptions.is_empty() => "shift {length}"
    :shift(length, exceptions) => "shift {length} except {exceptions.join(", ")}"
    :cap(percent) => "foreign <= {percent}%"
    :both(a, b) => "({term_text(a)} and {term_text(b)})"
    :either(a, b) => "({term_text(a)} or {term_text(b)})"
  }
}

// The model counts in ten-thousandths. An amount has two places unless it needs more.
pub fn written_cost(cost: Int) -> Text {
  whole = cost / 10_000
  fraction = cost % 10_000
  if fraction % 100 == 0 { return "{whole}.{(fraction / 100).zero_pad(2)}" }
  if fraction % 10 == 0 { return "{whole}.{(fraction / 10).zero_pad(3)}" }

  "{whole}.{fraction.zero_pad(4)}"
}

// Row n is on line n + 2 of the bill.
pub fn read_case(case: Case) -> (Item, Agreement) {
  rows = case.rows.map(row => "{row.level},part,{row.code},{row.origin},{written_cost(row.cost)}\n")
  rules = case.rules.map((prefix, term) => "{prefix}: {term_text(term)}\n")
  product = read_bill(bill_header + rows.join(""))
  list = if case.left_out.is_empty() { "" } else { " except {case.left_out.join(", ")}" }
  tolerance = if case.tolerance is some(percent) { "tolerance: {percent}%{list}" } else { "" }
  agreement = read_agreement("members: DE\n" + rules.join("") + tolerance)
  (product, agreement)
}

fn program_answer(case: Case) -> (Answer, List<Need>) {
  (product, agreement) = read_case(case)
  judgment = judge(product, agreement)
  (judgment.originates(), needs_of(judgment, agreement))
}

pub fn has_full_assembly_codes(rows: [Row]) -> Bool {
  for at, row in rows {
    if row.code.size < 4 and not parts_of(rows, at).is_empty() { return false }
  }

  true
}

fn compares_more_than(term: Term, size: Int) -> Bool {
  match term {
    :shift(length, _) => length > size
    :cap(_) => false
    :both(a, b) | :either(a, b) => compares_more_than(a, size) or compares_more_than(b, size)
  }
}

// Whether some assembly's missing digits have two effects, which the program weighs separately
// (NOTES.md). Its parent's rule may compare them, or they may lead away from a rule that does.
fn has_digits_with_two_effects(case: Case) -> Bool {
  for at, row in case.rows {
    parts = parts_of(case.rows, at)
    if parts.is_empty() { continue }

    rules = case.rules.filter_map(
      (prefix, term) => if prefix.starts_with(row.code) or row.code.starts_with(prefix) {
        term
      } else {
        none
      }
    )
    subassemblies = parts.filter(part => not parts_of(case.rows, part).is_empty())
    if subassemblies.any(
      part => rules.any(term => compares_more_than(term, case.rows[part].code.size))
    ) {
      return true
    }

    if rules.size > 1
        and case.rules.get(row.code) is some(broadest)
        and compares_more_than(broadest, row.code.size) {
      return true
    }
  }

  false
}

// What someone would learn by looking up a need. A code leads them to its rule too.
fn learned(need: Need, filling: [Row]) -> Text {
  row = filling[need.entry.line - 2]
  match need.fact {
    :origin => row.origin
    :code => "{row.code} {row.meets_missing_rule}"
    :rule => "{row.meets_missing_rule}"
  }
}

fn exact_verdict(case: Case) -> Answer {
  outcomes = fillings_of(case.rows).map(filling => qualifies(filling, 0, case))
  if not outcomes.has(false) { :yes } else if outcomes.has(true) { :unknown } else { :no }
}

const case_count = 3 * plain_case_count

test "a verdict is definite just when every way of filling the gaps agrees" {
  set_time_limit(120s)
  var counts = Map<Answer, Int>()
  for seed in 0..case_count {
    case = random_case(seed)
    exact = exact_verdict(case)
    verdict = program_answer(case).0
    counts.increment(verdict)

    // With exceptions or a tolerance, an assembly's missing digits can also help one part just when
    // they hurt another, and the parts are weighed separately.
    is_weighed_exactly = not has_digits_with_two_effects(case)
      and (seed < plain_case_count or has_full_assembly_codes(case.rows))
    if verdict != :unknown or is_weighed_exactly { expect (seed, verdict) == (seed, exact) }
  }

  expect Answer.all.all(verdict => (counts.get(verdict) else 0) > case_count / 10)
}

test "the facts that are asked for are missing, and decide the outcome" {
  set_time_limit(120s)
  for seed in 0..case_count {
    case = random_case(seed)
    (verdict, needs) = program_answer(case)
    expect needs.is_empty() == (verdict != :unknown)

    for need in needs {
      row = case.rows[need.entry.line - 2]
      expect match need.fact {
        :origin => row.origin == ""
        :code => row.code.size < 4
        :rule => not case.rules.any((prefix, _) => row.code.starts_with(prefix))
      }
    }

    var outcomes = Map<List<Text>, Bool>()
    for filling in fillings_of(case.rows) {
      outcome = qualifies(filling, 0, case)
      earlier = outcomes.get_or_insert(needs.map(need => learned(need, filling)), outcome)
      expect (seed, outcome) == (seed, earlier)
    }
  }
}

test "a rule for other goods changes neither the verdict nor the needs" {
  set_time_limit(120s)
  for seed in 0..case_count {
    case = random_case(seed)

    // An assembly with no code could be any goods.
    if case.rows.any(row => row.code == "") { continue }

    var wider = copy case
    wider.rules["4010"] =
      :shift(8, if seed < plain_case_count { [] } else { ["1010.10", "2010.10-2020.10"] })
    expect (seed, program_answer(wider)) == (seed, program_answer(case))
  }
}

table rank(verdict: Answer) -> Int {
  :no      => 0
  :unknown => 1
  :yes     => 2
}

test "a larger tolerance never makes a verdict worse, and an exception never makes it better" {
  set_time_limit(120s)
  var rng = random.new(1), helped = 0, hurt = 0
  for seed in 0..case_count {
    case = random_case(seed)
    var lenient = copy case, strict = copy case
    lenient.tolerance = min((case.tolerance else 0) + 10 * rng.below(6), 100)
    for _, edit term in strict.rules { term = with_exceptions(term, edit rng) }

    ranks = [strict, case, lenient].map(variant => rank(program_answer(variant).0))
    expect (seed, ranks) == (seed, ranks.sorted())
    if ranks[0] < ranks[1] { hurt += 1 }
    if ranks[1] < ranks[2] { helped += 1 }
  }

  expect helped > 200 and hurt > 200
}

test "adding to the tolerance's list never makes a verdict better" {
  set_time_limit(120s)
  var rng = random.new(1), hurt = 0
  for seed in plain_case_count..case_count {
    case = random_case(seed)
    var strict = copy case
    strict.left_out.insert(rng.below(case.left_out.size + 1), entries[rng.below(entries.size)])

    ranks = [strict, case].map(variant => rank(program_answer(variant).0))
    expect (seed, ranks) == (seed, ranks.sorted())
    if ranks[0] < ranks[1] { hurt += 1 }
  }

  expect hurt > 200
}

test "a list of all goods gives the verdict and the needs of no tolerance" {
  set_time_limit(120s)
  for seed in first_case_with_list..case_count {
    case = random_case(seed)
    expect (seed, program_answer(Case { ..case, left_out: ["00-99"] }))
      == (seed, program_answer(Case { ..case, tolerance: none }))
  }
}

fn product_code_matters(case: Case) -> Bool {
  codes = full_codes.filter(code => code.starts_with(case.rows[0].code))
  fillings_of(case.rows).any(rows => codes.any(code => {
    var recoded = copy rows
    recoded[0].code = code
    qualifies(recoded, 0, case) != qualifies(rows, 0, case)
  }))
}

test "digits that only the tolerance's list looks at are asked for just when they matter" {
  set_time_limit(120s)
  var asked = 0
  for seed in first_case_with_list..case_count {
    var case = random_case(seed)
    if not has_full_assembly_codes(case.rows) { continue }

    case.rows[0].code.truncate(2)
    case.rules = Map.of_pairs([("10", :shift(2, [])), ("20", :shift(2, ["1020"]))])
    (verdict, needs) = program_answer(case)
    is_asked = needs.any(need => need.fact == :code and need.entry.line == 2)
    expect (seed, verdict, is_asked) == (seed, exact_verdict(case), product_code_matters(case))
    if is_asked { asked += 1 }
  }

  expect asked > 200
}
