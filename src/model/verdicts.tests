// Compares the program's verdicts and needs with the slow model's, and with its own on similar
// cases.
import random
import ../answer { Answer }
import ../needs { Need }
import ./drawing { Kind, draws_of, random_case, random_exception, with_exceptions }
import ./model {
  Case, Row, Term, fillings_of, full_codes, has_full_assembly_codes, parts_of, qualifies,
}
import ./program { answer_for, program_answer }

fn compares_more_than(term: Term, size: Int) -> Bool {
  match term {
    :shift(length, _) => length > size
    :cap(_) => false
    :both(a, b) | :either(a, b) => compares_more_than(a, size) or compares_more_than(b, size)
  }
}

// Whether some assembly's missing digits have two effects, which the program weighs separately
// (NOTES.md). Its parent's rule may compare them, or they may lead away from a rule that does.
fn has_digits_with_two_effects(case: Case) -> Bool {
  for at, row in case.rows {
    parts = parts_of(case.rows, at)
    if parts.is_empty() { continue }

    rules = case.rules.filter_map(
      (prefix, term) => if prefix.starts_with(row.code) or row.code.starts_with(prefix) {
        term
      } else {
        none
      }
    )
    subassemblies = parts.filter(part => not parts_of(case.rows, part).is_empty())
    if subassemblies.any(
      part => rules.any(term => compares_more_than(term, case.rows[part].code.size))
    ) {
      return true
    }

    if rules.size > 1
        and case.rules.get(row.code) is some(broadest)
        and compares_more_than(broadest, row.code.size) {
      return true
    }
  }

  false
}

// What someone would learn by looking up a need. A code leads them to its rule too.
fn learned(need: Need, filling: [Row]) -> Text {
  row = filling[need.entry.line - 2]
  match need.fact {
    :origin => row.origin
    :code => "{row.code} {row.meets_missing_rule}"
    :rule => "{row.meets_missing_rule}"
  }
}

fn exact_verdict(case: Case) -> Answer {
  answer_for(fillings_of(case.rows).map(filling => qualifies(filling, 0, case)))
}

table rank(verdict: Answer) -> Int {
  :no      => 0
  :unknown => 1
  :yes     => 2
}

fn product_code_matters(case: Case) -> Bool {
  codes = full_codes.filter(code => code.starts_with(case.rows[0].code))
  fillings_of(case.rows).any(rows => codes.any(code => {
    var recoded = copy rows
    recoded[0].code = code
    qualifies(recoded, 0, case) != qualifies(rows, 0, case)
  }))
}

test "a verdict is definite just when every way of filling the gaps agrees" {
  set_time_limit(120s)
  draws = draws_of(Kind.all)
  var counts = Map<Answer, Int>()
  for draw in draws {
    case = random_case(draw)
    exact = exact_verdict(case)
    verdict = program_answer(case).0
    counts.increment(verdict)

    // With exceptions or a tolerance, an assembly's missing digits can also help one part just when
    // they hurt another, and the parts are weighed separately.
    is_weighed_exactly = not has_digits_with_two_effects(case)
      and (draw.kind == :plain or has_full_assembly_codes(case.rows))
    if verdict != :unknown or is_weighed_exactly { expect (draw, verdict) == (draw, exact) }
  }

  expect Answer.all.all(verdict => (counts.get(verdict) else 0) > draws.size / 10)
}

test "the facts that are asked for are missing, and decide the outcome" {
  set_time_limit(120s)
  for draw in draws_of(Kind.all) {
    case = random_case(draw)
    (verdict, needs) = program_answer(case)
    expect needs.is_empty() == (verdict != :unknown)

    for need in needs {
      row = case.rows[need.entry.line - 2]
      expect match need.fact {
        :origin => row.origin == ""
        :code => row.code.size < 4
        :rule => not case.rules.any((prefix, _) => row.code.starts_with(prefix))
      }
    }

    var outcomes = Map<List<Text>, Bool>()
    for filling in fillings_of(case.rows) {
      outcome = qualifies(filling, 0, case)
      earlier = outcomes.get_or_insert(needs.map(need => learned(need, filling)), outcome)
      expect (draw, outcome) == (draw, earlier)
    }
  }
}

test "a rule for other goods changes neither the verdict nor the needs" {
  set_time_limit(120s)
  for draw in draws_of(Kind.all) {
    case = random_case(draw)

    // An assembly with no code could be any goods.
    if case.rows.any(row => row.code == "") { continue }

    var wider = copy case
    wider.rules["4010"] =
      :shift(8, if draw.kind == :plain { [] } else { ["1010.10", "2010.10-2020.10"] })
    expect (draw, program_answer(wider)) == (draw, program_answer(case))
  }
}

test "a larger tolerance never makes a verdict worse, and an exception never makes it better" {
  set_time_limit(120s)
  var rng = random.new(1), helped = 0, hurt = 0
  for draw in draws_of(Kind.all) {
    case = random_case(draw)
    var lenient = copy case, strict = copy case
    lenient.tolerance = min((case.tolerance else 0) + 10 * rng.below(6), 100)
    for _, edit term in strict.rules { term = with_exceptions(term, edit rng) }

    ranks = [strict, case, lenient].map(variant => rank(program_answer(variant).0))
    expect (draw, ranks) == (draw, ranks.sorted())
    if ranks[0] < ranks[1] { hurt += 1 }
    if ranks[1] < ranks[2] { helped += 1 }
  }

  expect helped > 200 and hurt > 200
}

test "adding an exception to the tolerance never makes a verdict better" {
  set_time_limit(120s)
  var rng = random.new(1), hurt = 0
  for draw in draws_of([:shift_exceptions, :tolerance_exceptions]) {
    case = random_case(draw)
    var strict = copy case
    strict.tolerance_exceptions.insert(
      rng.below(case.tolerance_exceptions.size + 1),
      random_exception(edit rng),
    )

    ranks = [strict, case].map(variant => rank(program_answer(variant).0))
    expect (draw, ranks) == (draw, ranks.sorted())
    if ranks[0] < ranks[1] { hurt += 1 }
  }

  expect hurt > 200
}

test "excepting all goods gives the verdict and the needs of no tolerance" {
  set_time_limit(120s)
  for draw in draws_of([:tolerance_exceptions]) {
    case = random_case(draw)
    expect (draw, program_answer(Case { ..case, tolerance_exceptions: ["00-99"] }))
      == (draw, program_answer(Case { ..case, tolerance: none }))
  }
}

test "digits that only the tolerance's exceptions look at are asked for just when they matter" {
  set_time_limit(120s)
  var asked = 0
  for draw in draws_of([:tolerance_exceptions]) {
    var case = random_case(draw)
    if not has_full_assembly_codes(case.rows) { continue }

    case.rows[0].code.truncate(2)
    case.rules = Map.of_pairs([("10", :shift(2, [])), ("20", :shift(2, ["1020"]))])
    (verdict, needs) = program_answer(case)
    is_asked = needs.any(need => need.fact == :code and need.entry.line == 2)
    expect (draw, verdict, is_asked) == (draw, exact_verdict(case), product_code_matters(case))
    if is_asked { asked += 1 }
  }

  expect asked > 200
}
