// Compares the statuses, amounts and shares that the report prints with the slow model's.
import ../answer { Answer }
import ../judgment { judge }
import ../needs { needs_of }
import ../report { report }
import ./drawing { Kind, draws_of, random_case }
import ./model {
  Case, Row, Term, breaks, falls_under, fillings_of, foreign_parts, has_full_assembly_codes, is_met,
  parts_of, qualifies, tolerance_exception_for, tolerance_for,
}
import ./program { answer_for, read_case, term_text, written_cost }

// A case, every way of filling its gaps, and whether each row originates in all of them or none.
type Solved { case: Case, fillings: List<List<Row>>, statuses: List<Answer> }

fn solve(case: Case) -> Solved {
  fillings = fillings_of(case.rows)
  statuses = List.filled_by(
    case.rows.size,
    at => answer_for(fillings.map(rows => qualifies(rows, at, case))),
  )
  Solved { case, fillings, statuses }
}

fn choose(answer: Answer, yes: Str, no: Str, unknown: Str) -> Text {
  match answer {
    :yes => yes
    :no => no
    :unknown => unknown
  }
}

fn written_share(cost: Int, price: Int) -> Text {
  hundredths = cost.mul_div(10_000, price, :up) else panic("a share is at most the whole")
  "{hundredths / 100}.{(hundredths % 100).zero_pad(2)}%"
}

// How each line about an assembly begins, after those about its subassemblies.
fn Solved.assembly_lines(self, at: Int) -> List<Text> {
  rows = @case.rows
  parts = parts_of(rows, at)
  var lines = List<Text>()
  for part in parts.filter(part => not parts_of(rows, part).is_empty()) {
    cost = written_cost(rows[part].cost)
    lines += @assembly_lines(part)
    lines.push(
      choose(
        @statuses[part],
        "part qualifies and is absorbed: all {cost} is originating.",
        "part does not qualify: all {cost} is non-originating.",
        "part is undetermined: all {cost} is in doubt.",
      )
    )
  }

  row = rows[at]
  lines.push("part (line {at + 2}): code {row.code}, price {written_cost(row.cost)}\n")
  lines.push("Line Part Code Origin Cost Status")
  lines += parts.map(part => @table_line(part))
  lines.push(match row.origin[..] {
    "DE" => "Made in DE, a member."
    "CN" => "Made in CN, which isn't a member"
    else => "The bill doesn't say where it's made."
  })

  if parts.all(part => @statuses[part] == :yes) { return lines + ["All its parts are originating"] }

  prefix = if @case.rules.has(row.code) { row.code[..] } else { row.code[..2] }
  term = @case.rules.get(prefix) else return lines + ["No rule covers {row.code}."]
  lines + ["Rule for {prefix} ("] + @term_lines(at, term)
}

fn Solved.table_line(self, at: Int) -> Text {
  row = @case.rows[at]
  code = if row.code == "" { "?" } else { row.code }
  origin = if row.origin == "" { "?" } else { row.origin }
  originating = if parts_of(@case.rows, at).is_empty() {
    "originating"
  } else {
    "originating (absorbed)"
  }

  status = choose(@statuses[at], originating, "non-originating", "in doubt")
  "{at + 2} part {code} {origin} {written_cost(row.cost)} {status}\n"
}

fn Solved.term_lines(self, at: Int, term: Term) -> List<Text> {
  tolerance = tolerance_for(@case.rows[at], @case)
  outcomes =
    @fillings.map(rows => is_met(term, rows[at], foreign_parts(rows, at, @case), tolerance))
  outcome = choose(answer_for(outcomes), "[met]", "[not met]", "[open]")
  match term {
    :shift(length, exceptions) =>
      ["{outcome} {term_text(term)}\n"] + @shift_lines(at, length, exceptions)
    :cap(percent) => [
      "{outcome} foreign <= {percent}%\n",
      "Non-originating parts cost {@cost_of(at, _ => true)}.",
    ]
    :both(a, b) | :either(a, b) => [outcome] + @term_lines(at, a) + @term_lines(at, b)
  }
}

fn Solved.shift_lines(self, at: Int, length: Int, exceptions: [Text]) -> List<Text> {
  digits = if length == 1 { "first digit" } else { "first {length} digits" }
  suspects = parts_of(@case.rows, at).filter(
    part => @fillings.any(
      rows => not qualifies(rows, part, @case) and breaks(rows[part], rows[at], length, exceptions)
    )
  )
  if suspects.is_empty() {
    ending = if exceptions.is_empty() { "" } else { " and falls under no exception" }
    return ["Every part is originating, or differs in the {digits}{ending}.\n"]
  }

  var lines = List<Text>()
  for part in suspects {
    is_same = answer_for(@fillings.map(rows => breaks(rows[part], rows[at], length, [])))
    var reasons = List<(Answer, Text)>()
    reasons.push((is_same, "{choose(is_same, "has", "", "may have")} the same {digits}"))
    for exception in exceptions {
      falls = answer_for(@fillings.map(rows => falls_under(rows[part].code, exception)))
      reasons.push(
        (falls, "{choose(falls, "falls", "", "may fall")} under the exception {exception}")
      )
    }

    best =
      reasons.filter(reason => reason.0 == :yes) + reasons.filter(reason => reason.0 == :unknown)
    status = choose(@statuses[part], "", "is", "may be")
    lines.push("part (line {part + 2}) {status} non-originating, and {best[0].1}.\n")
  }

  percent = @case.tolerance else return lines
  if tolerance_exception_for(@case.rows[at], @case) is some(exception) {
    return lines + ["The tolerance doesn't apply to goods under {exception}.\n"]
  }

  cost = @cost_of(at, part => breaks(part, @case.rows[at], length, exceptions))
  lines + ["Parts that break the shift cost {cost}. The tolerance is {percent}%.\n"]
}

// What the non-originating parts that count could cost.
fn Solved.cost_of(self, at: Int, counts: fn(Row) -> Bool) -> Text {
  totals = @fillings
    .map(rows => foreign_parts(rows, at, @case).filter(counts).sum(part => part.cost))
    .sorted()
  var ends: List<Int> = [totals[0], totals[totals.size - 1]]
  ends.dedup()
  costs = ends.map(cost => written_cost(cost)).join(" to ")
  shares = ends.map(cost => written_share(cost, @case.rows[at].cost)).join(" to ")
  "{costs}, which is {shares} of the price"
}

test "every status, amount and share in a report is the model's" {
  set_time_limit(120s)
  var ranges = 0
  for draw in draws_of([each(Kind.all)], 5000) {
    case = random_case(draw)

    // These lines are for an assembly with one rule. report.tests has those with several.
    if not has_full_assembly_codes(case.rows) { continue }

    (product, agreement) = read_case(case)
    judgment = judge(product, agreement)
    solved = solve(case)
    var expected = solved.assembly_lines(0)
    expected.push(
      "Verdict: part {choose(solved.statuses[0], "qualifies", "does not qualify", "is undetermined")}"
    )

    // The needs themselves are checked in verdicts.tests.
    for need in needs_of(judgment, agreement) {
      code = case.rows[need.entry.line - 2].code
      wanted = match need.fact {
        :origin => "the origin of"
        :rule => "a rule that covers {code}, for"
        :code => if code == "" { "the code of" } else { "more digits than {code} in the code of" }
      }

      expected.push("Needed: {wanted} part (line {need.entry.line})")
    }

    lines = report(judgment, agreement)
      .lines()
      .filter(line => not line.is_blank())
      .map(line => "{line.words().list().join(" ")}\n")
    expect (draw, lines.size) == (draw, expected.size)
    for at, line in lines {
      expect (draw, line.first_bytes(expected[at].size)) == (draw, expected[at][..])
    }

    ranges += lines.count(line => line.contains("% to "))
  }

  expect ranges > 500
}
