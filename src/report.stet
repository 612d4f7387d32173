// Writes the reasoning for each assembly, innermost first, and then the verdict.
import printf
import unicode
import ./agreement { Agreement, Provision }
import ./answer { Answer }
import ./bill { Entry }
import ./code { Code }
import ./costs { cost_with, rule_sees_listed_costs }
import ./good { CostRange, Good }
import ./judgment { Judgment }
import ./money { Money, amount_text, percent_text, share_text }
import ./needs { Need, needs_of }
import ./rule { Rule, Shift }
import ./tolerance { Tolerance }

// A code of two digits can have hundreds of rules under it, which would bury the rest of the
// report.
const max_rules_shown = 10

pub fn report(product: Judgment, agreement: Agreement) -> Text {
  proved require product.is_made_under(agreement)

  var out = ""
  add_subassemblies(edit out, product, agreement)
  add_reasoning(edit out, product, agreement)
  out.add("\nVerdict: {name_of(product.entry)} {verdict_text(product.originates())}\n")
  for need in needs_of(product, agreement) { add_line(edit out, 1, "Needed: {need_text(need)}") }
  out
}

table verdict_text(originates: Answer) -> Str {
  :yes     => "qualifies for the lower tariff."
  :no      => "does not qualify for the lower tariff."
  :unknown => "is undetermined."
}

fn need_text(need: Need) -> Text {
  entry = need.entry
  match need.fact {
    :origin => "the origin of {label(entry)}"
    :rule => "a rule that covers {entry.code.text()}, for {label(entry)}"
    :code if entry.code.is_missing() => "the code of {label(entry)}"
    :code => "more digits than {entry.code.text()} in the code of {label(entry)}"
  }
}

fn add_subassemblies(edit out: Text, assembly: Judgment, agreement: Agreement) {
  proved require assembly.is_made_under(agreement)

  for part in assembly.parts {
    if part.parts.is_empty() { continue }

    add_subassemblies(edit out, part, agreement)
    add_reasoning(edit out, part, agreement)
    add_line(edit out, 1, "{name_of(part.entry)} {consequence(part)}\n")
  }
}

fn consequence(subassembly: Judgment) -> Text {
  cost = amount_text(subassembly.entry.cost)
  match subassembly.originates() {
    :yes => "qualifies and is absorbed: all {cost} is originating."
    :no => "does not qualify: all {cost} is non-originating."
    :unknown => "is undetermined: all {cost} is in doubt."
  }
}

fn add_reasoning(edit out: Text, assembly: Judgment, agreement: Agreement) {
  proved require assembly.sees_only_direct_parts()

  entry = assembly.entry
  out.add("{label(entry)}: code {code_text(entry)}, price {amount_text(entry.cost)}\n")
  for row in parts_table(assembly.parts).lines() { add_line(edit out, 1, row) }
  add_line(edit out, 1, place_text(assembly))

  match assembly.lookup {
    none => add_line(edit out, 1, "All its parts are originating, so it would meet any rule.")
    some(:needs_code) => add_line(edit out, 1, "Its code is missing or too short to choose a rule.")
    some(:needs_rule) => add_line(edit out, 1, "No rule covers {entry.code.text()}.")
    some(:found(provision)) => add_provision(edit out, assembly, provision)
    some(:several) => add_candidates(edit out, assembly, agreement.candidates(entry.code))
  }
}

fn add_candidates(edit out: Text, assembly: Judgment, candidates: [Provision]) {
  proved require assembly.sees_only_direct_parts()

  start = "Its code is too short to choose among {candidates.size} rules"
  add_line(edit out, 1, match assembly.meets_rule {
    :yes => "{start}, but it meets each of them."
    :no => "{start}, but it meets none of them."
    :unknown => "{start}."
  })

  for at in positions_to_show(outcomes_of(assembly, candidates)) {
    add_provision(edit out, assembly, candidates[at])
  }

  if candidates.size > max_rules_shown {
    add_line(edit out, 1, "Only {max_rules_shown} of those rules are shown.")
  }
}

fn outcomes_of(assembly: Judgment, candidates: [Provision]) -> List<Answer> {
  // The rules are already known to agree, and there may be thousands of them to try again.
  if assembly.meets_rule != :unknown { return List.filled(candidates.size, assembly.meets_rule) }

  candidates.map(provision => assembly.good.under(provision.prefix).meets(provision.rule))
}

// Chooses the first rule with each outcome, and fills up with the earliest of the rest.
fn positions_to_show(outcomes: [Answer]) -> List<Int> {
  claim every at in result { 0 <= at < outcomes.size }
  claim every outcome in outcomes {
    any at in result { outcomes[at] == outcome }
  }

  var shown: List<Int> = Answer.all.filter_map(outcome => outcomes.find(outcome))
  for at in 0..outcomes.size {
    if shown.size == max_rules_shown { break }
    shown.push_unique(at)
  }

  shown.sorted()
}

fn add_provision(edit out: Text, assembly: Judgment, provision: Provision) {
  proved require assembly.sees_only_direct_parts()

  add_line(edit out, 1, "Rule for {provision.prefix.text()} (rules line {provision.line}):")
  add_rule(edit out, 2, assembly, assembly.good.under(provision.prefix), provision.rule)
}

fn parts_table(parts: [Judgment]) -> Text {
  var rows: List<List<Text>> = [["Line", "Part", "Code", "Origin", "Cost", "Status"]]
  for part in parts {
    entry = part.entry
    cost = amount_text(entry.cost)
    rows.push([
      "{entry.line}",
      entry.name,
      code_text(entry),
      entry.origin else "?",
      cost,
      status_text(part),
    ])
  }

  unicode.format_table(rows, [:right, :left, :left, :left, :right])
}

fn status_text(part: Judgment) -> Text {
  is_subassembly = not part.parts.is_empty()
  match part.originates() {
    :yes => if is_subassembly { "originating (absorbed)" } else { "originating" }
    :no => "non-originating"
    :unknown => "in doubt"
  }
}

fn place_text(assembly: Judgment) -> Text {
  country = assembly.entry.origin else return "The bill doesn't say where it's made."
  if assembly.is_from_member == :yes { return "Made in {country}, a member." }

  "Made in {country}, which isn't a member, so it can't qualify."
}

table outcome_text(is_met: Answer) -> Str {
  :yes     => "[met]"
  :no      => "[not met]"
  :unknown => "[open]"
}

fn add_rule(edit out: Text, depth: Int, assembly: Judgment, good: Good, rule: Rule) {
  proved require assembly.sees_only_direct_parts()

  add_line(edit out, depth, "{outcome_text(good.meets(rule))} {rule.text()}")
  match rule {
    :shift(shift) => for reason in shift_reasons(assembly.parts, good, shift) {
      add_line(edit out, depth + 1, reason)
    }
    :cap(_) => add_line(edit out, depth + 1, cap_reason(assembly))
    :all_of(rules) | :any_of(rules) => for inner in rules {
      add_rule(edit out, depth + 1, assembly, good, inner)
    }
  }
}

fn shift_reasons(parts: [Judgment], good: Good, shift: Shift) -> List<Text> {
  var reasons = List<Text>()
  for part in parts {
    if part.material().passes_shift(good.code, shift) == :yes { continue }

    status = if part.originates() == :no { "is" } else { "may be" }
    breach = breach_text(part.entry.code, good.code, shift)
    reasons.push("{label(part.entry)} {status} non-originating, and {breach}.")
  }

  if reasons.is_empty() {
    ending = if shift.exceptions.is_empty() { "" } else { " and falls under no exception" }
    return ["Every part is originating, or differs in the {digits_text(shift)}{ending}."]
  }

  if good.tolerance is some(tolerance) { reasons += tolerance_reasons(tolerance, good, shift) }

  reasons
}

fn tolerance_reasons(tolerance: Tolerance, good: Good, shift: Shift) -> List<Text> {
  match tolerance.exceptions.best_match(good.code) {
    :sure(exception) => ["The tolerance doesn't apply to goods under {exception.text()}."]
    :possible(exception) => [
      breaking_cost_text(tolerance, good, shift),
      "The tolerance may not apply, since {good.code.text()} may fall under {exception.text()}.",
    ]
    :nothing => [breaking_cost_text(tolerance, good, shift)]
  }
}

fn breaking_cost_text(tolerance: Tolerance, good: Good, shift: Shift) -> Text {
  cost = cost_text(good.breaking_cost(shift), good.price)
  "Parts that break the shift cost {cost}. The tolerance is {percent_text(tolerance.percent)}."
}

// Why a code does or may break a shift: the first reason that's sure, or else the first that's
// possible.
fn breach_text(code: Code, good_code: Code, shift: Shift) -> Text {
  differs = code.differs_from(good_code, shift.length)
  if differs == :no { return "has the same {digits_text(shift)}" }

  match shift.exceptions.best_match(code) {
    :sure(exception) => "falls under the exception {exception.text()}"
    _ if differs == :unknown => "may have the same {digits_text(shift)}"
    :possible(exception) => "may fall under the exception {exception.text()}"
    :nothing => panic("the code may break the shift")
  }
}

fn digits_text(shift: Shift) -> Text {
  if shift.length == 1 { "first digit" } else { "first {shift.length} digits" }
}

fn cap_reason(assembly: Judgment) -> Text {
  proved require assembly.sees_only_direct_parts()

  // The amounts are the totals of the parts that are listed, and the shares are of this item's
  // price.
  claim any least: Money, most: Money {
    least.units == cost_with(:no, assembly.parts)
      and most.units == least.units + cost_with(:unknown, assembly.parts)
      and result == foreign_cost_text(CostRange { least, most }, assembly.entry.cost)
  }

  good = assembly.good

  // The good's materials have the same totals as the parts in the table.
  proof rule_sees_listed_costs(good.materials, assembly.parts)
  foreign_cost_text(good.foreign_cost(), good.price)
}

fn foreign_cost_text(cost: CostRange, price: Money) -> Text {
  "Non-originating parts cost {cost_text(cost, price)}."
}

fn cost_text(cost: CostRange, price: Money) -> Text {
  var amount = amount_text(cost.least), share = share_text(cost.least, price)
  if cost.most != cost.least {
    amount.add(" to {amount_text(cost.most)}")
    share.add(" to {share_text(cost.most, price)}")
  }

  "{amount}, which is {share} of the price"
}

fn add_line(edit out: Text, depth: Int, line: Str) { out.add("{"  ".repeat(depth)}{line}\n") }

// A line break or an escape in a name could otherwise fake a line of the report, and so could a
// name such as "Verdict: …", since some lines begin with one.
fn name_of(entry: Entry) -> Text {
  name = printf.replace_control_chars(entry.name)
  if name.has(':') { "\"{name}\"" } else { name }
}

fn label(entry: Entry) -> Text { "{name_of(entry)} (line {entry.line})" }

fn code_text(entry: Entry) -> Text {
  if entry.code.is_missing() { "?" } else { entry.code.text() }
}
