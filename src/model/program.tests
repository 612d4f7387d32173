// Puts the model's cases and outcomes in the program's terms, and runs the program on a case.
import ../agreement { Agreement }
import ../answer { Answer }
import ../bill { Item }
import ../bill_file { read_bill }
import ../judgment { judge }
import ../needs { Need, needs_of }
import ../rules_file { read_agreement }
import ../samples { bill_header }
import ./model { Case, Term }

pub fn term_text(term: Term) -> Text {
  match term {
    :shift(length, exceptions) if exceptions.is_empty() => "shift {length}"
    :shift(length, exceptions) => "shift {length} except {exceptions.join(", ")}"
    :cap(percent) => "foreign <= {percent}%"
    :both(a, b) => "({term_text(a)} and {term_text(b)})"
    :either(a, b) => "({term_text(a)} or {term_text(b)})"
  }
}

// The model counts in ten-thousandths. An amount has two places unless it needs more.
pub fn written_cost(cost: Int) -> Text {
  whole = cost / 10_000
  fraction = cost % 10_000
  if fraction % 100 == 0 { return "{whole}.{(fraction / 100).zero_pad(2)}" }
  if fraction % 10 == 0 { return "{whole}.{(fraction / 10).zero_pad(3)}" }

  "{whole}.{fraction.zero_pad(4)}"
}

// Row n is on line n + 2 of the bill.
pub fn read_case(case: Case) -> (Item, Agreement) {
  rows = case.rows.map(row => "{row.level},part,{row.code},{row.origin},{written_cost(row.cost)}\n")
  rules = case.rules.map((prefix, term) => "{prefix}: {term_text(term)}\n")
  product = read_bill(bill_header + rows.join(""))
  list = if case.tolerance_exceptions.is_empty() {
    ""
  } else {
    " except {case.tolerance_exceptions.join(", ")}"
  }

  tolerance = if case.tolerance is some(percent) { "tolerance: {percent}%{list}" } else { "" }
  agreement = read_agreement("members: DE\n" + rules.join("") + tolerance)
  (product, agreement)
}

pub fn program_answer(case: Case) -> (Answer, List<Need>) {
  (product, agreement) = read_case(case)
  judgment = judge(product, agreement)
  (judgment.originates(), needs_of(judgment, agreement))
}

// The answer that the program should give, if the ways of filling the gaps have these outcomes.
pub fn answer_for(outcomes: [Bool]) -> Answer {
  if not outcomes.has(false) { :yes } else if outcomes.has(true) { :unknown } else { :no }
}
