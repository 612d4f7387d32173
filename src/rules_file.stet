// Reads a rules file, whose lines look like these:
//
//     members: DE, FR, CA
//     tolerance: 10% except 50-63, 9404
//     8712: shift 4 and (shift 2 or foreign <= 45%)  # bicycles
//     8714: shift 4 except 7208.10-7216.99, 4011
import scan
import unicode
import ./agreement { Agreement, Country, Provision, is_placeholder_country, read_country }
import ./code { Code }
import ./exception { Exception }
import ./exception_list { ExceptionList }
import ./mistake { Mistake }
import ./money { Percent, read_percent }
import ./rule { Rule, Shift, ShiftLength, max_shift_length }
import ./tolerance { Tolerance }

const letters = ascii_set("abcdefghijklmnopqrstuvwxyz")
const number_chars = ascii_set("0123456789.")
const code_chars = ascii_set("0123456789. ")
const tolerance_hint = `expected 0% to 100% with at most 2 decimal places, as in "tolerance: 10%"`

// What one line of the file says. A tolerance's text is left for `Draft.add` to read.
type Statement = members(List<Country>) | tolerance(Text) | rule(Code, Rule)

// What's wrong with a line. Only `read_agreement` turns this into a mistake with a line number.
type BadLine { message: Text }

type StatedTolerance { tolerance: Tolerance, line: Int }

// What the lines so far have said.
type Draft {
  members: List<Country> = [],
  provisions: Map<Code, Provision> = Map(),
  stated_tolerance: StatedTolerance? = none,
}
  claim every prefix, provision in @provisions { provision.prefix == prefix }

pub fn read_agreement(text: Str) -> Agreement {
  var draft = Draft {}
  for index, line_text in text.trim_prefix("\u{feff}").lines() {
    line = index + 1
    {
      if read_statement(line_text) is some(statement) { draft.add(statement, line) }
    } catch failure {
      message: Text = match failure {
        BadLine(e) => e.message
        scan.ParseError(e) => e.message
        TooDeep(_) => "the parentheses are nested too deeply"
      }

      fail Mistake { line, message }
    }
  }

  draft.finish()
}

// A second rule for one code is refused, and so is a second tolerance. That's refused before its
// text is read, since no rewording could mend it.
fn Draft.add(edit self, take statement: Statement, line: Int) {
  match take statement {
    :members(countries) => @members += countries
    :tolerance(text) => {
      if @stated_tolerance is some(earlier) {
        fail BadLine { message: "there is already a tolerance, on line {earlier.line}" }
      }

      @stated_tolerance = StatedTolerance { tolerance: read_tolerance(text), line }
    }
    :rule(prefix, rule) => {
      if @provisions.get(prefix) is some(earlier) {
        fail BadLine { message: "{prefix.text()} already has a rule, on line {earlier.line}" }
      }

      @provisions[prefix] = Provision { prefix, rule, line }
    }
  }
}

fn Draft.finish(self) -> Agreement {
  if @members.is_empty() {
    fail Mistake { line: none, message: `no members are listed, as in "members: DE, FR"` }
  }

  Agreement(@members, @provisions, @stated_tolerance?.tolerance)
}

// Returns none for a line that's blank, or is only a comment.
fn read_statement(line: Str) -> Statement? {
  if has_inner_line_break(line) {
    fail BadLine { message: "this line has a line break in it that isn't LF or CR LF" }
  }

  content = line.cut('#').0.lower_ascii()
  if content.is_blank() { return none }

  (label, some(body)) = content.cut(':')
    else fail BadLine { message: `expected "members: COUNTRIES" or "CODE: RULE"` }
  match label.trim() {
    "members" => :members(read_members(body))
    "tolerance" => :tolerance(body)
    code => :rule(read_prefix(code), read_rule(body))
  }
}

// An editor may show these as line breaks, so a comment would silently swallow the next rule.
fn has_inner_line_break(line: Str) -> Bool {
  unicode.trim(line).chars
    .any(char => char is '\r' | '\u{b}' | '\u{c}' | '\u{85}' | '\u{2028}' | '\u{2029}')
}

fn read_members(text: Str) -> List<Country> {
  var members = List<Country>()
  for word in text.replace(",", " ").words() {
    if is_placeholder_country(word) {
      fail BadLine { message: "\"{word}\" stands for an unknown country, so it can't be a member" }
    }

    country = read_country(word)
      else fail BadLine { message: "a member must be two letters such as DE, not \"{word}\"" }
    members.push(country)
  }

  members
}

fn read_tolerance(text: Str) -> Tolerance {
  var input = scan.new(text)
  percent = eat_percent(edit input) else fail input.error(tolerance_hint)
  exceptions = read_exceptions(edit input)
  if input.skip_to_token() is not none {
    if exceptions.is_empty() { fail input.error(tolerance_hint) }
    fail input.error(`expected "," or the end of the line`)
  }

  Tolerance { percent, exceptions: Frozen.of(exceptions) }
}

fn read_prefix(text: Str) -> Code {
  Code.read(text) else fail BadLine {
    message: "expected \"members\" or one code such as 0901.21, not \"{text}\"",
  }
}

fn read_rule(text: Str) -> Rule {
  var input = scan.new(text)
  rule = read_combination(edit input)
  if input.skip_to_token() is not none {
    fail input.error(`expected "and", "or" or the end of the line`)
  }

  rule
}

// Neither "and" nor "or" binds tighter, since a wrong guess about that would change verdicts.
fn read_combination(edit input: scan.Scanner) -> Rule {
  max_depth 100

  var rules: List<Rule> = [read_operand(edit input)], has_and = false, has_or = false
  loop {
    if input.eat_keyword("and", letters) {
      has_and = true
    } else if input.eat_keyword("or", letters) {
      has_or = true
    } else {
      break
    }

    rules.push(read_operand(edit input))
  }

  if has_and and has_or { fail input.error(`use parentheses to mix "and" with "or"`) }
  if has_and { :all_of(rules) } else if has_or { :any_of(rules) } else { rules[0] }
}

fn read_operand(edit input: scan.Scanner) -> Rule {
  if input.eat_keyword("shift", letters) { return :shift(read_shift(edit input)) }
  if input.eat_keyword("foreign", letters) { return :cap(read_cap(edit input)) }
  if not input.eat_token("(") {
    fail input.error(`expected a rule such as "shift 4" or "foreign <= 40%"`)
  }

  rule = read_combination(edit input)
  if not input.eat_token(")") { fail input.error(`expected "and", "or" or ")"`) }

  rule
}

fn read_shift(edit input: scan.Scanner) -> Shift {
  length = read_length(edit input)
  Shift { length, exceptions: read_exceptions(edit input) }
}

// Reads "except" and its list, if they come next.
fn read_exceptions(edit input: scan.Scanner) -> ExceptionList {
  if not input.eat_keyword("except", letters) { return ExceptionList {} }

  var exceptions: List<Exception> = [read_exception(edit input)]
  while input.eat_token(",") { exceptions.push(read_exception(edit input)) }
  ExceptionList { items: exceptions }
}

fn read_exception(edit input: scan.Scanner) -> Exception {
  low = read_excepted_code(edit input)
  if not input.eat_token("-") { return Exception.single(low) }

  high = read_excepted_code(edit input)
  written = "{low.text()}-{high.text()}"
  if low.digits.size != high.digits.size {
    fail input.error("the ends of the range {written} must be equally long")
  }

  if low.digits > high.digits { fail input.error("the range {written} is backwards") }

  Exception { low, high, is_range: true }
}

fn read_excepted_code(edit input: scan.Scanner) -> Code {
  text = input.eat_word(code_chars).trim()
  if text.is_empty() {
    fail input.error(`expected a code, as in "except 8714, 4011-4013"`)
  }

  // A bill may space one code as 4011 87, but here that could as well be two.
  if text.has(' ') {
    fail input.error("\"{text}\" has a space: put commas between codes and dots inside them")
  }

  Code.read(text) else fail input.error("expected one code such as 0901.21, not \"{text}\"")
}

fn read_length(edit input: scan.Scanner) -> ShiftLength {
  if input.eat_word(number_chars).to_int() is some(number)
      and ShiftLength.of(number) is some(length) {
    return length
  }

  fail input.error(
    "expected how many digits to compare, from 1 to {max_shift_length}, as in \"shift 4\""
  )
}

fn read_cap(edit input: scan.Scanner) -> Percent {
  if input.eat_token("<=") and eat_percent(edit input) is some(percent) { return percent }

  fail input.error(
    `expected a cap from 0% to 100% with at most 2 decimal places, as in "foreign <= 40%"`
  )
}

fn eat_percent(edit input: scan.Scanner) -> Percent? {
  percent = try read_percent(input.eat_word(number_chars))
  if input.eat_token("%") { percent } else { none }
}
