import ./samples { mistake, shift, tolerance_of }

// Each of these either ends a line, or gets it refused whatever else it says.
const line_breaks: List<Char> = ['\n', '\r', '\u{b}', '\u{c}', '\u{85}', '\u{2028}', '\u{2029}']

fn rule_mistake(rule: Str) -> Text { mistake(read_agreement, "members: DE\n87: {rule}") }

test "a file has members, rules, comments and blank lines" {
  agreement = read_agreement(
    "\u{feff}# A deal\r\nMembers: de, FR\r\n\r\n8712.00 : Shift 4  # bicycles\r\nmembers: CA MX\r\n"
  )
  expect agreement.members == ["DE", "FR", "CA", "MX"]
  expect agreement.provisions
    == [Provision { prefix: Code { digits: "871200".bytes }, rule: shift(4), line: 4 }]
}

test "rules are joined by and, or and parentheses" {
  expect read_rule("shift 2 or shift 4 or foreign<=42.5 %")
    == :any_of([shift(2), shift(4), :cap(42.5)])
  expect read_rule("((shift 4)) and (shift 2 or foreign <= 0%)")
    == :all_of([shift(4), :any_of([shift(2), :cap(0)])])
}

test "a rule is written as it's read" {
  text = each("foreign <= 100%", "shift 2 or (shift 4 and foreign <= 42.5%)")
  expect read_rule(text).text() == text
}

test "a malformed rule is pointed out" {
  expect rule_mistake("shift 2 or shift 4 and foreign <= 40%")
    == `2: use parentheses to mix "and" with "or"`
  expect rule_mistake(each("", "CTH", "shift 4 or", "()"))
    == `2: expected a rule such as "shift 4" or "foreign <= 40%"`
  expect rule_mistake(
    each("shift", "shift 0", "shift -1", "shift 4.5", "shift 99999999999999999999")
  ) == `2: expected how many digits to compare, from 1 to 12, as in "shift 4"`
  expect rule_mistake("foreign {each("40%", ">= 40%", "<= 0.4", "<= 100.01%", "<= 1.234%")}")
    .starts_with("2: expected a cap from 0% to 100%")
  expect rule_mistake(each("shift 4 unless 8714", "shift 4)"))
    == `2: expected "and", "or" or the end of the line`
  expect rule_mistake("(shift 4") == `2: expected "and", "or" or ")"`
  expect rule_mistake("(".repeat(200)) == "2: the parentheses are nested too deeply"
}

test "a shift compares 1 to 12 digits, wherever it stands" {
  length = each(0..=13)
  rule = each("shift {length}", "foreign <= 40% or (shift 2 and shift {length} except 40)")
  expect rule_mistake(rule)
    == if 1 <= length <= 12 {
      "none"
    } else {
      `2: expected how many digits to compare, from 1 to 12, as in "shift 4"`
    }
}

test "a malformed file is pointed out" {
  expect mistake(read_agreement, "87: shift 4")
    == `0: no members are listed, as in "members: DE, FR"`
  expect mistake(read_agreement, "members: Germany")
    == `1: a member must be two letters such as DE, not "germany"`
  expect mistake(read_agreement, "87 shift 4") == `1: expected "members: COUNTRIES" or "CODE: RULE"`
  expect mistake(read_agreement, "901: shift 4")
    == `1: expected "members" or one code such as 0901.21, not "901"`
  expect mistake(read_agreement, "8712.00: shift 4\n871200: shift 2")
    == "2: 8712.00 already has a rule, on line 1"
}

test "a comment can't hide a rule that an editor shows on the next line" {
  expect mistake(read_agreement, "members: DE\n87: foreign <= 50%  # vehicles\r8712: shift 4\n")
    == "2: this line has a line break in it that isn't LF or CR LF"
  expect mistake(read_agreement, "members: DE\r\r\n87: shift 4  # vehicles\r") == "none"
}

test "a mistake's line counts blank lines and comments" (paddings: List<u8>) {
  fillers = ["\n", " \r\n", "# 87: no rule\n", "members: FR\r\n"]
  start = "87: shift 2\n" + paddings.map(pick => "{fillers[Int(pick) % fillers.size]}").join("")
  bad_line = each("shift 4", "members: D", "9: shift 4", "90: shift", "87: shift 4")
  expect mistake(read_agreement, "{start}{bad_line}\nmembers: DE\n")
    .starts_with("{start.count("\n") + 1}: ")
}

test "parentheses nest 99 deep, and no deeper" {
  expect rule_mistake("{"(".repeat(99)}shift 4{")".repeat(99)}") == "none"
  expect rule_mistake("{"(".repeat(100)}shift 4{")".repeat(100)}")
    == "2: the parentheses are nested too deeply"
}

test "a rule for two codes isn't taken as a rule for one longer code" {
  expect mistake(read_agreement, "members: DE\n87: foreign <= 50%\n8714 8712: shift 2")
    == `3: expected "members" or one code such as 0901.21, not "8714 8712"`
}

test "a comment can't hide a rule behind a line separator" {
  expect mistake(
    read_agreement,
    "members: DE\n87: foreign <= 50%  # vehicles\u{2028}8712: shift 2\n",
  ) == "2: this line has a line break in it that isn't LF or CR LF"
}

// These are all of Unicode's mandatory line breaks.
test "no rule is silently lost, whatever ends each line" {
  ending = each("\n", "\r\n", "\r", "\u{b}", "\u{c}", "\u{85}", "\u{2028}", "\u{2029}")
  before = each("", "# a deal", "members: FR # so far", "90: shift 2", "90: shift 2 # optics")
  text = "members: DE\n{before}{ending}87: shift 4\n"
  agreement = read_agreement(text) catch e {
    expect e.line == 2 and not ending.ends_with("\n")
    return
  }

  expect agreement.provisions.any(provision => provision.prefix.text() == "87")
}

test "a list of exceptions ends at and, or, a parenthesis or the line's end" {
  expect read_rule("shift 4 except 8714, 4011-4013") == shift(4, except: ["8714", "4011-4013"])
  expect read_rule("shift 4 except 8714.92 or (shift 2 except 40 and (shift 6 except 72-73))")
    == :any_of([
      shift(4, except: ["8714.92"]),
      :all_of([shift(2, except: ["40"]), shift(6, except: ["72-73"])]),
    ])
}

test "exceptions are printed in their written order, however they're spaced" {
  gap = each("", " ", "  ", "\t")
  text = "shift 4 except 8714.92{gap},{gap}720810{gap}-{gap}72.16.99{gap},00,9999-9999,00{gap}"
  expect read_rule(text).text() == "shift 4 except 8714.92, 7208.10-7216.99, 00, 9999-9999, 00"
}

test "an empty list or exception is pointed out" {
  list = each("", "or shift 2", ",", "8714,", ", 8714", "87,,40", "87, and shift 2", "87-", "-87")
  expect rule_mistake("shift 4 except {list}")
    == `2: expected a code, as in "except 8714, 4011-4013"`
}

test "a bad code or range among the exceptions is pointed out" {
  code = each("901", "8714.")
  expect rule_mistake("shift 4 except {each("", "40, ", "40-")}{code}")
    == "2: expected one code such as 0901.21, not \"{code}\""
  expect rule_mistake("shift 4 except 4013-4011") == "2: the range 4013-4011 is backwards"
  expect rule_mistake("shift 4 except 8714.91-99")
    == "2: the ends of the range 8714.91-99 must be equally long"
  expect rule_mistake("shift 4 except 40-4013")
    == "2: the ends of the range 40-4013 must be equally long"
}

test "a space inside an exception's code, or inside either end of a range, is pointed out" {
  start = each("tolerance: 10%", "87: shift 4")
  code = each("8714 92 10", "8714 92", "8714. 92", "84 85", "8712 8714")
  list = each("{code}", "40, {code} , 41", "40-{code}", "7208.10 - {code}", "{code}-9404.90")
  expect mistake(read_agreement, "members: DE\n{start} except {list}")
    == "2: \"{code}\" has a space: put commas between codes and dots inside them"
}

test "nothing else passes for a list of exceptions" {
  expect rule_mistake(
    each(
      "shift 4 except 87a4",
      "shift 4 except 40-41-42",
      "shift 4 except 40\t11",
      "shift 4 except 40 except 41",
      "shift 4 except 40 and 41",
      "(shift 4) except 40",
      "foreign <= 40% except 40",
    )
  ).starts_with("2: expected ")
}

test "the tolerance may stand anywhere, and is written as a cap is" {
  var lines: List<Text> = ["members: DE", "87: shift 4"]
  expect read_agreement(lines.join("\n")).tolerance is none

  lines.insert(each(0..=2), each("tolerance: 7.5%", " Tolerance : 7.50 %  # de minimis"))
  expect read_agreement(lines.join("\n")).tolerance == tolerance_of(7.5)
}

test "a bad or second tolerance is pointed out" {
  percent = each("", "10", "%", "-1%", "100.01%", "1.234%", "7,5%", "<= 10%", "10% or 5%", "10%%")
  expect mistake(read_agreement, "members: DE\ntolerance: {percent}")
    == `2: expected 0% to 100% with at most 2 decimal places, as in "tolerance: 10%"`
  expect mistake(read_agreement, "tolerance: 0%\nmembers: DE\ntolerance: 0%")
    == "3: there is already a tolerance, on line 1"
}

test "a second tolerance is refused as one, whatever follows its colon" (ending: Text) {
  start = each("", " 5%", " 5% except ", " 5% except 50-")
  rest = ending.chars.filter(char => not line_breaks.has(char)).map(char => "{char}").join("")
  expect mistake(read_agreement, "tolerance: 10%\nmembers: DE\ntolerance:{start}{rest}")
    == "3: there is already a tolerance, on line 1"
}

test "the tolerance's list runs to the line's end or a comment" {
  line = each(
    "tolerance: 10% except 50-63, 9404.90",
    "Tolerance: 10 % EXCEPT 50 - 63,9404.90  # textiles, 64",
  )
  expect read_agreement("members: DE\n{line}\n87: shift 4").tolerance
    == tolerance_of(10, except: ["50-63", "9404.90"])
}

test "the tolerance's list has the same mistakes as a shift's" {
  list = each("", ",", "50,", "50,,63", "50-", "-63", "901", "50 63", "63-50", "50-6309", "# 50")
  message = mistake(read_agreement, "members: DE\ntolerance: 10% except {list}")
  expect message.starts_with("2: ") and message == rule_mistake("shift 4 except {list}")
}

test "the tolerance's list follows its share, and ends the only tolerance line" {
  rest = each(" and 9404", " or 9404", ")", "-64", " except 94", "; 94", "%")
  expect mistake(read_agreement, "tolerance: 10% except 50-63{rest}")
    == `1: expected "," or the end of the line`
  expect mistake(read_agreement, "tolerance: except 50-63").starts_with("1: expected 0% to 100%")
  expect mistake(read_agreement, "tolerance: 10% except 50\ntolerance: 10% except 63")
    == "2: there is already a tolerance, on line 1"
}

// How many exceptions the one list in these rules has, or none if they're refused.
fn exception_count(rules: Str) -> Int? {
  agreement = read_agreement("members: DE\n{rules}") catch Mistake(_) { return none }
  if agreement.tolerance is some(tolerance) { return tolerance.exceptions.items.size }

  :shift(read) = agreement.provisions[0].rule else panic("the list is a shift's")
  read.exceptions.items.size
}

test "a list is accepted just when it has all its commas, and then has all its exceptions" {
  start = each("tolerance: 10%", "87: shift 4")
  exceptions = ["61", "9404", "871492", "8714.92", "50-63", "4011 - 4013", "7208.10-7216.99"]
  gaps = [",", " , ", " ", "  ", "\t"]
  (first_gap, second_gap) = (each(gaps), each(gaps))
  expected: Int? = if first_gap.has(',') and second_gap.has(',') { 3 } else { none }
  for first in exceptions {
    for second in exceptions {
      for third in exceptions {
        list = "{first}{first_gap}{second}{second_gap}{third}"
        expect (list, exception_count("{start} except {list}")) == (list, expected)
      }
    }
  }
}

// A line can be wrong in three ways at once: in its wording, by a line break, and as a repeat.
type Subject = members | tolerance | rule
data SampleLine { subject: Subject, is_well_worded: Bool, has_line_break: Bool }

fn SampleLine.text(self) -> Text {
  statement = match @subject {
    :members => if @is_well_worded { "members: FR" } else { "members: France" }
    :tolerance => if @is_well_worded { "tolerance: 5%" } else { "tolerance: 5% except 63-50" }
    :rule => if @is_well_worded { "62: shift 2" } else { "62: (shift 2" }
  }

  if @has_line_break { "{statement}\r# a comment" } else { statement }
}

// Why a line is refused, if those before it were accepted. `earlier_line` has the same subject.
fn SampleLine.expected_message(self, earlier_line: Int?) -> Text? {
  if @has_line_break {
    return "this line has a line break in it that isn't LF or CR LF"
  }

  match (@subject, @is_well_worded, earlier_line) {
    (:members, false, _) => `a member must be two letters such as DE, not "france"`
    (:tolerance, _, some(line)) => "there is already a tolerance, on line {line}"
    (:tolerance, false, _) => "the range 63-50 is backwards"
    (:rule, false, _) => `expected "and", "or" or ")"`
    (:rule, _, some(line)) => "62 already has a rule, on line {line}"
    else => none
  }
}

fn expected_mistake(lines: [SampleLine]) -> Text {
  for at, line in lines {
    earlier_at = lines[..at].find_where(earlier => earlier.subject == line.subject)
    if line.expected_message(earlier_at.map(index => index + 1)) is some(message) {
      return "{at + 1}: {message}"
    }
  }

  "none"
}

test "any three lines are refused for the right one of their mistakes" {
  lines = List.filled_by(3, _ => SampleLine {
    subject: each(Subject.all),
    is_well_worded: each(true, false),
    has_line_break: each(false, true),
  })

  text = lines.map(line => line.text()).join("\n")
  expect mistake(read_agreement, "{text}\nmembers: DE") == expected_mistake(lines)
}
