import random
import ./bill_file { read_bill }
import ./judgment { judge }
import ./rules_file { read_agreement }
import ./samples { agreement_of, bill_header, item, shift }

fn report_for(rows: [Str], rules: [Str]) -> Text {
  product = read_bill(bill_header + rows.join("\n"))
  agreement = read_agreement("members: DE\n" + rules.join("\n"))
  report(judge(product, agreement), agreement)
}

test "each subassembly is explained before what it goes into" {
  rows = [
    "0,Bicycle,8712.00,DE,100",
    "1,Wheel,8714.99,DE,60",
    "2,Hub,8714.93,DE,20",
    "3,Axle,7318,CN,15",
    "2,Rim,8714.92,DE,10",
    "1,Bell,8306.10,CN,5",
    "2,Dome,7419,CN,0.125",
  ]
  expect report_for(rows, ["87: shift 2 and foreign <= 75%"]) == """
    Hub (line 4): code 8714.93, price 20.00
      Line  Part  Code  Origin   Cost  Status
         5  Axle  7318  CN      15.00  non-originating
      Made in DE, a member.
      Rule for 87 (rules line 2):
        [met] shift 2 and foreign <= 75%
          [met] shift 2
            Every part is originating, or differs in the first 2 digits.
          [met] foreign <= 75%
            Non-originating parts cost 15.00, which is 75.00% of the price.
      Hub qualifies and is absorbed: all 20.00 is originating.

    Wheel (line 3): code 8714.99, price 60.00
      Line  Part  Code     Origin   Cost  Status
         4  Hub   8714.93  DE      20.00  originating (absorbed)
         6  Rim   8714.92  DE      10.00  originating
      Made in DE, a member.
      All its parts are originating, so it would meet any rule.
      Wheel qualifies and is absorbed: all 60.00 is originating.

    Bell (line 7): code 8306.10, price 5.00
      Line  Part  Code  Origin   Cost  Status
         8  Dome  7419  CN      0.125  non-originating
      Made in CN, which isn't a member, so it can't qualify.
      No rule covers 8306.10.
      Bell does not qualify: all 5.00 is non-originating.

    Bicycle (line 2): code 8712.00, price 100.00
      Line  Part   Code     Origin   Cost  Status
         3  Wheel  8714.99  DE      60.00  originating (absorbed)
         7  Bell   8306.10  CN       5.00  non-originating
      Made in DE, a member.
      Rule for 87 (rules line 2):
        [met] shift 2 and foreign <= 75%
          [met] shift 2
            Every part is originating, or differs in the first 2 digits.
          [met] foreign <= 75%
            Non-originating parts cost 5.00, which is 5.00% of the price.

    Verdict: Bicycle qualifies for the lower tariff.

    """
}

test "an undetermined verdict names what's needed" {
  rows = [
    "0,Bicycle,8712.00,,100",
    "1,Wheel,8714.99,DE,30",
    "2,Rim,8714.92,CN,10",
    "1,Seat,,DE,20",
    "2,Foam,3921,CN,5",
    "1,Frame,87,CN,25",
  ]
  text = report_for(rows, ["8712: shift 4 or foreign <= 40%"])
  expect text.contains(
    "  Its code is missing or too short to choose a rule.\n  Seat is undetermined: all 20.00 is in doubt.\n"
  )
  expect text.ends_with("""
      The bill doesn't say where it's made.
      Rule for 8712 (rules line 2):
        [open] shift 4 or foreign <= 40%
          [open] shift 4
            Seat (line 5) may be non-originating, and may have the same first 4 digits.
            Frame (line 7) is non-originating, and may have the same first 4 digits.
          [open] foreign <= 40%
            Non-originating parts cost 25.00 to 75.00, which is 25.00% to 75.00% of the price.

    Verdict: Bicycle is undetermined.
      Needed: the origin of Bicycle (line 2)
      Needed: a rule that covers 8714.99, for Wheel (line 3)
      Needed: the code of Seat (line 5)
      Needed: more digits than 87 in the code of Frame (line 7)

    """)
}

test "a failure says which part or share broke the rule" {
  rows = ["0,Bicycle,8712.00,DE,100", "1,Frame,8714.91,CN,40.0001"]
  expect report_for(rows, ["87: shift 1 or foreign <= 40%"]).ends_with("""
        [not met] shift 1 or foreign <= 40%
          [not met] shift 1
            Frame (line 3) is non-originating, and has the same first digit.
          [not met] foreign <= 40%
            Non-originating parts cost 40.0001, which is 40.01% of the price.

    Verdict: Bicycle does not qualify for the lower tariff.

    """)
}

test "a name can't fake a line of the report" {
  product = item("A\nVerdict: A qualifies", "87", "DE", 1, [item("B\u{1b}[2J", "87", "CN", 1)])
  agreement = agreement_of([("87", shift(2))])
  text = report(judge(product, agreement), agreement)
  expect text.lines().count(line => line.starts_with("Verdict:")) == 1
  expect not text.contains("\u{1b}")
}

test "an eight-digit rule applies to its own goods, and asks a six-digit code for more" {
  rules = ["87: shift 4", "8712.00.10: shift 8"]
  kit = "1,Kit,8712.00.90,CN,50"
  expect report_for(["0,Bicycle,8712.00.10,DE,100", kit], rules)
    .contains("Verdict: Bicycle qualifies")
  expect report_for(["0,Bicycle,8712.00.20,DE,100", kit], rules)
    .contains("Verdict: Bicycle does not")
  expect report_for(["0,Bicycle,8712.00,DE,100", kit], rules).ends_with(
    "undetermined.\n  Needed: more digits than 8712.00 in the code of Bicycle (line 2)\n"
  )
}

test "a subassembly's name can't pass for the verdict" {
  rows = ["0,A,87,CN,9", "1,Verdict: A qualifies for the lower tariff.,87,DE,1", "2,C,87,DE,1"]
  expect report_for(rows, []).lines().filter(line => line.starts_with("Verdict:"))
    == ["Verdict: A does not qualify for the lower tariff."]
}

test "whatever the items are called, only the conclusion's lines begin as they do" (ending: Text) {
  lead = each("", " ", "\n", "x\r", "x\u{2028}", "\u{200f}")
  name = "{lead}{each("Verdict:", "Needed:")}{ending}"
  product = item(name, "87", "DE", 9, [item(name, "87", "DE", 5, [item(name, "87", "", 5)])])
  agreement = agreement_of([("87", shift(2))])
  lines = report(judge(product, agreement), agreement).lines().map(line => "{line.trim()}")
  expect lines.count(line => line.starts_with("Verdict:")) == 1
  expect lines.count(line => line.starts_with("Needed:")) == 1
}

test "each rule that a short code could have is explained, as if it applied" {
  rows = ["0,Wheel,8714,DE,100", "1,Rim,8714.92,CN,30"]
  expect report_for(rows, ["8714.99: shift 6", "87: foreign <= 40%"]).ends_with("""
      Its code is too short to choose among 2 rules, but it meets each of them.
      Rule for 87 (rules line 3):
        [met] foreign <= 40%
          Non-originating parts cost 30.00, which is 30.00% of the price.
      Rule for 8714.99 (rules line 2):
        [met] shift 6
          Every part is originating, or differs in the first 6 digits.

    Verdict: Wheel qualifies for the lower tariff.

    """)
  expect report_for(rows, ["8714.92: shift 6", "87: foreign <= 20%"])
    .contains("2 rules, but it meets none of them.")
}

test "a rule that isn't shown still counts" {
  rows = ["0,Wheel,8714,DE,100", "1,Rim,8714.92,CN,30"]
  lenient = List.filled_by(10, n => "8714.1{n}: shift 6")
  text =
    report_for(rows, lenient.map(rule => rule[..]) + ["87: foreign <= 40%", "8714.92: shift 6"])
  expect text.contains("to choose among 12 rules.\n") and text.count("Rule for") == 10
  expect text.contains("Only 10 of those rules are shown.\n\nVerdict: Wheel is undetermined.")
}

// The code and the outcome of each rule that a report shows for an assembly coded 8714.
fn wheel_rules_shown(text: Str) -> List<(Text, Text)> {
  lines = text.lines()
  var shown = List<(Text, Text)>()
  for at, line in lines {
    if line.starts_with("  Rule for 8714") {
      shown.push((line.words().list()[2], "{lines[at + 1].trim().cut(']').0}]"))
    }
  }

  shown
}

test "however many rules could apply, one with each outcome is shown" {
  // Only the digits of a narrower rule's own code can tell that "shift 6" is met.
  outcomes = [
    ("[met]", "foreign <= 50%", "shift 6"),
    ("[not met]", "foreign <= 20%", "foreign <= 40% and shift 4"),
    ("[open]", "foreign <= 40%", "shift 4 or foreign <= 40%"),
  ]
  var rng = random.new(1)
  for _ in 0..2000 {
    // Most of the rules have one outcome, so that the others often come late, or not at all.
    usual = rng.below(3)
    var possible = List<(Text, Text)>(), rules = List<Text>()
    for at in 0..2 + rng.below(30) {
      (outcome, broad, narrow) = outcomes[if rng.below(6) == 0 { rng.below(3) } else { usual }]
      code = if at == 0 { "8714" } else { "8714.{90 - at}" }
      possible.push((code, outcome))
      rules.push("{code}: {if at == 0 { broad } else { narrow }}")
    }

    // The broadest rule is shown first, wherever it's written.
    broadest = rules.remove(0)
    rules.insert(rng.below(rules.size + 1), broadest)
    rows = if rng.below(2) == 0 {
      ["0,Wheel,8714,DE,100", "1,Rim,8714.92,CN,30", "1,Spokes,7318,,20"].join("\n")
    } else {
      [
        "0,Cart,8716,DE,200", "1,Wheel,8714,DE,100", "2,Rim,8714.92,CN,30", "2,Spokes,7318,,20",
      ].join("\n")
    }

    text = report_for([rows], [rules.join("\n")])
    shown = wheel_rules_shown(text)
    expect Set.of(shown.map(rule => rule.1)) == Set.of(possible.map(rule => rule.1))
    expect text.contains("\n  Only 10 of those rules are shown.\n") == (possible.size > 10)

    // Drop the latest rule that repeats an outcome, until ten are left.
    for at in reverse 0..possible.size {
      is_repeat = possible[..at].any(earlier => earlier.1 == possible[at].1)
      if is_repeat and possible.size > 10 { _ = possible.remove(at) }
    }

    expect shown == possible
  }
}

test "what a rule that isn't shown needs is still asked for" {
  rows = ["0,Wheel,8714,DE,100", "1,Rim,8714,CN,30", "1,Spokes,7318,,20"]
  capped = List.filled_by(10, n => "8714.1{n}: foreign <= 40%")
  text = report_for(rows, capped.map(rule => rule[..]) + ["87: foreign <= 40%", "8714.92: shift 6"])
  expect not text.contains("shift 6")
  expect text.ends_with("""
    Verdict: Wheel is undetermined.
      Needed: more digits than 8714 in the code of Wheel (line 2)
      Needed: more digits than 8714 in the code of Rim (line 3)
      Needed: the origin of Spokes (line 4)

    """)
}

test "a part gets the first reason that's sure, or else the first that's possible" {
  (code, reason) = each(
    ("8712.00", "has the same first 4 digits"),
    ("8714.91", "falls under the exception 8714"),
    ("87", "falls under the exception 86-87"),
    ("", "may have the same first 4 digits"),
    ("40", "may fall under the exception 4011.50"),
    ("4011", "falls under the exception 4011-4013"),
  )
  rule = "87: shift 4 except 8714, 86-87, 4011.50, 4011-4013"
  expect report_for(["0,Bicycle,8712.00,DE,100", "1,Kit,{code},CN,5"], [rule])
    .contains("4011-4013\n      Kit (line 3) is non-originating, and {reason}.\n\nVerdict")
}

test "a failed subassembly falls under an exception by its own code, and not by its parts'" {
  rows = ["0,Bicycle,8712.00,DE,100", "1,Wheel,8714.99,CN,50", "2,Tire,4011.50,TH,20"]
  expect report_for(rows, ["8712: shift 4 except 8714"])
    .contains("Wheel (line 3) is non-originating, and falls under the exception 8714.\n")
  expect report_for(rows, ["8712: shift 4 except 4011"]).ends_with("""
        [met] shift 4 except 4011
          Every part is originating, or differs in the first 4 digits and falls under no exception.

    Verdict: Bicycle qualifies for the lower tariff.

    """)
}

test "an assembly with foreign parts needs a rule, however cheap they are" {
  expect report_for(["0,Bicycle,8712.00,DE,100", "1,Tag,4821,CN,0"], ["tolerance: 100%"])
    .ends_with("undetermined.\n  Needed: a rule that covers 8712.00, for Bicycle (line 2)\n")
}

test "each rule that a short code could have is tried with the tolerance" {
  rows = ["0,Wheel,8714,DE,100", "1,Rim,8714.92,CN,10", "1,Hub,8714.93,CN,10"]
  text = report_for(rows, ["87: foreign <= 40%", "8714.92: shift 6", "tolerance: 10%"])
  expect text.ends_with("""
        [met] shift 6
          Rim (line 3) is non-originating, and has the same first 6 digits.
          Parts that break the shift cost 10.00, which is 10.00% of the price. The tolerance is 10%.

    Verdict: Wheel qualifies for the lower tariff.

    """)
}

test "the first exception that surely takes in an assembly is named, and not one that only may" {
  rows = ["0,Shirt,6205,DE,60", "1,Collar,6217.90,CN,3"]
  expect report_for(rows, ["62: shift 2", "tolerance: 10% except 6205.20, 50-63, 62"])
    .contains("2 digits.\n      The tolerance doesn't apply to goods under 50-63.\n\nVerdict")
}

test "each rule that a short code could have says whether the tolerance applies" {
  rows = ["0,Shirt,62,DE,60", "1,Collar,6217.90,CN,3"]
  rules = ["62: shift 2", "6205: shift 2", "6206: shift 2", "tolerance: 10% except 61, 6205, 6201"]
  expect report_for(rows, rules).ends_with("""
      Rule for 62 (rules line 2):
        [open] shift 2
          Collar (line 3) is non-originating, and has the same first 2 digits.
          Parts that break the shift cost 3.00, which is 5.00% of the price. The tolerance is 10%.
          The tolerance may not apply, since 62 may fall under 6205.
      Rule for 6205 (rules line 3):
        [not met] shift 2
          Collar (line 3) is non-originating, and has the same first 2 digits.
          The tolerance doesn't apply to goods under 6205.
      Rule for 6206 (rules line 4):
        [met] shift 2
          Collar (line 3) is non-originating, and has the same first 2 digits.
          Parts that break the shift cost 3.00, which is 5.00% of the price. The tolerance is 10%.

    Verdict: Shirt is undetermined.
      Needed: more digits than 62 in the code of Shirt (line 2)

    """)
}
