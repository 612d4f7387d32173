// The command's reports on assemblies whose codes can't choose a rule.
import server/scenarios { CommandResult }
import ../main { bicycle, outcome_of }

// A rules file that begins with the same cap for 8712 and for nine codes under 8712.00.
fn ten_caps_and(percent: Int, more: [Str]) -> Text {
  var text = "members: DE\n8712: foreign <= {percent}%\n"
  for n in 10..19 { text.add("8712.00.{n}: foreign <= {percent}%\n") }
  text + more.join("\n")
}

test "the one open rule is shown, though ten that are met come before it" with scenarios {
  rules_text = ten_caps_and(100, ["8712.00.30: foreign <= 20%"])
  expect outcome_of([bicycle, "1,Frame,8714.91,,130.00"], [rules_text]) == CommandResult {
    exit_code: 3,
    stdout: """
      Bicycle (line 2): code 8712.00, price 400.00
        Line  Part   Code     Origin    Cost  Status
           3  Frame  8714.91  ?       130.00  in doubt
        Made in DE, a member.
        Its code is too short to choose among 11 rules.
        Rule for 8712 (rules line 2):
          [met] foreign <= 100%
            Non-originating parts cost 0.00 to 130.00, which is 0.00% to 32.50% of the price.
        Rule for 8712.00.10 (rules line 3):
          [met] foreign <= 100%
            Non-originating parts cost 0.00 to 130.00, which is 0.00% to 32.50% of the price.
        Rule for 8712.00.11 (rules line 4):
          [met] foreign <= 100%
            Non-originating parts cost 0.00 to 130.00, which is 0.00% to 32.50% of the price.
        Rule for 8712.00.12 (rules line 5):
          [met] foreign <= 100%
            Non-originating parts cost 0.00 to 130.00, which is 0.00% to 32.50% of the price.
        Rule for 8712.00.13 (rules line 6):
          [met] foreign <= 100%
            Non-originating parts cost 0.00 to 130.00, which is 0.00% to 32.50% of the price.
        Rule for 8712.00.14 (rules line 7):
          [met] foreign <= 100%
            Non-originating parts cost 0.00 to 130.00, which is 0.00% to 32.50% of the price.
        Rule for 8712.00.15 (rules line 8):
          [met] foreign <= 100%
            Non-originating parts cost 0.00 to 130.00, which is 0.00% to 32.50% of the price.
        Rule for 8712.00.16 (rules line 9):
          [met] foreign <= 100%
            Non-originating parts cost 0.00 to 130.00, which is 0.00% to 32.50% of the price.
        Rule for 8712.00.17 (rules line 10):
          [met] foreign <= 100%
            Non-originating parts cost 0.00 to 130.00, which is 0.00% to 32.50% of the price.
        Rule for 8712.00.30 (rules line 12):
          [open] foreign <= 20%
            Non-originating parts cost 0.00 to 130.00, which is 0.00% to 32.50% of the price.
        Only 10 of those rules are shown.

      Verdict: Bicycle is undetermined.
        Needed: more digits than 8712.00 in the code of Bicycle (line 2)
        Needed: the origin of Frame (line 3)

      """,
  }
}

test "the first rule of each outcome is shown, and then the earliest of the rest" with scenarios {
  rows = [bicycle, "1,Frame,8714.91,TW,130.00", "1,Gears,8714.99,,60.00"]
  rules_text = ten_caps_and(10, [
    "8712.00.30: foreign <= 50%",
    "8712.00.40: foreign <= 60%",
    "8712.00.70: foreign <= 35%",
  ])
  expect outcome_of(rows, [rules_text]) == CommandResult {
    exit_code: 3,
    stdout: """
      Bicycle (line 2): code 8712.00, price 400.00
        Line  Part   Code     Origin    Cost  Status
           3  Frame  8714.91  TW      130.00  non-originating
           4  Gears  8714.99  ?        60.00  in doubt
        Made in DE, a member.
        Its code is too short to choose among 13 rules.
        Rule for 8712 (rules line 2):
          [not met] foreign <= 10%
            Non-originating parts cost 130.00 to 190.00, which is 32.50% to 47.50% of the price.
        Rule for 8712.00.10 (rules line 3):
          [not met] foreign <= 10%
            Non-originating parts cost 130.00 to 190.00, which is 32.50% to 47.50% of the price.
        Rule for 8712.00.11 (rules line 4):
          [not met] foreign <= 10%
            Non-originating parts cost 130.00 to 190.00, which is 32.50% to 47.50% of the price.
        Rule for 8712.00.12 (rules line 5):
          [not met] foreign <= 10%
            Non-originating parts cost 130.00 to 190.00, which is 32.50% to 47.50% of the price.
        Rule for 8712.00.13 (rules line 6):
          [not met] foreign <= 10%
            Non-originating parts cost 130.00 to 190.00, which is 32.50% to 47.50% of the price.
        Rule for 8712.00.14 (rules line 7):
          [not met] foreign <= 10%
            Non-originating parts cost 130.00 to 190.00, which is 32.50% to 47.50% of the price.
        Rule for 8712.00.15 (rules line 8):
          [not met] foreign <= 10%
            Non-originating parts cost 130.00 to 190.00, which is 32.50% to 47.50% of the price.
        Rule for 8712.00.16 (rules line 9):
          [not met] foreign <= 10%
            Non-originating parts cost 130.00 to 190.00, which is 32.50% to 47.50% of the price.
        Rule for 8712.00.30 (rules line 12):
          [met] foreign <= 50%
            Non-originating parts cost 130.00 to 190.00, which is 32.50% to 47.50% of the price.
        Rule for 8712.00.70 (rules line 14):
          [open] foreign <= 35%
            Non-originating parts cost 130.00 to 190.00, which is 32.50% to 47.50% of the price.
        Only 10 of those rules are shown.

      Verdict: Bicycle is undetermined.
        Needed: more digits than 8712.00 in the code of Bicycle (line 2)
        Needed: the origin of Gears (line 4)

      """,
  }
}

test "with no code for the assembly, any rule's exception may want a part's digits" with scenarios {
  rows = ["0,Frame,,DE,100", "1,Sheet,7208,CN,20", "1,Strip,7210,CN,10", "1,Screw,7318,CN,1"]
  rule_lines = [
    "members: DE",
    "8714: shift 4 except 7208.10-7216.99, 7318",
    "2106: shift 4 except 1701.99.10",
  ]
  expect outcome_of(rows, rule_lines) == CommandResult {
    exit_code: 3,
    stdout: """
      Frame (line 2): code ?, price 100.00
        Line  Part   Code  Origin   Cost  Status
           3  Sheet  7208  CN      20.00  non-originating
           4  Strip  7210  CN      10.00  non-originating
           5  Screw  7318  CN       1.00  non-originating
        Made in DE, a member.
        Its code is missing or too short to choose a rule.

      Verdict: Frame is undetermined.
        Needed: the code of Frame (line 2)
        Needed: more digits than 7208 in the code of Sheet (line 3)

      """,
  }
}
