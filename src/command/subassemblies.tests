// The command's reports on how a subassembly's verdict carries up to its parent.
import server/scenarios { CommandResult }
import ../main { outcome_of }

test "a wheel that fails counts at its whole price, though its hub is absorbed" with scenarios {
  rows = [
    "0,Bicycle,8712.00,DE,100", "1,Wheel,8714.99,DE,50", "2,Hub,8714.93,DE,45",
    "3,Axle,7318.15,CN,5", "2,Rim,8714.92,CN,1",
  ]
  rule_lines = ["members: DE", "8712: foreign <= 40%", "8714: shift 4"]
  expect outcome_of(rows, rule_lines) == CommandResult {
    exit_code: 1,
    stdout: """
      Hub (line 4): code 8714.93, price 45.00
        Line  Part  Code     Origin  Cost  Status
           5  Axle  7318.15  CN      5.00  non-originating
        Made in DE, a member.
        Rule for 8714 (rules line 3):
          [met] shift 4
            Every part is originating, or differs in the first 4 digits.
        Hub qualifies and is absorbed: all 45.00 is originating.

      Wheel (line 3): code 8714.99, price 50.00
        Line  Part  Code     Origin   Cost  Status
           4  Hub   8714.93  DE      45.00  originating (absorbed)
           6  Rim   8714.92  CN       1.00  non-originating
        Made in DE, a member.
        Rule for 8714 (rules line 3):
          [not met] shift 4
            Rim (line 6) is non-originating, and has the same first 4 digits.
        Wheel does not qualify: all 50.00 is non-originating.

      Bicycle (line 2): code 8712.00, price 100.00
        Line  Part   Code     Origin   Cost  Status
           3  Wheel  8714.99  DE      50.00  non-originating
        Made in DE, a member.
        Rule for 8712 (rules line 2):
          [not met] foreign <= 40%
            Non-originating parts cost 50.00, which is 50.00% of the price.

      Verdict: Bicycle does not qualify for the lower tariff.

      """,
  }
}

test "a subassembly that's made elsewhere fails, and one with no rule is in doubt" with scenarios {
  rows = [
    "0,Bicycle,8712.00,DE,100", "1,Bell,8306.10,CN,5", "2,Dome,7419.80,DE,2",
    "1,Lamp,8512.10,DE,40", "2,Diode,8541.41,JP,3",
  ]
  rule_lines = ["members: DE", "8712: foreign <= 40%"]
  expect outcome_of(rows, rule_lines) == CommandResult {
    exit_code: 3,
    stdout: """
      Bell (line 3): code 8306.10, price 5.00
        Line  Part  Code     Origin  Cost  Status
           4  Dome  7419.80  DE      2.00  originating
        Made in CN, which isn't a member, so it can't qualify.
        All its parts are originating, so it would meet any rule.
        Bell does not qualify: all 5.00 is non-originating.

      Lamp (line 5): code 8512.10, price 40.00
        Line  Part   Code     Origin  Cost  Status
           6  Diode  8541.41  JP      3.00  non-originating
        Made in DE, a member.
        No rule covers 8512.10.
        Lamp is undetermined: all 40.00 is in doubt.

      Bicycle (line 2): code 8712.00, price 100.00
        Line  Part  Code     Origin   Cost  Status
           3  Bell  8306.10  CN       5.00  non-originating
           5  Lamp  8512.10  DE      40.00  in doubt
        Made in DE, a member.
        Rule for 8712 (rules line 2):
          [open] foreign <= 40%
            Non-originating parts cost 5.00 to 45.00, which is 5.00% to 45.00% of the price.

      Verdict: Bicycle is undetermined.
        Needed: a rule that covers 8512.10, for Lamp (line 5)

      """,
  }
}
