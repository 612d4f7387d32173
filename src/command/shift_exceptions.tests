// The command's reports on shifts that have exceptions.
import server/scenarios { CommandResult }
import ../main { bicycle, outcome_of }

test "a bicycle on a foreign frame falls under an exception" with scenarios {
  rows = [
    bicycle,
    "1,Frame,8714.91,TW,130.00",
    "1,Tubes,4013.20,TH,0",
    "1,Saddle,8714.95,FR,25.00",
    "1,Grips,4016.99,CN,4.00",
  ]
  rule_lines = ["members: DE, FR, PT", "8712: shift 4 except 8714,4011 - 4013 or foreign <= 30%"]
  expect outcome_of(rows, rule_lines) == CommandResult {
    exit_code: 1,
    stdout: """
      Bicycle (line 2): code 8712.00, price 400.00
        Line  Part    Code     Origin    Cost  Status
           3  Frame   8714.91  TW      130.00  non-originating
           4  Tubes   4013.20  TH        0.00  non-originating
           5  Saddle  8714.95  FR       25.00  originating
           6  Grips   4016.99  CN        4.00  non-originating
        Made in DE, a member.
        Rule for 8712 (rules line 2):
          [not met] shift 4 except 8714, 4011-4013 or foreign <= 30%
            [not met] shift 4 except 8714, 4011-4013
              Frame (line 3) is non-originating, and falls under the exception 8714.
              Tubes (line 4) is non-originating, and falls under the exception 4011-4013.
            [not met] foreign <= 30%
              Non-originating parts cost 134.00, which is 33.50% of the price.

      Verdict: Bicycle does not qualify for the lower tariff.

      """,
  }
}

test "an open shift names what's missing, with the digits that an exception wants" with scenarios {
  rows = [
    bicycle,
    "1,Steel,7210,CN,30.00",
    "1,Tires,40,TH,50.00",
    "1,Gears,8714.99,?,60.00",
    "1,Chain,7315.11,?,15.00",
  ]
  rule_lines = [
    "members: DE, FR",
    "tolerance: 10%",
    "8712: shift 2 except 7208.10-7216.99, 4011-4013",
  ]
  expect outcome_of(rows, rule_lines) == CommandResult {
    exit_code: 3,
    stdout: """
      Bicycle (line 2): code 8712.00, price 400.00
        Line  Part   Code     Origin   Cost  Status
           3  Steel  7210     CN      30.00  non-originating
           4  Tires  40       TH      50.00  non-originating
           5  Gears  8714.99  ?       60.00  in doubt
           6  Chain  7315.11  ?       15.00  in doubt
        Made in DE, a member.
        Rule for 8712 (rules line 3):
          [open] shift 2 except 7208.10-7216.99, 4011-4013
            Steel (line 3) is non-originating, and falls under the exception 7208.10-7216.99.
            Tires (line 4) is non-originating, and may fall under the exception 4011-4013.
            Gears (line 5) may be non-originating, and has the same first 2 digits.
            Parts that break the shift cost 30.00 to 140.00, which is 7.50% to 35.00% of the price. The tolerance is 10%.

      Verdict: Bicycle is undetermined.
        Needed: more digits than 40 in the code of Tires (line 4)
        Needed: the origin of Gears (line 5)

      """,
  }
}
