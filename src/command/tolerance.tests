// The command's reports on parts that the tolerance does or doesn't forgive.
import server/scenarios { CommandResult }
import ../main { bicycle, outcome_of }

test "a wheel that's within the tolerance is absorbed" with scenarios {
  rows = [
    bicycle,
    "1,Wheel set,8714.99,PT,120.00",
    "2,Spokes,8714.92,CN,12.00",
    "2,Tires,4011.50,TH,48.00",
    "1,Chain,7315.11,CN,15.00",
  ]
  rule_lines = [
    "members: DE, FR, PT",
    "8712: shift 4 except 8714",
    "8714: shift 4",
    "tolerance: 10%",
  ]
  expect outcome_of(rows, rule_lines) == CommandResult {
    exit_code: 0,
    stdout: """
      Wheel set (line 3): code 8714.99, price 120.00
        Line  Part    Code     Origin   Cost  Status
           4  Spokes  8714.92  CN      12.00  non-originating
           5  Tires   4011.50  TH      48.00  non-originating
        Made in PT, a member.
        Rule for 8714 (rules line 3):
          [met] shift 4
            Spokes (line 4) is non-originating, and has the same first 4 digits.
            Parts that break the shift cost 12.00, which is 10.00% of the price. The tolerance is 10%.
        Wheel set qualifies and is absorbed: all 120.00 is originating.

      Bicycle (line 2): code 8712.00, price 400.00
        Line  Part       Code     Origin    Cost  Status
           3  Wheel set  8714.99  PT      120.00  originating (absorbed)
           6  Chain      7315.11  CN       15.00  non-originating
        Made in DE, a member.
        Rule for 8712 (rules line 2):
          [met] shift 4 except 8714
            Every part is originating, or differs in the first 4 digits and falls under no exception.

      Verdict: Bicycle qualifies for the lower tariff.

      """,
  }
}

test "a wheel that's just over the tolerance fails, and breaks the bicycle's shift whole"
    with scenarios {
  rows = [
    bicycle,
    "1,Wheel set,8714.99,PT,120.00",
    "2,Spokes,8714.92,CN,12.0001",
    "2,Tires,4011.50,TH,48.00",
    "1,Chain,7315.11,CN,15.00",
  ]
  rule_lines = [
    "members: DE, FR, PT",
    "8712: shift 4 except 8714",
    "8714: shift 4",
    "tolerance: 10%",
  ]
  expect outcome_of(rows, rule_lines) == CommandResult {
    exit_code: 1,
    stdout: """
      Wheel set (line 3): code 8714.99, price 120.00
        Line  Part    Code     Origin     Cost  Status
           4  Spokes  8714.92  CN      12.0001  non-originating
           5  Tires   4011.50  TH        48.00  non-originating
        Made in PT, a member.
        Rule for 8714 (rules line 3):
          [not met] shift 4
            Spokes (line 4) is non-originating, and has the same first 4 digits.
            Parts that break the shift cost 12.0001, which is 10.01% of the price. The tolerance is 10%.
        Wheel set does not qualify: all 120.00 is non-originating.

      Bicycle (line 2): code 8712.00, price 400.00
        Line  Part       Code     Origin    Cost  Status
           3  Wheel set  8714.99  PT      120.00  non-originating
           6  Chain      7315.11  CN       15.00  non-originating
        Made in DE, a member.
        Rule for 8712 (rules line 2):
          [not met] shift 4 except 8714
            Wheel set (line 3) is non-originating, and falls under the exception 8714.
            Parts that break the shift cost 120.00, which is 30.00% of the price. The tolerance is 10%.

      Verdict: Bicycle does not qualify for the lower tariff.

      """,
  }
}

test "a forgiven part counts once against the tolerance, and in full against a cap" with scenarios {
  rows = ["0,Wheel,8714.99,DE,100.00", "1,Spokes,8714.92,CN,6.00", "1,Tires,4011.50,TH,36.00"]
  rule_lines = [
    "tolerance: 7.50%",
    "members: DE, FR",
    "8714: shift 4 except 871492, 87 and foreign <= 40%",
  ]
  expect outcome_of(rows, rule_lines) == CommandResult {
    exit_code: 1,
    stdout: """
      Wheel (line 2): code 8714.99, price 100.00
        Line  Part    Code     Origin   Cost  Status
           3  Spokes  8714.92  CN       6.00  non-originating
           4  Tires   4011.50  TH      36.00  non-originating
        Made in DE, a member.
        Rule for 8714 (rules line 3):
          [not met] shift 4 except 8714.92, 87 and foreign <= 40%
            [met] shift 4 except 8714.92, 87
              Spokes (line 3) is non-originating, and has the same first 4 digits.
              Parts that break the shift cost 6.00, which is 6.00% of the price. The tolerance is 7.5%.
            [not met] foreign <= 40%
              Non-originating parts cost 42.00, which is 42.00% of the price.

      Verdict: Wheel does not qualify for the lower tariff.

      """,
  }
}

test "a shift is met if every part that may break it fits within the tolerance" with scenarios {
  rows = [
    bicycle,
    "1,Tires,4011.50,TH,48.00",
    "1,Bell,,,2.50",
    "1,Pedals,8714.96,?,20.00",
    "1,Stand,87,CN,8.00",
  ]
  rule_lines = ["members: DE, FR", "tolerance: 10%", "8712: shift 4 except 8714, 86-87"]
  expect outcome_of(rows, rule_lines) == CommandResult {
    exit_code: 0,
    stdout: """
      Bicycle (line 2): code 8712.00, price 400.00
        Line  Part    Code     Origin   Cost  Status
           3  Tires   4011.50  TH      48.00  non-originating
           4  Bell    ?        ?        2.50  in doubt
           5  Pedals  8714.96  ?       20.00  in doubt
           6  Stand   87       CN       8.00  non-originating
        Made in DE, a member.
        Rule for 8712 (rules line 3):
          [met] shift 4 except 8714, 86-87
            Bell (line 4) may be non-originating, and may have the same first 4 digits.
            Pedals (line 5) may be non-originating, and falls under the exception 8714.
            Stand (line 6) is non-originating, and falls under the exception 86-87.
            Parts that break the shift cost 8.00 to 30.50, which is 2.00% to 7.63% of the price. The tolerance is 10%.

      Verdict: Bicycle qualifies for the lower tariff.

      """,
  }
}
