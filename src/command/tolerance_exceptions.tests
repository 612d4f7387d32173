// The command's reports where the tolerance doesn't apply to some goods.
import server/scenarios { CommandResult }
import ../main { outcome_of, shirt }

test "a shirt that the tolerance excepts isn't forgiven its fabric" with scenarios {
  rows = [shirt, "1,Fabric,5208.42,CN,5.50", "1,Buttons,9606.21,CN,0.40"]
  rule_lines = [
    "members: DE, PT",
    "tolerance: 10% except 50-63, 9404",
    "62: shift 2 except 5204-5212",
  ]
  expect outcome_of(rows, rule_lines) == CommandResult {
    exit_code: 1,
    stdout: """
      Shirt (line 2): code 6205.20, price 60.00
        Line  Part     Code     Origin  Cost  Status
           3  Fabric   5208.42  CN      5.50  non-originating
           4  Buttons  9606.21  CN      0.40  non-originating
        Made in PT, a member.
        Rule for 62 (rules line 3):
          [not met] shift 2 except 5204-5212
            Fabric (line 3) is non-originating, and falls under the exception 5204-5212.
            The tolerance doesn't apply to goods under 50-63.

      Verdict: Shirt does not qualify for the lower tariff.

      """,
  }
}

test "a zip inside an excepted jacket keeps the tolerance" with scenarios {
  rows = [
    "0,Jacket,6201.40,PT,90.00", "1,Zip,9607.11,DE,4.00", "2,Slider,9607.20,CN,0.40",
    "1,Fabric,5407.61,PT,20.00", "1,Buttons,9606.21,CN,0.50",
  ]
  rule_lines = [
    "members: DE, PT",
    "62: shift 2 except 9607",
    "9607: shift 4",
    "tolerance: 10% except 50-63   # textiles",
  ]
  expect outcome_of(rows, rule_lines) == CommandResult {
    exit_code: 0,
    stdout: """
      Zip (line 3): code 9607.11, price 4.00
        Line  Part    Code     Origin  Cost  Status
           4  Slider  9607.20  CN      0.40  non-originating
        Made in DE, a member.
        Rule for 9607 (rules line 3):
          [met] shift 4
            Slider (line 4) is non-originating, and has the same first 4 digits.
            Parts that break the shift cost 0.40, which is 10.00% of the price. The tolerance is 10%.
        Zip qualifies and is absorbed: all 4.00 is originating.

      Jacket (line 2): code 6201.40, price 90.00
        Line  Part     Code     Origin   Cost  Status
           3  Zip      9607.11  DE       4.00  originating (absorbed)
           5  Fabric   5407.61  PT      20.00  originating
           6  Buttons  9606.21  CN       0.50  non-originating
        Made in PT, a member.
        Rule for 62 (rules line 2):
          [met] shift 2 except 9607
            Every part is originating, or differs in the first 2 digits and falls under no exception.

      Verdict: Jacket qualifies for the lower tariff.

      """,
  }
}

test "a chair's tolerance may forgive an excepted cover that fails" with scenarios {
  rows = [
    "0,Chair,9401.61,DE,200.00", "1,Cover,6304.93,PT,20.00", "2,Fabric,5407.61,CN,1.50",
    "1,Frame,9401.91,DE,70.00",
  ]
  rule_lines = [
    "members: DE, PT",
    "tolerance: 10% except 9404,50 - 63",
    "63: shift 2 except 5407",
    "9401: shift 4 except 6304",
  ]
  expect outcome_of(rows, rule_lines) == CommandResult {
    exit_code: 0,
    stdout: """
      Cover (line 3): code 6304.93, price 20.00
        Line  Part    Code     Origin  Cost  Status
           4  Fabric  5407.61  CN      1.50  non-originating
        Made in PT, a member.
        Rule for 63 (rules line 3):
          [not met] shift 2 except 5407
            Fabric (line 4) is non-originating, and falls under the exception 5407.
            The tolerance doesn't apply to goods under 50-63.
        Cover does not qualify: all 20.00 is non-originating.

      Chair (line 2): code 9401.61, price 200.00
        Line  Part   Code     Origin   Cost  Status
           3  Cover  6304.93  PT      20.00  non-originating
           5  Frame  9401.91  DE      70.00  originating
        Made in DE, a member.
        Rule for 9401 (rules line 4):
          [met] shift 4 except 6304
            Cover (line 3) is non-originating, and falls under the exception 6304.
            Parts that break the shift cost 20.00, which is 10.00% of the price. The tolerance is 10%.

      Verdict: Chair qualifies for the lower tariff.

      """,
  }
}

test "an excepted good's free part fails a shift, and its value rule is unchanged" with scenarios {
  rows = [shirt, "1,Collar,6217.90,CN,0", "1,Fabric,5208.42,CN,3.00"]
  rule_lines = [
    "members: DE, PT",
    "tolerance: 10% except 6206, 620520, 50-63",
    "62: shift 2 or shift 4 except 5208 or foreign <= 5%",
  ]
  expect outcome_of(rows, rule_lines) == CommandResult {
    exit_code: 0,
    stdout: """
      Shirt (line 2): code 6205.20, price 60.00
        Line  Part    Code     Origin  Cost  Status
           3  Collar  6217.90  CN      0.00  non-originating
           4  Fabric  5208.42  CN      3.00  non-originating
        Made in PT, a member.
        Rule for 62 (rules line 3):
          [met] shift 2 or shift 4 except 5208 or foreign <= 5%
            [not met] shift 2
              Collar (line 3) is non-originating, and has the same first 2 digits.
              The tolerance doesn't apply to goods under 6205.20.
            [not met] shift 4 except 5208
              Fabric (line 4) is non-originating, and falls under the exception 5208.
              The tolerance doesn't apply to goods under 6205.20.
            [met] foreign <= 5%
              Non-originating parts cost 3.00, which is 5.00% of the price.

      Verdict: Shirt qualifies for the lower tariff.

      """,
  }
}

test "an excepted good's shift is open for a cheap part in doubt" with scenarios {
  rows = [shirt, "1,Fabric,5208.42,?,5.50", "1,Buttons,9606.21,CN,0.40"]
  rule_lines = [
    "members: DE, PT",
    "tolerance: 10% except 6205-6206",
    "62: shift 2 except 5204-5212",
  ]
  expect outcome_of(rows, rule_lines) == CommandResult {
    exit_code: 3,
    stdout: """
      Shirt (line 2): code 6205.20, price 60.00
        Line  Part     Code     Origin  Cost  Status
           3  Fabric   5208.42  ?       5.50  in doubt
           4  Buttons  9606.21  CN      0.40  non-originating
        Made in PT, a member.
        Rule for 62 (rules line 3):
          [open] shift 2 except 5204-5212
            Fabric (line 3) may be non-originating, and falls under the exception 5204-5212.
            The tolerance doesn't apply to goods under 6205-6206.

      Verdict: Shirt is undetermined.
        Needed: the origin of Fabric (line 3)

      """,
  }
}

test "a shirt that only may fall under an exception is asked for more digits" with scenarios {
  rows = ["0,Shirt,6205,PT,60", "1,Fabric,5208.42,CN,3"]
  rule_lines = [
    "members: PT",
    "tolerance: 10% except 61, 6205.20, 6205.30",
    "62: shift 2 except 5208",
  ]
  expect outcome_of(rows, rule_lines) == CommandResult {
    exit_code: 3,
    stdout: """
      Shirt (line 2): code 6205, price 60.00
        Line  Part    Code     Origin  Cost  Status
           3  Fabric  5208.42  CN      3.00  non-originating
        Made in PT, a member.
        Rule for 62 (rules line 3):
          [open] shift 2 except 5208
            Fabric (line 3) is non-originating, and falls under the exception 5208.
            Parts that break the shift cost 3.00, which is 5.00% of the price. The tolerance is 10%.
            The tolerance may not apply, since 6205 may fall under 6205.20.

      Verdict: Shirt is undetermined.
        Needed: more digits than 6205 in the code of Shirt (line 2)

      """,
  }
}
