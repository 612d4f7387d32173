// Runs the real main on a simulated machine, to test its command line, its files and its exit
// codes. The tests in command/ use the same helpers to check whole reports and refusals, a topic to
// a file.
import server/scenarios { CommandResult, run_command, write_file }
import ./samples { bill_header }

pub const bicycle = "0,Bicycle,8712.00,DE,400.00"
pub const shirt = "0,Shirt,6205.20,PT,60.00"

pub const bicycle_rules = "members: DE, FR\n8712: shift 2 or (shift 4 and foreign <= 40%)\n"

pub fn bill_with_frame_from(origin: Str) -> Text {
  "{bill_header}0,Bicycle,8712.00,DE,100\n1,Frame,8714.91,{origin},45\n2,Tube,7304,FR,5\n"
}

fn with_tool(bill: Str, scene: fn()) {
  scenarios.run(
    main,
    autostart: false,
    files: [("bill.csv", bill), ("rules.txt", bicycle_rules)],
    scene,
  )
}

// Runs the command on a bill with these rows, and a rules file with these lines.
pub fn outcome_of(rows: [Str], rule_lines: [Str]) -> CommandResult {
  var outcome = CommandResult {}
  with_tool("{bill_header}{rows.join("\n")}\n", () => {
    write_file("rules.txt", "{rule_lines.join("\n")}\n")
    outcome = run_command("bill.csv rules.txt")
  })

  outcome
}

pub fn refusal(message: Str) -> CommandResult {
  CommandResult { exit_code: 2, stderr: "origin-check: {message}\n" }
}

test "each verdict has its own exit code" with scenarios {
  (origin, code, ending) = each(
    ("FR", 0, "qualifies for the lower tariff.\n"),
    ("CN", 1, "does not qualify for the lower tariff.\n"),
    ("", 3, "is undetermined.\n  Needed: the origin of Frame (line 3)\n"),
  )
  with_tool(bill_with_frame_from(origin), () => {
    outcome = run_command("bill.csv rules.txt")
    expect outcome.exit_code == code and outcome.stderr == ""
    expect outcome.stdout.ends_with("\nVerdict: Bicycle {ending}")
  })
}

test "a wrong command line is an error, and not a verdict" with scenarios {
  with_tool(bill_with_frame_from("FR"), () => {
    expect run_command("bill.csv absent") == refusal("absent: no such file or folder")
    expect run_command("bill.csv").exit_code == 2
    expect run_command("--help").stdout.contains("BILL RULES")
  })
}

test "a mistake is reported with its file and line, and no verdict" with scenarios {
  with_tool(bill_with_frame_from("China"), () => {
    expect run_command("bill.csv rules.txt")
      == refusal(`bill.csv:3: the origin is "China", but must be two letters such as DE`)

    write_file("bill.csv", bill_with_frame_from("CN"))
    write_file("rules.txt", "")
    expect run_command("bill.csv rules.txt")
      == refusal(`rules.txt: no members are listed, as in "members: DE, FR"`)
  })
}

test "a byte that isn't UTF-8 is reported with its line, in either file" with scenarios {
  latin1_e_acute: List<u8> = [0xe9]
  with_tool(bill_with_frame_from("CN"), () => {
    write_file("rules.txt", concat(["members: DE\r\n# caf", latin1_e_acute]))
    expect run_command("bill.csv rules.txt") == refusal("rules.txt:2: this line isn't UTF-8 text")

    start = "{bill_header}0,Vélo,8712,DE,9\n1,P"
    write_file("bill.csv", concat([start, latin1_e_acute, "dale,8714,FR,1\n"]))
    expect run_command("bill.csv rules.txt") == refusal("bill.csv:3: this line isn't UTF-8 text")
  })
}

test "a bicycle on a foreign frame falls under an exception" with scenarios {
  rows = [
    bicycle,
    "1,Frame,8714.91,TW,130.00",
    "1,Tubes,4013.20,TH,0",
    "1,Saddle,8714.95,FR,25.00",
    "1,Grips,4016.99,CN,4.00",
  ]
  rule_lines = ["members: DE, FR, PT", "8712: shift 4 except 8714,4011 - 4013 or foreign <= 30%"]
  expect outcome_of(rows, rule_lines) == CommandResult {
    exit_code: 1,
    stdout: """
      Bicycle (line 2): code 8712.00, price 400.00
        Line  Part    Code     Origin    Cost  Status
           3  Frame   8714.91  TW      130.00  non-originating
           4  Tubes   4013.20  TH        0.00  non-originating
           5  Saddle  8714.95  FR       25.00  originating
           6  Grips   4016.99  CN        4.00  non-originating
        Made in DE, a member.
        Rule for 8712 (rules line 2):
          [not met] shift 4 except 8714, 4011-4013 or foreign <= 30%
            [not met] shift 4 except 8714, 4011-4013
              Frame (line 3) is non-originating, and falls under the exception 8714.
              Tubes (line 4) is non-originating, and falls under the exception 4011-4013.
            [not met] foreign <= 30%
              Non-originating parts cost 134.00, which is 33.50% of the price.

      Verdict: Bicycle does not qualify for the lower tariff.

      """,
  }
}

test "a wheel that's within the tolerance is absorbed" with scenarios {
  rows = [
    bicycle,
    "1,Wheel set,8714.99,PT,120.00",
    "2,Spokes,8714.92,CN,12.00",
    "2,Tires,4011.50,TH,48.00",
    "1,Chain,7315.11,CN,15.00",
  ]
  rule_lines = [
    "members: DE, FR, PT",
    "8712: shift 4 except 8714",
    "8714: shift 4",
    "tolerance: 10%",
  ]
  expect outcome_of(rows, rule_lines) == CommandResult {
    exit_code: 0,
    stdout: """
      Wheel set (line 3): code 8714.99, price 120.00
        Line  Part    Code     Origin   Cost  Status
           4  Spokes  8714.92  CN      12.00  non-originating
           5  Tires   4011.50  TH      48.00  non-originating
        Made in PT, a member.
        Rule for 8714 (rules line 3):
          [met] shift 4
            Spokes (line 4) is non-originating, and has the same first 4 digits.
            Parts that break the shift cost 12.00, which is 10.00% of the price. The tolerance is 10%.
        Wheel set qualifies and is absorbed: all 120.00 is originating.

      Bicycle (line 2): code 8712.00, price 400.00
        Line  Part       Code     Origin    Cost  Status
           3  Wheel set  8714.99  PT      120.00  originating (absorbed)
           6  Chain      7315.11  CN       15.00  non-originating
        Made in DE, a member.
        Rule for 8712 (rules line 2):
          [met] shift 4 except 8714
            Every part is originating, or differs in the first 4 digits and falls under no exception.

      Verdict: Bicycle qualifies for the lower tariff.

      """,
  }
}

test "a wheel that's just over the tolerance fails, and breaks the bicycle's shift whole"
    with scenarios {
  rows = [
    bicycle,
    "1,Wheel set,8714.99,PT,120.00",
    "2,Spokes,8714.92,CN,12.0001",
    "2,Tires,4011.50,TH,48.00",
    "1,Chain,7315.11,CN,15.00",
  ]
  rule_lines = [
    "members: DE, FR, PT",
    "8712: shift 4 except 8714",
    "8714: shift 4",
    "tolerance: 10%",
  ]
  expect outcome_of(rows, rule_lines) == CommandResult {
    exit_code: 1,
    stdout: """
      Wheel set (line 3): code 8714.99, price 120.00
        Line  Part    Code     Origin     Cost  Status
           4  Spokes  8714.92  CN      12.0001  non-originating
           5  Tires   4011.50  TH        48.00  non-originating
        Made in PT, a member.
        Rule for 8714 (rules line 3):
          [not met] shift 4
            Spokes (line 4) is non-originating, and has the same first 4 digits.
            Parts that break the shift cost 12.0001, which is 10.01% of the price. The tolerance is 10%.
        Wheel set does not qualify: all 120.00 is non-originating.

      Bicycle (line 2): code 8712.00, price 400.00
        Line  Part       Code     Origin    Cost  Status
           3  Wheel set  8714.99  PT      120.00  non-originating
           6  Chain      7315.11  CN       15.00  non-originating
        Made in DE, a member.
        Rule for 8712 (rules line 2):
          [not met] shift 4 except 8714
            Wheel set (line 3) is non-originating, and falls under the exception 8714.
            Parts that break the shift cost 120.00, which is 30.00% of the price. The tolerance is 10%.

      Verdict: Bicycle does not qualify for the lower tariff.

      """,
  }
}

test "a forgiven part counts once against the tolerance, and in full against a cap" with scenarios {
  rows = ["0,Wheel,8714.99,DE,100.00", "1,Spokes,8714.92,CN,6.00", "1,Tires,4011.50,TH,36.00"]
  rule_lines = [
    "tolerance: 7.50%",
    "members: DE, FR",
    "8714: shift 4 except 871492, 87 and foreign <= 40%",
  ]
  expect outcome_of(rows, rule_lines) == CommandResult {
    exit_code: 1,
    stdout: """
      Wheel (line 2): code 8714.99, price 100.00
        Line  Part    Code     Origin   Cost  Status
           3  Spokes  8714.92  CN       6.00  non-originating
           4  Tires   4011.50  TH      36.00  non-originating
        Made in DE, a member.
        Rule for 8714 (rules line 3):
          [not met] shift 4 except 8714.92, 87 and foreign <= 40%
            [met] shift 4 except 8714.92, 87
              Spokes (line 3) is non-originating, and has the same first 4 digits.
              Parts that break the shift cost 6.00, which is 6.00% of the price. The tolerance is 7.5%.
            [not met] foreign <= 40%
              Non-originating parts cost 42.00, which is 42.00% of the price.

      Verdict: Wheel does not qualify for the lower tariff.

      """,
  }
}

test "a shift is met if every part that may break it fits within the tolerance" with scenarios {
  rows = [
    bicycle,
    "1,Tires,4011.50,TH,48.00",
    "1,Bell,,,2.50",
    "1,Pedals,8714.96,?,20.00",
    "1,Stand,87,CN,8.00",
  ]
  rule_lines = ["members: DE, FR", "tolerance: 10%", "8712: shift 4 except 8714, 86-87"]
  expect outcome_of(rows, rule_lines) == CommandResult {
    exit_code: 0,
    stdout: """
      Bicycle (line 2): code 8712.00, price 400.00
        Line  Part    Code     Origin   Cost  Status
           3  Tires   4011.50  TH      48.00  non-originating
           4  Bell    ?        ?        2.50  in doubt
           5  Pedals  8714.96  ?       20.00  in doubt
           6  Stand   87       CN       8.00  non-originating
        Made in DE, a member.
        Rule for 8712 (rules line 3):
          [met] shift 4 except 8714, 86-87
            Bell (line 4) may be non-originating, and may have the same first 4 digits.
            Pedals (line 5) may be non-originating, and falls under the exception 8714.
            Stand (line 6) is non-originating, and falls under the exception 86-87.
            Parts that break the shift cost 8.00 to 30.50, which is 2.00% to 7.63% of the price. The tolerance is 10%.

      Verdict: Bicycle qualifies for the lower tariff.

      """,
  }
}

test "an open shift names what's missing, with the digits that an exception wants" with scenarios {
  rows = [
    bicycle,
    "1,Steel,7210,CN,30.00",
    "1,Tires,40,TH,50.00",
    "1,Gears,8714.99,?,60.00",
    "1,Chain,7315.11,?,15.00",
  ]
  rule_lines = [
    "members: DE, FR",
    "tolerance: 10%",
    "8712: shift 2 except 7208.10-7216.99, 4011-4013",
  ]
  expect outcome_of(rows, rule_lines) == CommandResult {
    exit_code: 3,
    stdout: """
      Bicycle (line 2): code 8712.00, price 400.00
        Line  Part   Code     Origin   Cost  Status
           3  Steel  7210     CN      30.00  non-originating
           4  Tires  40       TH      50.00  non-originating
           5  Gears  8714.99  ?       60.00  in doubt
           6  Chain  7315.11  ?       15.00  in doubt
        Made in DE, a member.
        Rule for 8712 (rules line 3):
          [open] shift 2 except 7208.10-7216.99, 4011-4013
            Steel (line 3) is non-originating, and falls under the exception 7208.10-7216.99.
            Tires (line 4) is non-originating, and may fall under the exception 4011-4013.
            Gears (line 5) may be non-originating, and has the same first 2 digits.
            Parts that break the shift cost 30.00 to 140.00, which is 7.50% to 35.00% of the price. The tolerance is 10%.

      Verdict: Bicycle is undetermined.
        Needed: more digits than 40 in the code of Tires (line 4)
        Needed: the origin of Gears (line 5)

      """,
  }
}

test "a shirt on the tolerance's list isn't forgiven its fabric" with scenarios {
  rows = [shirt, "1,Fabric,5208.42,CN,5.50", "1,Buttons,9606.21,CN,0.40"]
  rule_lines = [
    "members: DE, PT",
    "tolerance: 10% except 50-63, 9404",
    "62: shift 2 except 5204-5212",
  ]
  expect outcome_of(rows, rule_lines) == CommandResult {
    exit_code: 1,
    stdout: """
      Shirt (line 2): code 6205.20, price 60.00
        Line  Part     Code     Origin  Cost  Status
           3  Fabric   5208.42  CN      5.50  non-originating
           4  Buttons  9606.21  CN      0.40  non-originating
        Made in PT, a member.
        Rule for 62 (rules line 3):
          [not met] shift 2 except 5204-5212
            Fabric (line 3) is non-originating, and falls under the exception 5204-5212.
            The tolerance doesn't apply to goods under 50-63.

      Verdict: Shirt does not qualify for the lower tariff.

      """,
  }
}

test "a zip inside a listed jacket keeps the tolerance" with scenarios {
  rows = [
    "0,Jacket,6201.40,PT,90.00", "1,Zip,9607.11,DE,4.00", "2,Slider,9607.20,CN,0.40",
    "1,Fabric,5407.61,PT,20.00", "1,Buttons,9606.21,CN,0.50",
  ]
  rule_lines = [
    "members: DE, PT",
    "62: shift 2 except 9607",
    "9607: shift 4",
    "tolerance: 10% except 50-63   # textiles",
  ]
  expect outcome_of(rows, rule_lines) == CommandResult {
    exit_code: 0,
    stdout: """
      Zip (line 3): code 9607.11, price 4.00
        Line  Part    Code     Origin  Cost  Status
           4  Slider  9607.20  CN      0.40  non-originating
        Made in DE, a member.
        Rule for 9607 (rules line 3):
          [met] shift 4
            Slider (line 4) is non-originating, and has the same first 4 digits.
            Parts that break the shift cost 0.40, which is 10.00% of the price. The tolerance is 10%.
        Zip qualifies and is absorbed: all 4.00 is originating.

      Jacket (line 2): code 6201.40, price 90.00
        Line  Part     Code     Origin   Cost  Status
           3  Zip      9607.11  DE       4.00  originating (absorbed)
           5  Fabric   5407.61  PT      20.00  originating
           6  Buttons  9606.21  CN       0.50  non-originating
        Made in PT, a member.
        Rule for 62 (rules line 2):
          [met] shift 2 except 9607
            Every part is originating, or differs in the first 2 digits and falls under no exception.

      Verdict: Jacket qualifies for the lower tariff.

      """,
  }
}

test "a chair's tolerance may forgive a listed cover that fails" with scenarios {
  rows = [
    "0,Chair,9401.61,DE,200.00", "1,Cover,6304.93,PT,20.00", "2,Fabric,5407.61,CN,1.50",
    "1,Frame,9401.91,DE,70.00",
  ]
  rule_lines = [
    "members: DE, PT",
    "tolerance: 10% except 9404,50 - 63",
    "63: shift 2 except 5407",
    "9401: shift 4 except 6304",
  ]
  expect outcome_of(rows, rule_lines) == CommandResult {
    exit_code: 0,
    stdout: """
      Cover (line 3): code 6304.93, price 20.00
        Line  Part    Code     Origin  Cost  Status
           4  Fabric  5407.61  CN      1.50  non-originating
        Made in PT, a member.
        Rule for 63 (rules line 3):
          [not met] shift 2 except 5407
            Fabric (line 4) is non-originating, and falls under the exception 5407.
            The tolerance doesn't apply to goods under 50-63.
        Cover does not qualify: all 20.00 is non-originating.

      Chair (line 2): code 9401.61, price 200.00
        Line  Part   Code     Origin   Cost  Status
           3  Cover  6304.93  PT      20.00  non-originating
           5  Frame  9401.91  DE      70.00  originating
        Made in DE, a member.
        Rule for 9401 (rules line 4):
          [met] shift 4 except 6304
            Cover (line 3) is non-originating, and falls under the exception 6304.
            Parts that break the shift cost 20.00, which is 10.00% of the price. The tolerance is 10%.

      Verdict: Chair qualifies for the lower tariff.

      """,
  }
}

test "a listed good's free part fails a shift, and its value rule is unchanged" with scenarios {
  rows = [shirt, "1,Collar,6217.90,CN,0", "1,Fabric,5208.42,CN,3.00"]
  rule_lines = [
    "members: DE, PT",
    "tolerance: 10% except 6206, 620520, 50-63",
    "62: shift 2 or shift 4 except 5208 or foreign <= 5%",
  ]
  expect outcome_of(rows, rule_lines) == CommandResult {
    exit_code: 0,
    stdout: """
      Shirt (line 2): code 6205.20, price 60.00
        Line  Part    Code     Origin  Cost  Status
           3  Collar  6217.90  CN      0.00  non-originating
           4  Fabric  5208.42  CN      3.00  non-originating
        Made in PT, a member.
        Rule for 62 (rules line 3):
          [met] shift 2 or shift 4 except 5208 or foreign <= 5%
            [not met] shift 2
              Collar (line 3) is non-originating, and has the same first 2 digits.
              The tolerance doesn't apply to goods under 6205.20.
            [not met] shift 4 except 5208
              Fabric (line 4) is non-originating, and falls under the exception 5208.
              The tolerance doesn't apply to goods under 6205.20.
            [met] foreign <= 5%
              Non-originating parts cost 3.00, which is 5.00% of the price.

      Verdict: Shirt qualifies for the lower tariff.

      """,
  }
}

test "a listed good's shift is open for a cheap part in doubt" with scenarios {
  rows = [shirt, "1,Fabric,5208.42,?,5.50", "1,Buttons,9606.21,CN,0.40"]
  rule_lines = [
    "members: DE, PT",
    "tolerance: 10% except 6205-6206",
    "62: shift 2 except 5204-5212",
  ]
  expect outcome_of(rows, rule_lines) == CommandResult {
    exit_code: 3,
    stdout: """
      Shirt (line 2): code 6205.20, price 60.00
        Line  Part     Code     Origin  Cost  Status
           3  Fabric   5208.42  ?       5.50  in doubt
           4  Buttons  9606.21  CN      0.40  non-originating
        Made in PT, a member.
        Rule for 62 (rules line 3):
          [open] shift 2 except 5204-5212
            Fabric (line 3) may be non-originating, and falls under the exception 5204-5212.
            The tolerance doesn't apply to goods under 6205-6206.

      Verdict: Shirt is undetermined.
        Needed: the origin of Fabric (line 3)

      """,
  }
}
