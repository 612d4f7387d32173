// The command's reports on files that are written in unusual but valid ways.
import server/scenarios { CommandResult }
import ../main { outcome_of, outcome_of_files }

test "quotes within a line, and spaces outside a list's codes, are accepted" with scenarios {
  rows = ["0,Wheel,8714 99 10,DE,100", `1,"Rim 28"", alloy",8714 92 10,CN,50`]
  rule_lines = ["members: DE", "8714 99: shift 12 except 4011 - 4013 , 8714.92.10"]
  expect outcome_of(rows, rule_lines) == CommandResult {
    exit_code: 1,
    stdout: """
      Wheel (line 2): code 8714.99.10, price 100.00
        Line  Part            Code        Origin   Cost  Status
           3  Rim 28", alloy  8714.92.10  CN      50.00  non-originating
        Made in DE, a member.
        Rule for 8714.99 (rules line 2):
          [not met] shift 12 except 4011-4013, 8714.92.10
            Rim 28", alloy (line 3) is non-originating, and falls under the exception 8714.92.10.

      Verdict: Wheel does not qualify for the lower tariff.

      """,
  }
}

test "a spreadsheet's export is read, and so are members on two lines" with scenarios {
  bill = "\u{feff}Name,Level,Cost,Origin,Code\r\nWheel: front,0,90,de,8714\r\n,,,,\r\n"
    + "Rim,1,30,cn,8714.92\r\nHub,1,70,fr,8714.93\r\n"
  rules = "Members: de\r\n8714.99: shift 2 or (shift 6 and foreign <= 33.34%)\r\n"
    + "# any other vehicle\r\n87: foreign <= 40%\r\nmembers: FR\r\n"
  expect outcome_of_files(bill, rules) == CommandResult {
    exit_code: 0,
    stdout: """
      "Wheel: front" (line 2): code 8714, price 90.00
        Line  Part  Code     Origin   Cost  Status
           4  Rim   8714.92  CN      30.00  non-originating
           5  Hub   8714.93  FR      70.00  originating
        Made in DE, a member.
        Its code is too short to choose among 2 rules, but it meets each of them.
        Rule for 87 (rules line 4):
          [met] foreign <= 40%
            Non-originating parts cost 30.00, which is 33.34% of the price.
        Rule for 8714.99 (rules line 2):
          [met] shift 2 or (shift 6 and foreign <= 33.34%)
            [not met] shift 2
              Rim (line 4) is non-originating, and has the same first 2 digits.
            [met] shift 6 and foreign <= 33.34%
              [met] shift 6
                Every part is originating, or differs in the first 6 digits.
              [met] foreign <= 33.34%
                Non-originating parts cost 30.00, which is 33.34% of the price.

      Verdict: "Wheel: front" qualifies for the lower tariff.

      """,
  }
}
