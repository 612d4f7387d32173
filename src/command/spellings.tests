// The command's reports on files that are written in unusual but valid ways.
import server/scenarios { CommandResult }
import ../main { outcome_of }

test "quotes within a line, and spaces outside a list's codes, are accepted" with scenarios {
  rows = ["0,Wheel,8714 99 10,DE,100", `1,"Rim 28"", alloy",8714 92 10,CN,50`]
  rule_lines = ["members: DE", "8714 99: shift 12 except 4011 - 4013 , 8714.92.10"]
  expect outcome_of(rows, rule_lines) == CommandResult {
    exit_code: 1,
    stdout: """
      Wheel (line 2): code 8714.99.10, price 100.00
        Line  Part            Code        Origin   Cost  Status
           3  Rim 28", alloy  8714.92.10  CN      50.00  non-originating
        Made in DE, a member.
        Rule for 8714.99 (rules line 2):
          [not met] shift 12 except 4011-4013, 8714.92.10
            Rim 28", alloy (line 3) is non-originating, and falls under the exception 8714.92.10.

      Verdict: Wheel does not qualify for the lower tariff.

      """,
  }
}
