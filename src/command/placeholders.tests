// The command's reports on bills with placeholders for codes and origins.
import server/scenarios { CommandResult }
import ../main { bicycle, outcome_of }

test "a kit coded 0000.00 hasn't been classified" with scenarios {
  expect outcome_of([bicycle, "1,Kit,0000.00,CN,300.00"], ["members: DE, FR", "8712: shift 4"])
    == CommandResult {
      exit_code: 3,
      stdout: """
        Bicycle (line 2): code 8712.00, price 400.00
          Line  Part  Code  Origin    Cost  Status
             3  Kit   ?     CN      300.00  non-originating
          Made in DE, a member.
          Rule for 8712 (rules line 2):
            [open] shift 4
              Kit (line 3) is non-originating, and may have the same first 4 digits.

        Verdict: Bicycle is undetermined.
          Needed: the code of Kit (line 3)

        """,
    }
}

test "XX and ZZ are unknown origins, and NA is Namibia" with scenarios {
  rows = [
    bicycle,
    "1,Frame,8714.91,XX,200.00",
    "1,Saddle,8714.95,NA,20.00",
    "1,Wheel set,8714.99,zz,170.00",
    "2,Rims,9999.99,FR,30.00",
  ]
  expect outcome_of(rows, ["members: DE, FR", "8712: foreign <= 45%"]) == CommandResult {
    exit_code: 3,
    stdout: """
      Wheel set (line 5): code 8714.99, price 170.00
        Line  Part  Code  Origin   Cost  Status
           6  Rims  ?     FR      30.00  originating
        The bill doesn't say where it's made.
        All its parts are originating, so it would meet any rule.
        Wheel set is undetermined: all 170.00 is in doubt.

      Bicycle (line 2): code 8712.00, price 400.00
        Line  Part       Code     Origin    Cost  Status
           3  Frame      8714.91  ?       200.00  in doubt
           4  Saddle     8714.95  NA       20.00  non-originating
           5  Wheel set  8714.99  ?       170.00  in doubt
        Made in DE, a member.
        Rule for 8712 (rules line 2):
          [open] foreign <= 45%
            Non-originating parts cost 20.00 to 390.00, which is 5.00% to 97.50% of the price.

      Verdict: Bicycle is undetermined.
        Needed: the origin of Frame (line 3)
        Needed: the origin of Wheel set (line 5)

      """,
  }
}

test "chapter 99 is real, and a placeholder that can't matter leaves a verdict" with scenarios {
  rows = [
    bicycle,
    "1,Bell,99,CN,2.00",
    "1,Lamp,9903.88,CN,8.00",
    "1,Pump,9999.00,CN,6.00",
    "1,Frame,00871491,FR,130.00",
    "1,Tires,4011.50,ZZ,18.00",
  ]
  expect outcome_of(rows, ["members: DE, FR", "8712: shift 4"]) == CommandResult {
    exit_code: 0,
    stdout: """
      Bicycle (line 2): code 8712.00, price 400.00
        Line  Part   Code     Origin    Cost  Status
           3  Bell   99       CN        2.00  non-originating
           4  Lamp   9903.88  CN        8.00  non-originating
           5  Pump   9999.00  CN        6.00  non-originating
           6  Frame  ?        FR      130.00  originating
           7  Tires  4011.50  ?        18.00  in doubt
        Made in DE, a member.
        Rule for 8712 (rules line 2):
          [met] shift 4
            Every part is originating, or differs in the first 4 digits.

      Verdict: Bicycle qualifies for the lower tariff.

      """,
  }
}

test "a product coded all nines doesn't take the rule for chapter 99" with scenarios {
  rows = ["0,Bicycle,9999999999,DE,400.00", "1,Frame,8714.91,TW,130.00"]
  expect outcome_of(rows, ["members: DE, FR", "8712: shift 4", "99: shift 2"]) == CommandResult {
    exit_code: 3,
    stdout: """
      Bicycle (line 2): code ?, price 400.00
        Line  Part   Code     Origin    Cost  Status
           3  Frame  8714.91  TW      130.00  non-originating
        Made in DE, a member.
        Its code is missing or too short to choose a rule.

      Verdict: Bicycle is undetermined.
        Needed: the code of Bicycle (line 2)

      """,
  }
}
