// Bills that the command refuses.
import server/scenarios
import ../main { outcome_of, refusal }

test "two stray quotes don't swallow a row" with scenarios {
  rows = ["0,Bicycle,8712,DE,100", `1,"Aero rim,8712,CN,50`, `1,Tyre 28",8714,DE,30`]
  expect outcome_of(rows, ["members: DE", "8712: shift 4 and foreign <= 40%"])
    == refusal("bill.csv:3: a quote isn't closed")
}

test "two ditto marks don't swallow a row" with scenarios {
  rows = [
    "0,Bicycle,8712,DE,100\r",
    "1,Rim,8714,DE,5\r",
    "1,\",8714,CN,50\r",
    "1,\",8714,DE,30\r",
  ]
  expect outcome_of(rows, ["members: DE", "87: foreign <= 40%"])
    == refusal("bill.csv:4: a quote isn't closed")
}

test "an unclosed quote isn't blamed on a later line" with scenarios {
  rows = [
    "0,Bicycle,8712,DE,100",
    `1,"Rim, alloy,8714,CN,5`,
    "1,Spokes,8714,DE,2",
    "1,Saddle,8714,DE,8",
    `1,"Bell, brass",8306,DE,1`,
  ]
  expect outcome_of(rows, ["members: DE", "87: foreign <= 40%"])
    == refusal("bill.csv:3: a quote isn't closed")
}

test "a subassembly can't cost less than its parts" with scenarios {
  rows = [
    "0,Bicycle,8712.00,DE,100", "1,Wheel,8714.99,DE,50", "2,Rim,8714.92,CN,30",
    "2,Hub,8714.93,DE,20.0001",
  ]
  rule_lines = ["members: DE", "87: shift 4"]
  expect outcome_of(rows, rule_lines)
    == refusal("bill.csv:3: Wheel costs less than its parts, which add up to 50.0001")
}
