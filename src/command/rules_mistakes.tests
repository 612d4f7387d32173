// Rules that the command refuses: the file as a whole, and then its members, shifts and tolerance.
import server/scenarios
import ../main { bicycle, outcome_of, refusal, shirt }

const fabric = "1,Fabric,5208.42,CN,3"

test "only the first mistake is reported" with scenarios {
  rows = ["0,Bicycle,8712.00,DE,100", "1,Rim,8714.92,CN,30"]
  rule_lines = ["members: DE", "8712: shift 2 or shift 4 and foreign <= 40%", "tolerance: ten"]
  expect outcome_of(rows, rule_lines)
    == refusal(`rules.txt:2: use parentheses to mix "and" with "or"`)
}

test "a code can't have a second rule, however it's spelled" with scenarios {
  rows = ["0,Bicycle,8712.00,DE,100", "1,Rim,8714.92,CN,30"]
  rule_lines = ["members: DE", "8712.00: shift 4", "", "# again", "871200: shift 4"]
  expect outcome_of(rows, rule_lines)
    == refusal("rules.txt:5: 8712.00 already has a rule, on line 2")
}

test "a second rule with a mistake of its own is refused for that mistake" with scenarios {
  rule_lines = ["members: PT", "62: shift 2", "62: shift 13"]
  expect outcome_of([shirt, fabric], rule_lines)
    == refusal(`rules.txt:3: expected how many digits to compare, from 1 to 12, as in "shift 4"`)
}

test "a placeholder can't be a member" with scenarios {
  rows = [bicycle, "1,Frame,8714.91,XX,130.00"]
  expect outcome_of(rows, ["members: DE, FR", "members: xx", "8712: shift 4"])
    == refusal(`rules.txt:2: "xx" stands for an unknown country, so it can't be a member`)
}

test "shift 40 is a mistake, and doesn't let a wheel qualify" with scenarios {
  rows = ["0,Wheel,8714.99,DE,100", "1,Rim,8714.92,CN,50"]
  hint = `expected how many digits to compare, from 1 to 12, as in "shift 4"`
  expect outcome_of(rows, ["members: DE", "8714: shift 40"]) == refusal("rules.txt:2: {hint}")

  unused = "91: foreign <= 40% or (shift 2 and shift 13)"
  expect outcome_of(rows, ["members: DE", "8714: shift 6", "90: shift 12", unused])
    == refusal("rules.txt:4: {hint}")
}

test "a backwards range is a mistake, even in a rule that isn't used" with scenarios {
  rule_lines = ["members: DE, FR", "8712: shift 4 except 8714", "8714: shift 4 except 4013-4011"]
  expect outcome_of([bicycle, "1,Chain,7315.11,CN,15.00"], rule_lines)
    == refusal("rules.txt:3: the range 4013-4011 is backwards")
}

test "a missing comma doesn't turn a shift's exceptions into one code" with scenarios {
  rule_lines = ["members: DE", "8714: shift 4", "8712: shift 4 except 4011 87 or foreign <= 10%"]
  expect outcome_of(["0,Bicycle,8712,DE,100", "1,Tyre,4011.50,CN,20"], rule_lines)
    == refusal(`rules.txt:3: "4011 87" has a space: put commas between codes and dots inside them`)
}

test "a second tolerance is a mistake, even if it's the same" with scenarios {
  rule_lines = ["members: DE, FR", "tolerance: 10%", "8712: shift 4", "tolerance: 10%"]
  expect outcome_of([bicycle, "1,Chain,7315.11,CN,15.00"], rule_lines)
    == refusal("rules.txt:4: there is already a tolerance, on line 2")
}

test "a second tolerance is refused as one, even if it's badly written" with scenarios {
  rows = [shirt, fabric]
  for_textiles = ["members: PT", "tolerance: 10%", "tolerance: 5% for 50-63", "62: shift 2"]
  expect outcome_of(rows, for_textiles)
    == refusal("rules.txt:3: there is already a tolerance, on line 2")

  empty = ["tolerance: 0%", "members: PT", "62: shift 2", "", "Tolerance:  # to be filled in"]
  expect outcome_of(rows, empty) == refusal("rules.txt:5: there is already a tolerance, on line 1")

  bad_list = "tolerance: 5% except {each("63-50", "50 63")}"
  expect outcome_of(rows, ["members: PT", "tolerance: 10% except 9404", "62: shift 2", bad_list])
    == refusal("rules.txt:4: there is already a tolerance, on line 2")
}

test "a mistake in the first tolerance is reported before the second one" with scenarios {
  rule_lines = ["members: PT", "tolerance: 10% except 63-50", "tolerance: 5%", "62: shift 2"]
  expect outcome_of([shirt, fabric], rule_lines)
    == refusal("rules.txt:2: the range 63-50 is backwards")
}

test "a second tolerance with a line break in it is refused for the break" with scenarios {
  rule_lines = ["members: PT", "tolerance: 10%", "tolerance: 5%{each("\r", "\u{2028}")}62: shift 2"]
  expect outcome_of([shirt, fabric], rule_lines)
    == refusal("rules.txt:3: this line has a line break in it that isn't LF or CR LF")
}

test "a mistake in the tolerance's list is reported with its line" with scenarios {
  rows = [shirt, "1,Fabric,5208.42,CN,5.50", "1,Buttons,9606.21,CN,0.40"]
  expect outcome_of(rows, ["members: DE, PT", "62: shift 2", "tolerance: 10% except 63-50"])
    == refusal("rules.txt:3: the range 63-50 is backwards")
  expect outcome_of(rows, ["members: DE, PT", "tolerance: 10% except", "62: shift 2"])
    == refusal(`rules.txt:2: expected a code, as in "except 8714, 4011-4013"`)
  expect outcome_of(rows, [
    "members: DE, PT",
    "62: shift 2",
    "tolerance: 10% except 50-63 and 9404",
  ]) == refusal(`rules.txt:3: expected "," or the end of the line`)
}

test "missing commas don't turn the tolerance's list into one code" with scenarios {
  rule_lines = ["members: DE", "tolerance: 10% except 9404 61 62", "6205: shift 2 except 5208"]
  expect outcome_of(["0,Shirt,6205.20,DE,60", "1,Fabric,5208,CN,5.50"], rule_lines) == refusal(
    `rules.txt:2: "9404 61 62" has a space: put commas between codes and dots inside them`
  )
}
