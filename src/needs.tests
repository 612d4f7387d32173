import ./bill { Item }
import ./judgment { judge }
import ./samples { agreement_of, item, shift, tolerance_of }
import ./tolerance { Tolerance }

// What's needed to judge a bicycle at 100 with these parts.
fn needs(
  take parts: List<Item>,
  rules: [(Str, Rule)],
  code: Str = "8712.00",
  tolerance: Tolerance? = none,
) -> Text {
  agreement = agreement_of(rules, tolerance)
  judgment = judge(item("Bicycle", code, "DE", 100, parts), agreement)
  needs_of(judgment, agreement).map(need => "{need.fact.name} of {need.entry.name}").join(", ")
}

test "a settled verdict needs nothing" {
  expect needs([item("Bell", "", "", 5)], [("87", :cap(40))]) == ""
  expect needs([item("Bell", "", "", 5), item("Frame", "", "CN", 41)], [("87", :cap(40))]) == ""
}

test "a shift rule asks only about parts that could break it" {
  parts: List<Item> = [
    item("Tire", "4011.50", "", 5),
    item("Bell", "", "DE", 5),
    item("Frame", "", "CN", 5),
    item("Kit", "8712.00", "", 5),
    item("Seat", "87", "", 5),
  ]
  expect needs(parts, [("87", shift(4))])
    == "code of Frame, origin of Kit, code of Seat, origin of Seat"
}

test "a shift rule may need more of the product's own code" {
  parts: List<Item> = [item("Kit", "8712.00", "CN", 5)]
  expect needs(parts, [("87", shift(6))], code: "8712") == "code of Bicycle"
}

test "a value rule doesn't ask for codes, or about parts too cheap to matter" {
  screw = item("Screw", "", "", 1)
  expect needs([item("Frame", "", "", 41), screw], [("87", :cap(40))]) == "origin of Frame"
  expect needs([item("Frame", "", "", 40), screw, item("Tag", "", "", 0)], [("87", :cap(40))])
    == "origin of Frame, origin of Screw"
}

test "an alternative that has already failed asks for nothing" {
  parts: List<Item> = [item("Kit", "8712.00", "CN", 5), item("Frame", "", "", 50)]
  expect needs(parts, [("87", :any_of([shift(4), :cap(40)]))]) == "origin of Frame"
}

test "a need is followed into a subassembly, and named once" {
  rim = item("Rim", "8714.92", "CN", 30)
  expect needs([item("Wheel", "8714.99", "DE", 50, [rim])], [("8712", :cap(40))]) == "rule of Wheel"
  expect needs([item("Wheel", "", "", 50, [rim])], [("8712", shift(4))])
    == "code of Wheel, origin of Wheel"
}

test "nothing is asked about a subassembly that's settled" {
  wheel = item("Wheel", "8714.99", "DE", 50, [item("Spoke", "", "", 1)])
  expect needs([wheel, item("Frame", "", "", 41)], [("87", :cap(40))]) == "origin of Frame"
}

test "with no rule, it asks for all that a rule could use" {
  parts: List<Item> = [item("Bell", "", "DE", 5), item("Frame", "", "", 5)]
  expect needs(parts, []) == "rule of Bicycle, code of Frame, origin of Frame"
  expect needs(parts, [], code: "") == "code of Bicycle, code of Frame, origin of Frame"
}

test "a short code is asked for if the rule that's still to be chosen could need more of it" {
  parts: List<Item> = [item("Frame", "87", "CN", 5), item("Tire", "4011", "CN", 5)]
  expect needs(parts, [("87", shift(4))], code: "") == "code of Bicycle, code of Frame"
}

test "a long rule for coffee doesn't ask for more digits of a bicycle" {
  parts: List<Item> = [item("Kit", "8712.00", "CN", 45)]
  coffee: (Str, Rule) = ("0901", shift(8))
  expect needs(parts, [coffee]) == "rule of Bicycle"
  expect needs(parts, [coffee, ("8712.00.10", shift(6))]) == "code of Bicycle"
}

test "with several rules to choose among, it asks for what any of them leaves open" {
  parts: List<Item> = [item("Frame", "", "CN", 45), item("Bell", "", "", 1)]
  expect needs(parts, [("8712", :cap(50)), ("8712.00.10", :cap(40))]) == "code of Bicycle"
  expect needs(parts, [("8712", :cap(45)), ("8712.00.10", :cap(40))])
    == "code of Bicycle, origin of Bell"
  expect needs(parts, [("8712", :cap(50)), ("8712.00.10", shift(4))])
    == "code of Bicycle, code of Frame, code of Bell, origin of Bell"
}

test "what just one of many possible rules needs is asked for, wherever that rule is" {
  parts: List<Item> = [item("Frame", "8712.00", "CN", 30), item("Bell", "8306.10", "", 5)]
  (odd_rule, wanted): (Rule, Str) = each(
    (:cap(32), "origin of Bell"),
    (shift(8), "code of Frame"),
    (:any_of([:cap(10), :all_of([:cap(50), shift(8)])]), "code of Frame"),
  )

  // The other rules are all met, or none of them is. Rule 0 is the only one that covers 8712.00.
  usual_rule: Rule = :cap(each(100, 0))
  codes = List.filled_by(40, at => if at == 0 { "8712" } else { "8712.00.{at + 10}" })
  for count in [2, 10, 11, 12, 40] {
    for odd_at in 0..count {
      rules = List.filled_by(
        count,
        at => (codes[at][..], if at == odd_at { odd_rule } else { usual_rule }),
      )
      expect (count, odd_at, needs(parts, rules)) == (count, odd_at, "code of Bicycle, {wanted}")

      // With no rule that covers its code, the origin of any part could matter.
      if odd_at > 0 { expect needs(parts, rules[1..]).contains(wanted) }
    }
  }
}

test "digits that only an exception wants are asked for, of the part alone" {
  parts: List<Item> = [item("Tire", "40", "CN", 5), item("Chain", "73", "", 5)]
  expect needs(parts, [("87", shift(6, except: ["4011-4013"]))], code: "87") == "code of Tire"
}

test "a code that surely breaks a shift isn't asked for more digits" {
  parts: List<Item> = [item("Stand", "87", "", 5)]
  rule = each(shift(4, except: ["8714", "86-87"]), shift(2, except: ["8714"]))
  expect needs(parts, [("87", rule)], code: "87") == "origin of Stand"
}

test "the exceptions of a rule that's still to be chosen can want digits too" {
  parts: List<Item> = [item("Tire", "40", "CN", 5), item("Chain", "73", "CN", 5)]
  rules: List<(Str, Rule)> = [
    ("8712.00.10", :any_of([:cap(1), shift(2, except: ["4011-4013"])])),
    ("8712.00.20", shift(2, except: ["40"])),
    ("0901", shift(2, except: ["7315"])),
  ]
  expect needs(parts, rules) == "code of Bicycle, code of Tire"
  expect needs(parts, rules + [("87", :cap(50))]) == "code of Bicycle, code of Tire"
  expect needs(parts, rules, code: "") == "code of Bicycle, code of Tire, code of Chain"
}

test "an assembly's digits are asked for if the tolerance's exceptions want them" {
  tolerance = tolerance_of(10, except: ["8712.00.10"])
  rules: List<(Str, Rule)> = [("87", shift(2))]
  expect needs([item("Rim", "8714", "CN", each(0, 10))], rules, tolerance: tolerance)
    == "code of Bicycle"
  expect needs([item("Rim", "8714", "", 10)], rules, tolerance: tolerance)
    == "code of Bicycle, origin of Rim"
}

test "the tolerance's exceptions ask for no digits where they can't matter" {
  (rule, cost, exception): (Rule, Money, Str) = each(
    (shift(2), 10.0001, "50"),  // The rim is too dear to be forgiven.
    (:cap(5), 10, "50"),
    (:all_of([shift(4), :cap(5)]), 10, "50"),
    (shift(2), 10, "87"),  // The bicycle is excepted anyway.
  )
  tolerance = tolerance_of(10, except: ["8712.00.10", exception])
  parts: List<Item> = [item("Rim", "8714", "", cost), item("Bell", "8306", "CN", 1)]
  expect needs(parts, [("87", rule)], tolerance: tolerance) == "origin of Rim"
}

test "the tolerance's exceptions ask for no digits while there's no rule" {
  tolerance = tolerance_of(10, except: ["8712.00.10"])
  expect needs([item("Rim", "8714", "CN", 5)], [], tolerance: tolerance) == "rule of Bicycle"
}
