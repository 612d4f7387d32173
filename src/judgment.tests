import ./money { Money }
import ./rule { Rule }
import ./samples { agreement_of, item, shift }

// A bicycle at 100 whose only part is a wheel at 60, which has one foreign part.
fn bicycle(rim_cost: Money, rim_code: Str = "8714.92", wheel_origin: Str = "DE") -> Item {
  require rim_cost <= 60

  wheel = item("Wheel", "8714.99", wheel_origin, 60, [item("Rim", rim_code, "CN", rim_cost)])
  item("Bicycle", "8712.00", "DE", 100, [wheel])
}

fn verdict(product: Item, rules: [(Str, Rule)]) -> Answer {
  judge(product, agreement_of(rules)).originates()
}

test "a bought part originates if it's from a member" {
  expect verdict(item("Rim", "", "DE", 1), []) == :yes
  expect verdict(item("Rim", "", "CN", 1), []) == :no
  expect verdict(item("Rim", "", "", 1), []) == :unknown
}

test "a subassembly that qualifies is absorbed, for value rules and shift rules" {
  strict: Rule = :all_of([:cap(0), shift(2)])
  expect verdict(bicycle(30, rim_code: "8712.00"), [("8714", :cap(50)), ("8712", strict)]) == :yes
}

test "a subassembly that fails counts at its own cost, once" {
  expect verdict(bicycle(31), [("8714", :cap(50)), ("8712", :cap(60))]) == :yes
  expect verdict(bicycle(31), [("8714", :cap(50)), ("8712", :cap(59.99))]) == :no
}

test "a subassembly that fails is classified by its own code" {
  product = bicycle(31, rim_code: "8712.00")
  expect verdict(product, [("8714", :cap(50)), ("8712", shift(4))]) == :yes
  expect verdict(product, [("8714", :cap(50)), ("8712", shift(2))]) == :no
}

test "an assembly has to be made in a member country" {
  expect verdict(bicycle(1, wheel_origin: "CN"), [("87", :cap(50))]) == :no
  expect verdict(bicycle(1, wheel_origin: ""), [("87", :cap(50))]) == :unknown
}

test "a subassembly's missing rule matters only if the product depends on it" {
  expect verdict(bicycle(30), [("8712", :cap(60))]) == :yes
  expect verdict(bicycle(30), [("8712", :cap(59))]) == :unknown
}

test "an assembly of originating parts needs no code and no rule" {
  expect verdict(bicycle(30), [("8714", :cap(50))]) == :yes
  expect verdict(bicycle(31), [("8714", :cap(50))]) == :unknown
  expect verdict(item("Bell", "", "DE", 2, [item("Dome", "", "DE", 1)]), []) == :yes
}

test "an eight-digit rule for other goods doesn't leave a six-digit bill undetermined" {
  expect verdict(bicycle(31), [("87", shift(6)), ("0901.21.10", shift(8))]) == :yes
  product = bicycle(31, rim_code: "8714.99")
  expect verdict(product, [("8714", shift(6)), ("8712", shift(2)), ("0901.21.10", shift(8))]) == :no
}

test "a code that's too short to choose a rule gets a verdict if the rules agree" {
  product = bicycle(31)  // Its wheel fails, so 60% of it is non-originating.
  wheels: (Str, Rule) = ("8714", :cap(50))
  expect verdict(product, [wheels, ("8712", :cap(70)), ("8712.00.10", :cap(60))]) == :yes
  expect verdict(product, [wheels, ("8712", :cap(50)), ("8712.00.10", shift(2))]) == :no
  expect verdict(product, [wheels, ("8712", :cap(70)), ("8712.00.10", :cap(50))]) == :unknown

  // Other digits than 10 would leave it with no rule.
  expect verdict(product, [wheels, ("8712.00.10", :cap(70))]) == :unknown
}

test "a subassembly that meets every rule it could have is absorbed" {
  expect verdict(bicycle(30), [("8714", :cap(50)), ("8714.99.10", shift(6)), ("8712", :cap(0))])
    == :yes
}
