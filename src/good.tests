import ./samples { code_of, shift, tolerance_of }

fn material(code: Str, cost: Money, originates: Answer) -> Material {
  Material { code: code_of(code), cost, originates }
}

fn bicycle(take materials: List<Material>, tolerance: Percent? = none) -> Good {
  Good {
    code: code_of("8712.00"),
    price: 100,
    materials,
    tolerance: tolerance.map(percent => tolerance_of(percent)),
  }
}

test "a shift rule looks only at non-originating parts" {
  expect bicycle([material("8712.00", 10, :yes)]).meets(shift(4)) == :yes
  expect bicycle([material("8714.92", 10, :no)]).meets(shift(4)) == :yes
  expect bicycle([material("8714.92", 10, :no)]).meets(shift(2)) == :no
}

test "a shift rule is open only if a missing fact could break it" {
  expect bicycle([material("", 10, :yes)]).meets(shift(4)) == :yes
  expect bicycle([material("4011.50", 10, :unknown)]).meets(shift(4)) == :yes
  expect bicycle([material("", 10, :no)]).meets(shift(4)) == :unknown
  expect bicycle([material("8712.00", 10, :unknown)]).meets(shift(4)) == :unknown
  expect bicycle([material("", 10, :no), material("8712.00", 0, :no)]).meets(shift(4)) == :no
}

test "a non-originating part breaks a shift if it falls under an exception" {
  rule = shift(4, except: ["8714", "4011-4013"])
  expect bicycle([material(each("8714.91", "4013.20", "8712.00"), 0, :no)]).meets(rule) == :no
  expect bicycle([material("8714.91", 10, :yes), material("4016.99", 10, :no)]).meets(rule) == :yes
  expect bicycle([material("8714.91", 10, :unknown)]).meets(rule) == :unknown
  expect bicycle([material("40", 10, :no)]).meets(rule) == :unknown
}

test "each reason to break a shift is weighed on its own" {
  tires = bicycle([material("40", 10, :no)])
  expect tires.meets(shift(4, except: ["4000-4099"])) == :no
  expect tires.meets(shift(4, except: ["4000-4049", "4050-4099"])) == :unknown
  expect tires.meets(:any_of([shift(4, except: ["4011"]), shift(4, except: ["4012"])])) == :unknown
}

test "a value rule allows exactly its cap" {
  expect bicycle([material("", 40, :no), material("", 50, :yes)]).meets(:cap(40)) == :yes
  expect bicycle([material("", 40, :no), material("", 0.0001, :no)]).meets(:cap(40)) == :no
}

test "a value rule is open only if the parts in doubt could cross the cap" {
  expect bicycle([material("", 30, :no), material("", 10, :unknown)]).meets(:cap(40)) == :yes
  expect bicycle([material("", 30, :no), material("", 11, :unknown)]).meets(:cap(40)) == :unknown
  expect bicycle([material("", 41, :no), material("", 11, :unknown)]).meets(:cap(40)) == :no
}

test "rules are combined, or offered as alternatives" {
  good = bicycle([material("8714.92", 50, :no)])
  expect good.meets(:all_of([shift(4), :cap(40)])) == :no
  expect good.meets(:any_of([shift(4), :cap(40)])) == :yes
  expect good.meets(:any_of([shift(2), :all_of([shift(4), :cap(50)])])) == :yes
}

test "the tolerance forgives exactly its share, of all the parts together" {
  kit = material("8712.00", 6, :no)
  rule = shift(4, except: ["8714"])
  expect bicycle([kit, material("8714.91", 4, :no)], tolerance: 10).meets(rule) == :yes
  expect bicycle([kit, material("8714.91", 4.0001, :no)], tolerance: 10).meets(rule) == :no
}

test "a part counts once against the tolerance, however many reasons it has" {
  good = bicycle([material("8712.00", 10, :no)], tolerance: 10)
  expect good.meets(shift(4, except: ["87", "8712", "87"])) == :yes
}

test "a tolerance of 0% forgives just the free parts, and no tolerance forgives none" {
  expect bicycle([material("8712.00", 0, :no)], tolerance: 0).meets(shift(4)) == :yes
  expect bicycle([material("8712.00", 0.0001, :no)], tolerance: 0).meets(shift(4)) == :no
  expect bicycle([material("8712.00", 0, :no)]).meets(shift(4)) == :no
}

test "each shift has the whole tolerance, and a value rule has none of it" {
  good = bicycle([material("8714.91", 10, :no), material("4011.50", 10, :no)], tolerance: 10)
  expect good.meets(:all_of([shift(2), shift(4, except: ["40"])])) == :yes
  expect good.meets(:all_of([shift(2), :cap(19.99)])) == :no
}

test "with a tolerance, a shift is open only if the parts that may break it could exceed it" {
  (sure, possible, outcome): (Money, Money, Answer) =
    each((6, 4, :yes), (6, 5, :unknown), (10, 1, :unknown), (11, 1, :no))
  doubtful = each(material("", possible, :no), material("8712.00", possible, :unknown))
  expect bicycle([material("8712.00", sure, :no), doubtful], tolerance: 10).meets(shift(4))
    == outcome
}

// A bicycle under a tolerance of 10% with these exceptions.
fn bicycle_with_exceptions(exceptions: [Str], take materials: List<Material>) -> Good {
  Good { ..bicycle(materials), tolerance: tolerance_of(10, except: exceptions) }
}

test "even a free part fails the shift of a good that the tolerance excepts" {
  exception = each("87", "8712.00", "8711-8712", "8712.00.00-8712.00.99")
  good = bicycle_with_exceptions(["50-63", "8712.00.10", exception], [material("8712.00", 0, :no)])
  expect good.meets(shift(4)) == :no
  expect good.meets(:cap(0)) == :yes
}

test "the tolerance's exceptions aren't about the parts' codes" {
  good = bicycle_with_exceptions(["50-63"], [material("6304.93", 10, :no)])
  expect good.meets(shift(4, except: ["6304"])) == :yes
}

test "if a good only may be excepted, a shift is open unless it comes out the same either way" {
  (cost, originates, outcome): (Money, Answer, Answer) = each(
    (10, :yes, :yes),
    (0, :no, :unknown),
    (10, :no, :unknown),
    (10, :unknown, :unknown),
    (10.0001, :no, :no),
  )
  good = bicycle_with_exceptions(["8712.00.10"], [material("8712.00", cost, originates)])
  expect good.meets(shift(4)) == outcome
}

test "each of the tolerance's exceptions is weighed on its own" {
  halves = ["8712.00.00-8712.00.49", "8712.00.50-8712.00.99"]
  expect bicycle_with_exceptions(halves, [material("8712.00", 5, :no)]).meets(shift(4)) == :unknown
}

test "the digits of a rule that's tried can tell whether a good is excepted" {
  good = bicycle_with_exceptions(["8712.00.10"], [material("8712.00", 5, :no)])
  expect good.under(code_of("8712.00.10")).meets(shift(4)) == :no
  expect good.under(code_of("8712.00.20")).meets(shift(4)) == :yes
}
