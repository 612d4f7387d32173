// A good and its direct parts, as a rule sees them, and whether the good meets a rule.
import ./answer { Answer, all_of, any_of, consensus, either }
import ./code { Code }
import ./meaning {
  Facts, Part, allows, breaks, compares_at_most, is_met, reads_at_most, tolerance_wants_digits,
}
import ./money { Money, Percent, allowance }
import ./rule { Rule, Shift }
import ./tolerance { Tolerance }

// A direct part of a good, as a rule sees it. What's inside a subassembly is left out on purpose,
// so that no rule can count it a second time.
pub data Material { code: Code, cost: Money, originates: Answer }

pub data Good { code: Code, price: Money, materials: List<Material>, tolerance: Tolerance? }

// The good as it is if the rule for `prefix` applies to it, which may tell more of its code.
pub fn Good.under(self, prefix: Code) -> Good {
  Good { ..self, code: if prefix.is_narrower_than(@code) { prefix } else { @code } }
}

// Whether these are the facts that the good could turn out to have.
pub spec fn Good.could_be(self, facts: Facts) -> Bool {
  @code.digits.is_prefix_of(facts.code)
    and facts.price == @price.units
    and facts.tolerance == @tolerance
    and facts.parts.size == @materials.size
    and every at, part in facts.parts { @materials[at].could_be(part) }
}

pub spec fn Material.could_be(self, part: Part) -> Bool {
  @code.digits.is_prefix_of(part.code)
    and part.cost == @cost.units
    and allows(@originates, part.is_originating)
}

// Whether every origin is known, and every digit that this rule compares.
pub spec fn Good.is_known_for(self, rule: Rule) -> Bool {
  compares_at_most(rule, @code.digits.size)
    and not tolerance_wants_digits(rule, @code.digits, @tolerance)
    and every material in @materials {
      material.originates != :unknown and reads_at_most(rule, material.code.digits.size)
    }
}

pub fn Material.passes_shift(self, good_code: Code, shift: Shift) -> Answer {
  claim never panics
  claim every part: Part, facts: Facts {
    if @could_be(part) and good_code.digits.is_prefix_of(facts.code) {
      allows(result, not breaks(part, shift, facts.code))
    }
  }

  either(@originates, shift.admits(@code, good_code))
}

// What the materials that fail some test cost. The least counts those that surely fail it, and the
// most adds those that may.
pub data CostRange { least: Money, most: Money }

fn Good.cost_of_failing(self, passes: fn(Material) -> Answer) -> CostRange {
  var least: Money = 0, most: Money = 0
  for material in @materials {
    answer = passes(material)
    if answer == :no { least += material.cost }
    if answer != :yes { most += material.cost }
  }

  CostRange { least, most }
}

// What counts against a value rule.
pub fn Good.foreign_cost(self) -> CostRange {
  claim result.least.units == failed_cost(@materials)
  claim result.most.units == doubted_cost(@materials)

  @cost_of_failing(material => material.originates)
}

// What counts against the tolerance.
pub fn Good.breaking_cost(self, shift: Shift) -> CostRange {
  claim result.least.units == surely_breaking_cost(@materials, @code, shift)
  claim result.most.units == suspect_cost(@materials, @code, shift)

  @cost_of_failing(material => material.passes_shift(@code, shift))
}

// The cost of the materials that are known to be non-originating.
pub spec fn failed_cost(materials: [Material]) -> Int {
  materials.sum(material => if material.originates == :no { material.cost.units } else { 0 })
}

// The same, if every material that's in doubt turns out to be non-originating too.
pub spec fn doubted_cost(materials: [Material]) -> Int {
  materials.sum(material => if material.originates == :yes { 0 } else { material.cost.units })
}

// The cost of the materials that surely break a shift.
pub spec fn surely_breaking_cost(materials: [Material], good_code: Code, shift: Shift) -> Int {
  materials.sum(material => if material.passes_shift(good_code, shift) == :no {
    material.cost.units
  } else {
    0
  })
}

// The cost of the materials that do or may break a shift.
pub spec fn suspect_cost(materials: [Material], good_code: Code, shift: Shift) -> Int {
  materials.sum(material => if material.passes_shift(good_code, shift) == :yes {
    0
  } else {
    material.cost.units
  })
}

// The share that's forgiven, whatever the good's further digits are.
pub spec fn Good.sure_tolerance(self) -> Percent? {
  tolerance = @tolerance else return none
  if tolerance.exceptions.covers(@code) == :no { tolerance.percent } else { none }
}

// Whether a rule is met with every doubt held against the good.
pub spec fn Good.surely_meets(self, rule: Rule) -> Bool {
  match rule {
    :shift(shift) => match @sure_tolerance() {
      none => every material in @materials { material.passes_shift(@code, shift) == :yes }
      some(percent) =>
        suspect_cost(@materials, @code, shift) * 10_000 <= @price.units * percent.units
    }
    :cap(percent) => doubted_cost(@materials) * 10_000 <= @price.units * percent.units
    :all_of(rules) => every inner in rules { @surely_meets(inner) }
    :any_of(rules) => any inner in rules { @surely_meets(inner) }
  }
}

pub fn Good.meets(self, rule: Rule) -> Answer {
  claim every facts: Facts {
    if @could_be(facts) { allows(result, is_met(rule, facts)) }
  }

  claim if @is_known_for(rule) { result != :unknown }
  claim (result == :yes) == @surely_meets(rule)

  match rule {
    :shift(shift) => @meets_shift(shift)
    :cap(percent) => @is_within_share(@foreign_cost(), percent)
    :all_of(rules) => all_of(rules.map(inner => @meets(inner)))
    :any_of(rules) => any_of(rules.map(inner => @meets(inner)))
  }
}

fn Good.meets_shift(self, shift: Shift) -> Answer {
  claim every facts: Facts {
    if @could_be(facts) { allows(result, is_met(:shift(shift), facts)) }
  }

  claim if @is_known_for(:shift(shift)) { result != :unknown }
  claim (result == :yes) == @surely_meets(:shift(shift))

  tolerance = @tolerance else return @meets_shift_strictly(shift)
  is_excepted = tolerance.exceptions.covers(@code)
  if is_excepted == :yes { return @meets_shift_strictly(shift) }

  is_forgiven = @is_within_share(@breaking_cost(shift), tolerance.percent)
  if is_excepted == :no {
    is_forgiven
  } else {
    consensus([@meets_shift_strictly(shift), is_forgiven])
  }
}

// With no tolerance, even a free part fails a shift.
fn Good.meets_shift_strictly(self, shift: Shift) -> Answer {
  all_of(@materials.map(material => material.passes_shift(@code, shift)))
}

// Whether a cost is at most this share of the good's price.
fn Good.is_within_share(self, cost: CostRange, percent: Percent) -> Answer {
  allowed = allowance(@price, percent)
  if cost.least > allowed { return :no }
  if cost.most <= allowed { :yes } else { :unknown }
}
