// Finds the missing facts that an undetermined verdict depends on.
import ./agreement { Agreement }
import ./bill { Entry }
import ./judgment { Judgment }
import ./money { Percent, allowance }
import ./rule { Good, Rule }

pub type Fact = code | origin | rule

pub data Need { fact: Fact, entry: Entry }

// What leaves one good's rule open. The sets hold positions among its materials.
type Doubts {
  own_code: Bool = false,
  own_rule: Bool = false,
  part_codes: Set<Int> = Set(),
  part_origins: Set<Int> = Set(),
}

// Lists each need once, in the order of the bill.
pub fn needs_of(product: Judgment, agreement: Agreement) -> List<Need> {
  // A rule that isn't chosen yet may compare as many digits as any that's known, and at least one.
  var longest_shift: Size = 1
  for provision in agreement.provisions {
    longest_shift = max(longest_shift, provision.rule.longest_shift())
  }

  var needs = Set<Need>()
  add_needs(product, longest_shift, edit needs)
  needs.keys()
}

fn add_needs(judgment: Judgment, longest_shift: Size, edit needs: Set<Need>) {
  if judgment.originates() != :unknown { return }

  entry = judgment.entry
  doubts = doubts_of(judgment, longest_shift)
  if doubts.own_code { needs.add(Need { fact: :code, entry }) }
  if judgment.is_from_member == :unknown { needs.add(Need { fact: :origin, entry }) }
  if doubts.own_rule { needs.add(Need { fact: :rule, entry }) }
  for at, part in judgment.parts {
    if doubts.part_codes.has(at) { needs.add(Need { fact: :code, entry: part.entry }) }
    if doubts.part_origins.has(at) { add_needs(part, longest_shift, edit needs) }
  }
}

fn doubts_of(judgment: Judgment, longest_shift: Size) -> Doubts {
  match judgment.lookup {
    none => Doubts {}
    some(:needs_code) => Doubts {
      ..doubts_under_any_rule(judgment.good, longest_shift),
      own_code: true,
    }
    some(:needs_rule) => Doubts {
      ..doubts_under_any_rule(judgment.good, longest_shift),
      own_rule: true,
    }
    some(:found(provision)) => {
      var doubts = Doubts {}
      doubts.add_rule(judgment.good, provision.rule)
      doubts
    }
  }
}

// A rule that isn't known yet could ask about any part that may be non-originating.
fn doubts_under_any_rule(good: Good, longest_shift: Size) -> Doubts {
  var doubts = Doubts {}
  doubts.add_shift(good, longest_shift)
  for at, material in good.materials {
    if material.originates == :unknown { doubts.part_origins.add(at) }
  }

  doubts
}

fn Doubts.add_rule(edit self, good: Good, rule: Rule) {
  if good.meets(rule) != :unknown { return }

  match rule {
    :shift(length) => @add_shift(good, length)
    :cap(percent) => @add_cap(good, percent)
    :all_of(rules) | :any_of(rules) => for inner in rules { @add_rule(good, inner) }
  }
}

fn Doubts.add_shift(edit self, good: Good, length: Size) {
  for at, material in good.materials {
    if material.passes_shift(good.code, length) != :unknown { continue }
    if material.originates == :unknown { @part_origins.add(at) }
    if material.code.digits.size < length { @part_codes.add(at) }
    if good.code.digits.size < length { @own_code = true }
  }
}

// If the cheap parts in doubt fit under the cap all together, only a part that would break the cap
// alone can matter. Ruling out every part that can't matter would be a subset-sum problem.
fn Doubts.add_cap(edit self, good: Good, percent: Percent) {
  room = allowance(good.price, percent) - good.least_foreign_cost()
  cheap =
    good.materials.filter(material => material.originates == :unknown and material.cost <= room)
  harmless_cost = if cheap.sum(material => material.cost) <= room { room } else { 0 }
  for at, material in good.materials {
    if material.originates == :unknown and material.cost > harmless_cost { @part_origins.add(at) }
  }
}
