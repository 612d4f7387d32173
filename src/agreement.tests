import ./samples { code_of, shift }

fn agreement_with(prefixes: [Str]) -> Agreement {
  provisions = prefixes.map(text => Provision { prefix: code_of(text), rule: shift(4), line: 1 })
  Agreement(["DE", "FR"], Map.of(provisions, provision => (provision.prefix, provision)))
}

fn chosen_prefix(prefixes: [Str], code: Str) -> Text? {
  :found(provision) = agreement_with(prefixes).look_up(code_of(code)) else return none
  provision.prefix.text()
}

test "a country is two letters, in either case" {
  expect read_country("de") == "DE"
  expect read_country(each("", "D", "DEU", "n/a", "--", "é")) is none
}

test "membership is unknown without an origin" {
  expect agreement_with([]).is_member("FR") == :yes
  expect agreement_with([]).is_member("CN") == :no
  expect agreement_with([]).is_member(none) == :unknown
}

test "the narrowest rule applies, whatever the order" {
  expect chosen_prefix(["87", "8714.92", "8714"], "8714.92.10") == "8714.92"
  expect chosen_prefix(["87", "8714.92", "8714"], "8714.91") == "8714"
  expect chosen_prefix(["8714", "87"], "8712.00") == "87"
}

test "a code that no rule covers needs one" {
  expect agreement_with(["8714"]).look_up(code_of("8712.00")) == :needs_rule
}

test "a short code picks a rule only if more digits couldn't pick another" {
  expect chosen_prefix(["87", "8714.92"], "8712") == "87"
  expect agreement_with(["87", "8714.92"]).look_up(code_of("8714")) == :several
  expect agreement_with(["8714.92"]).look_up(code_of("8714")) == :needs_code
  expect agreement_with([]).look_up(Code.missing()) == :needs_code
}
