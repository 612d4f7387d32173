import ./samples { agreement_of, code_of, shift }

// Looks a code up among rules for these prefixes.
fn look_up_among(prefixes: [Str], code: Str) -> Lookup {
  agreement_of(prefixes.map(prefix => (prefix, shift(4)))).look_up(code_of(code))
}

fn chosen_prefix(prefixes: [Str], code: Str) -> Text? {
  :found(provision) = look_up_among(prefixes, code) else return none
  provision.prefix.text()
}

test "a country is two letters, in either case" {
  expect read_country("de") == "DE"
  expect read_country(each("", "D", "DEU", "n/a", "--", "é")) is none
}

test "membership is unknown without an origin" {
  agreement = agreement_of([], members: ["DE", "FR"])
  expect agreement.is_member("FR") == :yes
  expect agreement.is_member("CN") == :no
  expect agreement.is_member(none) == :unknown
}

test "the narrowest rule applies, whatever the order" {
  expect chosen_prefix(["87", "8714.92", "8714"], "8714.92.10") == "8714.92"
  expect chosen_prefix(["87", "8714.92", "8714"], "8714.91") == "8714"
  expect chosen_prefix(["8714", "87"], "8712.00") == "87"
}

test "a code that no rule covers needs one" {
  expect look_up_among(["8714"], "8712.00") == :needs_rule
}

test "a short code picks a rule only if more digits couldn't pick another" {
  expect chosen_prefix(["87", "8714.92"], "8712") == "87"
  expect look_up_among(["87", "8714.92"], "8714") == :several
  expect look_up_among(["8714.92"], "8714") == :needs_code
  expect look_up_among([], "") == :needs_code
}
