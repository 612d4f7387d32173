// Checks which codes and origins count as missing, and that nothing tells them from a "?".
import random
import ./bill { Entry }
import ./bill_file { read_bill }
import ./code { Code }
import ./judgment { judge }
import ./mistake { Mistake }
import ./model/drawing { draws_of, random_case }
import ./model/model { Case }
import ./model/program { read_case }
import ./report { report }
import ./rules_file { read_agreement }
import ./samples { bill_header }

// How these cells are read in a product, a subassembly and a part.
fn entries_with(code: Str, origin: Str) -> List<Entry> {
  rows = List.filled_by(3, level => "{level},A,{code},{origin},1\n")
  product = read_bill(bill_header + rows.join(""))
  [product.entry, product.parts[0].entry, product.parts[0].parts[0].entry]
}

// Every text of 1 to `size` of these characters.
fn texts_of(chars: Str, size: Int) -> List<Text> {
  endings: List<Text> = if size == 1 { [""] } else { texts_of(chars, size - 1) + [""] }
  chars.char_list().flat_map(char => endings.map(ending => "{char}{ending}"))
}

test "a code is missing just if it begins with 00, or is four or more nines" {
  for text in texts_of("098. ", 7).filter(text => text == text.trim()) {
    digits = text.replace(".", "").replace(" ", "")
    is_missing =
      digits.starts_with("00") or (digits.size >= 4 and digits == "9".repeat(digits.size))
    expected: Code? = Code.read(text).map(code => if is_missing { Code.missing() } else { code })
    entries = entries_with(text, "DE") catch _ { [] }
    expect (text, entries.map(entry => entry.code))
      == (text, if expected is some(code) { List.filled(3, code) } else { [] })
  }
}

test "XX and ZZ are the only two letters that are neither an origin nor a member" {
  letters = "ABCDEFGHIJKLMNOPQRSTUVWXYZabcdefghijklmnopqrstuvwxyz"
  for text in texts_of(letters, 2).filter(text => text.size == 2) {
    country = text.upper_ascii()
    entries = entries_with("8712", text)
    members = "members: DE\nmembers: FR, {text}"
    if country == "XX" or country == "ZZ" {
      expect entries == entries_with("8712", "?")
      expect read_agreement(members) fails Mistake { line: some(2), .. }
    } else {
      expect entries.all(entry => entry.origin == country)
      expect read_agreement(members).members.last() == country
    }
  }
}

test "a rule may be for any code, even one that a bill can't have" {
  agreement = read_agreement("members: DE\n00: shift 2\n0000.00: shift 2\n9999: shift 2")
  expect agreement.provisions.map(provision => provision.prefix.text()) == ["00", "0000.00", "9999"]
}

// The report on a case, with each of its gaps written as one of these codes or origins.
fn report_with(case: Case, codes: [Str], origins: [Str], edit rng: random.Rng) -> Text {
  var filled = copy case
  for edit row in filled.rows {
    if row.code == "" { row.code = codes[rng.below(codes.size)] }
    if row.origin == "" { row.origin = origins[rng.below(origins.size)] }
  }

  (product, agreement) = read_case(filled)
  report(judge(product, agreement), agreement)
}

test "a bill with placeholders gets the same report as with question marks" {
  codes = ["00", "0000.00", "00101020", "0010 10", "9999", "99.99", "9999.9", "9999 99 99 99"]
  origins = ["XX", "xx", "Xx", "ZZ", "zz", " zZ "]
  var rng = random.new(1)
  for draw in draws_of([:plain], 2000) {
    case = random_case(draw)
    expect (draw, report_with(case, codes, origins, edit rng))
      == (draw, report_with(case, ["?"], ["?"], edit rng))
  }
}
