import ./samples { code_of }

test "dots and spaces don't change a code" {
  expect code_of(each("87149210", "8714.92.10", "8714 92 10", "87.14.9210")).text() == "8714.92.10"
}

test "a malformed code is refused" {
  expect Code.read(each("", ".", "8714.", "87..14", "87a4", "-8714", "8.7E+09")) is none
}

test "a code that has lost its leading zero is refused" {
  expect Code.read(each("901.21", "90121", "901.1")) is none
  expect code_of("0901.21").text() == "0901.21"
}

test "only the stated number of digits is compared" {
  expect code_of("8714.92").differs_from(code_of("8712.00"), 3) == :no
  expect code_of("8714.92").differs_from(code_of("8712.00"), 4) == :yes
  expect code_of("8714.92").differs_from(code_of("8714.92"), 6) == :no
}

test "a short code is enough if it already differs" {
  expect code_of("73").differs_from(code_of("8712.00"), 6) == :yes
  expect code_of("87").differs_from(code_of("8712.00"), 4) == :unknown
  expect code_of("8712.00").differs_from(code_of("8712"), 6) == :unknown
  expect Code.missing().differs_from(code_of("8712.00"), 2) == :unknown
}

// The ways that tariff schedules write a code with these pairs of digits.
fn spellings(pairs: [Text]) -> List<Text> {
  groups = [pairs.first_items(2).join("")] + pairs[min(2, pairs.size)..].map(pair => pair)
  [pairs.join(""), pairs.join("."), groups.join("."), groups.join(" ")]
}

fn pairs_of(first: u8, rest: [u8]) -> List<Text> {
  ([first] + rest.first_items(4)).map(number => Int(number % 100).zero_pad(2))
}

test "a code is read in any of its usual spellings" (first: u8, rest: List<u8>) {
  pairs = pairs_of(first, rest)
  for text in spellings(pairs) {
    expect Code.read(text) == Code { digits: pairs.join("").bytes }
  }
}

test "two codes are never read as one" (a: u8, a_rest: List<u8>, b: u8, b_rest: List<u8>) {
  left = pairs_of(a, a_rest)
  right = pairs_of(b, b_rest)
  separator = each(" ", "  ", ", ", "/", "-")
  for first in spellings(left) {
    for second in spellings(right) {
      text = "{first}{separator}{second}"

      // A heading and then a chapter, as in "8714 92", is just how one code is written.
      if not spellings(left + right).has(text) { expect (text, Code.read(text)) == (text, none) }
    }
  }
}

test "a zero that's lost never moves the digits after it" (first: u8, rest: List<u8>) {
  for text in spellings(pairs_of(first, rest) + ["10"]) {
    for at, byte in text.bytes {
      is_last_group = not text[at..].has('.') and not text[at..].has(' ')
      if byte != '0' or is_last_group { continue }

      damaged = "{text[..at]}{text[at + 1..]}"
      expect (damaged, Code.read(damaged)) == (damaged, none)
    }
  }
}
