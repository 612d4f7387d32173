import ./samples { code_of }

test "dots and spaces don't change a code" {
  expect code_of(each("87149210", "8714.92.10", "8714 92 10", "87.14.9210")).text() == "8714.92.10"
}

test "a malformed code is refused" {
  expect Code.read(each("", ".", "8714.", "87..14", "87a4", "-8714", "8.7E+09")) is none
}

test "a code that has lost its leading zero is refused" {
  expect Code.read(each("901.21", "90121", "901.1")) is none
  expect code_of("0901.21").text() == "0901.21"
}

test "only the stated number of digits is compared" {
  expect code_of("8714.92").differs_from(code_of("8712.00"), 3) == :no
  expect code_of("8714.92").differs_from(code_of("8712.00"), 4) == :yes
  expect code_of("8714.92").differs_from(code_of("8714.92"), 6) == :no
}

test "a short code is enough if it already differs" {
  expect code_of("73").differs_from(code_of("8712.00"), 6) == :yes
  expect code_of("87").differs_from(code_of("8712.00"), 4) == :unknown
  expect code_of("8712.00").differs_from(code_of("8712"), 6) == :unknown
  expect Code.missing().differs_from(code_of("8712.00"), 2) == :unknown
}
