import ./samples { code_of, exception_of }

fn covers(exception: Str, code: Str) -> Answer { exception_of(exception).covers(code_of(code)) }

test "a code falls under an exception that it begins with" {
  expect covers("8714", each("8714", "8714.91", "8714.99.10")) == :yes
  expect covers("8714", each("8712.00", "8715", "86", "0187.14")) == :no
}

test "a range includes both its ends" {
  expect covers("4011-4013", each("4011", "4011.00", "4012.20", "4013", "4013.99")) == :yes
  expect covers("4011-4013", each("4010.99", "4014.00", "39", "41")) == :no
}

test "a short code falls under an exception only if every way of finishing it does" {
  expect covers("7208.10-7216.99", each("7210", "7216")) == :yes
  expect covers("7208.10-7216.99", each("7208", "72", "")) == :unknown
  expect covers("4011-4013", "40") == :unknown
  expect covers("4000-4099", "40") == :yes
  expect covers("00-99", "") == :yes
  expect covers("01-99", "") == :unknown
}

test "an exception leaves open just the codes that could fall on either side of an end" {
  (exception, open): (Str, List<Text>) = each(
    ("7318", ["", "7", "73", "731"]),
    ("7208.10-7316.99", ["", "7", "72", "720", "7208", "73", "731"]),
    ("00-99", []),
  )
  expect Set.of(exception_of(exception).open_codes().map(code => code.text())) == Set.of(open)
}

test "a code can be too long for a number" {
  start = "87".repeat(20)
  expect covers("{start}10-{start}20", "{start}15") == :yes
  expect covers("{start}10-{start}20", "{start}21") == :no
}

fn code_with(size: Int, number: Int) -> Code {
  Code { digits: copy number.zero_pad(3).last_bytes(size).bytes }
}

test "an exception's answer is what trying every way of finishing the code gives" {
  ends = [0, 1, 9, 10, 99, 100, 101, 109, 110, 190, 198, 199, 200, 555, 899, 900, 990, 998, 999]
  size = each(0..=3)
  ways = 10.pow(3 - size)
  for at, low in ends {
    for high in ends[at..] {
      exception = Exception { low: code_with(3, low), high: code_with(3, high), is_range: true }
      for start in 0..10.pow(size) {
        var inside = 0
        for full in start * ways..(start + 1) * ways {
          if low <= full <= high { inside += 1 }
        }

        expected: Answer = if inside == ways { :yes } else if inside == 0 { :no } else { :unknown }
        expect (low, high, start, exception.covers(code_with(size, start)))
          == (low, high, start, expected)
      }
    }
  }
}

test "an exception is written as tariff schedules write codes" {
  expect exception_of("871492").text() == "8714.92"
  expect exception_of("720810-7216 99").text() == "7208.10-7216.99"
  expect exception_of("4011-4011").text() == "4011-4011"
}
