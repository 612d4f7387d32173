// Turns an input file's bytes into text.
import ./mistake { Mistake }

// Any other encoding is refused, since it could only be guessed at.
pub fn decode(contents: [u8]) -> Str {
  if contents.utf8() is some(text) { return text }

  index = contents.split('\n').list().find_where(line => line.utf8() is none)
    else panic("no character has a line break inside it")
  fail Mistake { line: index + 1, message: "this line isn't UTF-8 text" }
}

test "the first line that isn't UTF-8 is pointed out" (before: Text, after: List<u8>) {
  // These are a Latin-1 letter, the start of a UTF-16 file, and a character that's cut in two.
  bad: List<u8> = each([0xe9, 's'], [0xff, 0xfe], [0xc3, '\n', 0xa9])
  expect decode(before) == before
  _ = decode(concat([before.bytes, bad, after])) catch mistake {
    expect mistake.line == before.count("\n") + 1
    return
  }

  expect false
}
