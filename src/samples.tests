// Short ways for tests to write values.
import ./code { Code }

// "" is a missing code.
pub fn code_of(text: Str) -> Code {
  if text.is_empty() {
    Code.missing()
  } else {
    Code.read(text) else panic("a test's code is valid")
  }
}
