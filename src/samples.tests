// Short ways for tests to write values and files, and to read a mistake.
import ./agreement { Agreement, Country, Provision, read_country }
import ./bill { Entry, Item }
import ./code { Code }
import ./exception { Exception }
import ./exception_list { ExceptionList }
import ./mistake { Mistake }
import ./money { Money, Percent }
import ./rule { Rule, Shift, ShiftLength }
import ./tolerance { Tolerance }

pub const bill_header = "level,name,code,origin,cost\n"

// "" is a missing code.
pub fn code_of(text: Str) -> Code {
  if text.is_empty() {
    Code.missing()
  } else {
    Code.read(text) else panic("a test's code is valid")
  }
}

pub fn exception_of(text: Str) -> Exception {
  (low, some(high)) = text.cut('-') else return Exception.single(code_of(text))
  Exception { low: code_of(low), high: code_of(high), is_range: true }
}

pub fn exception_list_of(texts: [Str]) -> ExceptionList {
  ExceptionList { items: texts.map(text => exception_of(text)) }
}

pub fn shift(length: ShiftLength, except: [Str] = []) -> Rule {
  :shift(Shift { length, exceptions: exception_list_of(except) })
}

pub fn tolerance_of(percent: Percent, except: [Str] = []) -> Tolerance {
  Tolerance { percent, exceptions: Frozen.of(exception_list_of(except)) }
}

// "" is a missing code or origin.
pub fn item(name: Str, code: Str, origin: Str, cost: Money, take parts: List<Item> = []) -> Item {
  Item(Entry { line: 1, name, code: code_of(code), origin: read_country(origin), cost }, parts)
}

pub fn agreement_of(
  rules: [(Str, Rule)],
  tolerance: Tolerance? = none,
  take members: List<Country> = ["DE"],
) -> Agreement {
  provisions = rules.map(((prefix, rule)) => Provision { prefix: code_of(prefix), rule, line: 1 })
  Agreement(members, Map.of(provisions, provision => (provision.prefix, provision)), tolerance)
}

// The mistake that a reader finds, as "LINE: MESSAGE" with 0 for no line, or else "none".
pub fn mistake<T: Owned>(read: fn(Str) -> T fails Mistake, text: Str) -> Text {
  _ = read(text) catch e { return "{e.line else 0}: {e.message}" }
  "none"
}
