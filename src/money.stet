// Exact amounts, and the share that one is of another.

// Small parts are often priced in fractions of a cent, so this has four places.
pub type Amount = Decimal(4)
pub type Money = Amount where it >= 0

pub type Hundredths = Decimal(2)
pub type Percent = Hundredths where 0 <= it <= 100

// A Percent's units are hundredths of a percent, and the whole has this many.
const whole_in_units = 10_000

pub fn read_money(text: Str) -> Money? { Money.of(try Amount.read(text)) }

pub fn read_percent(text: Str) -> Percent? { Percent.of(try Hundredths.read(text)) }

pub fn percent_text(percent: Percent) -> Text { "{percent.text().without_trailing_zeros()}%" }

// The largest amount that's within `cap` of `price`. Every amount is a whole number of units, so
// rounding down here loses nothing.
pub fn allowance(price: Money, cap: Percent) -> Money {
  claim result.units * 10_000 <= price.units * cap.units < (result.units + 1) * 10_000

  price.mul_div(cap.units, whole_in_units, :down) else panic("a share is no more than the whole")
}

// `part` as a share of `whole`, in a Percent's units. It's rounded up, so that a share that's just
// over a cap isn't shown as equal to it.
fn share_units(part: Money, whole: Money) -> i128 {
  require whole > 0
  claim (result - 1) * whole.units < part.units * 10_000 <= result * whole.units
  claim every cap: Percent { (result <= cap.units) == (part <= allowance(whole, cap)) }

  (i128(part.units) * whole_in_units + whole.units - 1) / whole.units
}

pub fn share_text(part: Money, whole: Money) -> Text {
  units = share_units(part, whole)
  "{units / 100}.{Int(units % 100).zero_pad(2)}%"
}

// Writes an amount exactly, with two places unless it needs more.
pub fn amount_text(amount: Money) -> Text { amount.text().trim_suffix("0").trim_suffix("0") }

test "an allowance is never rounded up" {
  expect allowance(250, 40) == 100
  expect allowance(0.0005, 50) == 0.0002
}

test "a share is rounded up" {
  expect share_text(40, 100) == "40.00%"
  expect share_text(40.0001, 100) == "40.01%"
  expect share_text(1, 3) == "33.34%"
  expect share_text(0, 3) == "0.00%"
  expect share_text(900_000_000_000_000, 0.0001) == "900000000000000000000.00%"
}

test "an amount keeps all its digits" {
  expect amount_text(100) == "100.00"
  expect amount_text(0.125) == "0.125"
  expect amount_text(0.0001) == "0.0001"
}
