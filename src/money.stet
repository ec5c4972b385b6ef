// Amounts of money and percentages, and how people write them.

pub type Usd = Decimal(2)
pub type Amount = Usd where it >= 0

// A percentage, counted in millionths of the whole, so 12.5% is 125,000.
pub type Portion = Int where 0 <= it <= whole
pub const whole = 1_000_000

type Percent = Decimal(4)

// Reads an amount such as 1200, 1200.5 or $1,200.50. A fraction of a cent is refused, not rounded.
pub fn parse_amount(text: Str) -> Amount? {
  // No amount is accepted with more than two characters after a point.
  claim if result is not none {
    every at, byte in text.bytes {
      if byte == '.' { text.size - (at + 1) <= 2 }
    }
  }

  (dollars, cents) = text.trim_prefix("$").cut('.')
  digits = dollars.replace(",", "")

  // A comma has to separate thousands. Otherwise 12,50 would be read as 1250.
  if dollars != digits and (dollars != digits.with_commas() or digits.starts_with("0")) {
    return none
  }

  // Even a zero is refused in a third place. Otherwise a European 1.200 would be read as 1.20.
  if cents is some(fraction) and fraction.size > 2 { return none }

  number = if cents is some(fraction) { "{digits}.{fraction}" } else { digits }
  if not is_plain_number(number) { return none }
  Amount.of(try Usd.read(number))
}

// Reads a percentage such as 15% or 33.3333%. The sign is required, since a bare 0.15 could mean
// either 15% or 0.15%.
pub fn parse_percent(text: Str) -> Portion? {
  number = (try text.strip_suffix("%")).trim_end()
  if not is_plain_number(number) { return none }
  Portion.of((try Percent.read(number)).units)
}

// A spreadsheet writes an exponent when it has dropped digits, so that form is refused.
fn is_plain_number(text: Str) -> Bool { text.bytes.all(byte => byte.is_digit() or byte == '.') }

pub fn format_amount(amount: Usd) -> Text { amount.text().with_commas() }

pub fn format_percent(millionths: Int) -> Text {
  "{Percent.units(millionths).text().without_trailing_zeros()}%"
}
