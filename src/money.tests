test "an amount is read as a spreadsheet writes it" {
  expect parse_amount(each("1200.5", "1200.50", "1,200.50", "$1,200.50")) == 1200.50
  expect parse_amount("0") == 0
  expect parse_amount("92233720368547758.07") == Usd.units(Int.max_value())
}

test "a doubtful amount is refused" {
  expect parse_amount(each("", "$", ".", "ten", "1.005", "1.2.3", "1e3", "-5", "(5.00)")) is none
  expect parse_amount(each("12,50", "0,125", "1,2345", ",100", "1.200,50", "1 200")) is none
  expect parse_amount(each("1200.500", "1.200", "$20.000", ".100", "1.200.000")) is none
  expect parse_amount("92233720368547758.08") is none
}

type Cents = Int where 0 <= it < 100

test "an amount is read exactly with up to two decimal places, and refused with more" (
  dollars: u32,
  cents: Cents,
) {
  written = "{each("", "$")}{each("{dollars}", Int(dollars).with_commas())}"
  expect parse_amount(written) == Usd.units(Int(dollars) * 100)
  expect parse_amount("{written}.{cents / 10}") == Usd.units(Int(dollars) * 100 + cents / 10 * 10)

  in_cents = "{written}.{cents.zero_pad(2)}"
  expect parse_amount(in_cents) == Usd.units(Int(dollars) * 100 + cents)
  for more in ["0", "5", "00", "000000"] { expect parse_amount("{in_cents}{more}") is none }
}

test "a printed amount reads back" (amount: Amount) {
  expect parse_amount(format_amount(amount)) == amount
}

test "a percentage needs its sign, and is at most 100%" {
  expect parse_percent(each("12.5%", "12.50 %", "12.500%", "12.5000%")) == 125_000
  expect parse_percent(each("0.15", "15", "%", "-1%", "100.0001%", "1.00001%", "1e1%")) is none
}

test "a printed percentage reads back" (portion: Portion) {
  expect parse_percent(format_percent(portion)) == portion
}

expect format_percent(whole) == "100%"
expect format_amount(1234567.8) == "1,234,567.80"
