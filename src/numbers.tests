fn in_thousandths(numeral: Str, likely: Likely) -> Int { parse(numeral, likely).times(1000) }

test in_thousandths {
  "330", :thousands                      => 330_000
  "1.5", :thousands                      => 1500
  "1,5", :decimals                       => 1500
  ".5", :decimals                        => 500
  "0,750", :thousands                    => 750
  "1,500", :thousands                    => 1_500_000
  "1.500", :decimals                     => 1500
  "1234.567", :thousands                 => 1_234_567
  "1,234.5", :decimals                   => 1_234_500
  "1.234,5", :decimals                   => 1_234_500
  "1.000.000", :decimals                 => 1_000_000_000
  "1/2", :decimals                       => 500
  "1/4", :thousands                      => 250
  "1/8", :decimals                       => 125
  "3/4", :decimals                       => 750
  "2.50000000000000000000000", :decimals => 2500
}

test "a mark that could mean two things isn't guessed" {
  expect parse("1.500", :thousands) fails :unclear_number
  expect parse("1,500", :decimals) fails :unclear_number
}

test "zero, dates, versions and case notation aren't numbers" {
  numeral = each("0", "0.00", "1.2.3", "12,34,56", "1,23.4", "6/8", "12/12", "1/2/2020", "1/2.5")
  expect parse(numeral, each(Likely.all)) fails :unclear_number
}

test "nothing is rounded or wrapped" {
  expect parse("9223372036854775807", :decimals).top == Int.max_value()
  expect parse("9223372036854775808", :decimals) fails :too_large
  expect mixed(Int.max_value() / 2, Number { top: 1, bottom: 2 }).top == Int.max_value()
  expect mixed(Int.max_value() / 10, Number { top: 8, bottom: 10 }) fails :too_large
  expect parse("9224", :decimals).times(Unit.kilogram.amount) fails :too_large
  expect parse("9223.5", :decimals).times(Unit.kilogram.amount) fails :too_large
  expect parse("0.0000000000001", :decimals).times(Unit.gram.amount) fails :not_whole
  expect parse("0.0000000000000000001", :decimals) fails :not_whole
}

type Hundredths = Int where 1 <= it <= 200_000

test "two decimals are exact in every unit" (hundredths: Hundredths, unit: Unit, comma: Bool) {
  numeral = "{hundredths / 100}{if comma { "," } else { "." }}{(hundredths % 100).zero_pad(2)}"
  expect parse(numeral, :decimals).times(unit.amount) == hundredths * (unit.amount / 100)
}

test "a short numeral is read in one step as it is digit by digit" (whole: u16, tail: u8) {
  decimals = each("", ".{tail % 10}", ",{(tail % 100).zero_pad(2)}")
  numeral = "{whole}{decimals}"
  bytes = "{numeral}g 123456".bytes.load_le64(0)
  parsed = parse(numeral, each(Likely.all)).times(100) catch _ { 0 }
  expect short(bytes, numeral.size, true) == (if numeral.size <= 7 { parsed } else { 0 })
  expect short(bytes, numeral.size, false) == (if decimals.is_empty() { whole } else { 0 })
}

test "other numerals are left to `parse`" {
  numeral = each("123456", "12345678", "1.500", "1/2", "1.2.3", ".5")
  expect short("{numeral}g 123456".bytes.load_le64(0), numeral.size, each(false, true)) == 0
}
