test "an amount has an optional sign and up to two decimals" {
  expect parse("2") == Price { cents: 200 }
  expect parse(each("2.5", "2,50", "$2.50", "€2,50", "£2.5", "000000002.50"))
    == Price { cents: 250 }
  expect parse("0.01") == Price { cents: 1 }
  expect parse("999999999.99") == Price { cents: 99_999_999_999 }
}

test "an offer is for 2 to 99 packages" {
  expect parse("3 for 10.00") == Price { cents: 1000, packages: 3 }
  expect parse(each("2 for £5", "02 for 5")) == Price { cents: 500, packages: 2 }
  expect parse("99 for 0,5") == Price { cents: 50, packages: 99 }
}

test "anything else is a bad price" {
  amounts =
    "|0|0.00|1,299|2.|.50|-2.50|+2|1000000000|0000000001|1.2.3|1,2.50|$|$$2|$ 2|2$|¥2|1e3|1_0"
  for text in amounts.split('|') {
    expect (text, parse(text), parse("2 for {text}")) == (text, none, none)
  }

  others = " 2.50|2.50 |1 for 2|0 for 2|100 for 250|002 for 5|2 FOR 5|2  for 5|2 for  5|2 for 5 "
  for text in "{others}|2for 5|2 for5| for 5|$2 for 5|2.0 for 5|2 for 2 for 5|free".split('|') {
    expect (text, parse(text)) == (text, none)
  }

  expect parse([0xa3, '2']) is none  // a pound sign in Latin-1
}

test "a price reads as what it was written from" (price: Price) {
  offer = if price.packages > 1 { "{price.packages} for " } else { "" }
  start = "{offer}{each("", "$", "£", "€")}{price.cents / 100}"
  (mark, part) = (each(".", ","), price.cents % 100)
  expect parse("{start}{mark}{part.zero_pad(2)}") == price
  if part % 10 == 0 { expect parse("{start}{mark}{part / 10}") == price }
  if part == 0 { expect parse(start) == price }
  expect parse("{start}{mark}{part.zero_pad(2)}0") is none
}
