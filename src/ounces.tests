import ./answers { expect_answer }

const as_fluid = "354.88235475 ml"
const as_weight = "340.1942775 g"

fn expect_drink(marked: Str, expected: Str) { expect_answer(marked, expected, is_drink: true) }

test "only a drink's ounces are fluid ones" {
  size = "12{each("", " ", "-")}{each("oz", "OZS", "Ounce", "ounces")}"
  expect_drink("Cola [{size}]", as_fluid)
  expect_drink("Cola [{size}], [24 pack]", "8517.176514 ml")
  expect_answer("Cola [{size}]", as_weight)
  expect_answer("Cola [{size}], [24 pack]", "each_or_total")
}

test "ounces just after wt or weight are read as they are without --drinks" {
  word = each("Net Wt", "WT", "Net Weight", "(weight")
  gap = each(
    " ",
    "..",
    ". ",
    ": ",
    ", ",
    " - ",
    " (",
    "=",
    "; ",
    " / ",
    " – ",
    "：",
    "\u{a0}",
    " “",
  )
  expect_drink("Cocoa {word}{gap}[12 oz]", as_weight)
  expect_drink("Cocoa {word}{gap}[12 oz], [six tins]", "2041.165665 g")
  expect_drink("Cola {word}{gap}[12 oz] ([355 ml])", "355 ml")
}

test "a point that joins the word to the number is as it is without --drinks" {
  expect_drink("Cocoa Net Wt.[12 oz]", as_weight)
  expect_drink("Cocoa Net Weight.[12 oz]", "unclear_number")
}

test "no other word keeps them a weight, and nor does one that's further off" {
  for before in ["Net", "Volume", "Lightweight", "Weights", "Weight of", "Weight Loss", "éwt"] {
    expect_drink("Shake {before} [12 oz]", as_fluid)
  }

  expect_drink("Cola [12 oz] Net Wt", as_fluid)
  expect_drink("Cola Net Wt [6 x 2 oz]", as_fluid)
  expect_drink("Cocoa Net Wt [2 oz x 6]", as_weight)
  expect_drink("Cocoa [Total Net Wt. 12 oz], [6 tins]", as_weight)

  // The other ounces are a volume like any other.
  expect_drink("Cocoa [6 x 2 oz], Net Wt [12 oz]", as_fluid)
}

test "a drink's size in ounces and another weight is still counted once" {
  expect_drink("Cocoa [12 oz] ([340 g])", "340 g")
  expect_drink("Cocoa [340g] / [12 oz], [pack of two]", "680 g")
  expect_drink("Cocoa [1 lb] ([16 oz])", "453.59237 g")
  expect_drink("Cocoa [1 lb 8 oz]", "680.388555 g")
  expect_drink("Cocoa [6 x 2 oz] ([340 g])", "340 g")
  expect_drink("Cocoa [12 oz] ([340 g]), [4 pack]", "each_or_total")

  // This isn't whole as fluid ounces.
  expect_drink("Cocoa [1.125 oz] ([32 g])", "32 g")

  expect_drink("Cocoa [12 oz] ([500 g])", "conflicting_sizes")
  expect_drink("Cola [12 oz] ([355 ml])", "355 ml")
}

test "a weight that isn't the contents doesn't keep ounces a weight" {
  for other in ["30g Protein", "160mg caffeine", "5g per oz", "up to 2 lb", "1 lb 8 oz per gal"] {
    expect_drink("Shake {other}, [12 oz]", as_fluid)
  }

  expect_drink("Energy Shot [2 oz each], 200mg, [6 ct]", as_fluid)
}
