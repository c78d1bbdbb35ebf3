import random
import ./answers { answer, expect_answer }
import ./bases { Bases }
import ./rows { Batch, Settings }
import ./samples { pick }

const as_fluid = "354.88235475 ml"
const as_weight = "340.1942775 g"

fn expect_drink(marked: Str, expected: Str) { expect_answer(marked, expected, is_drink: true) }

test "only a drink's ounces are fluid ones" {
  size = "12{each("", " ", "-")}{each("oz", "OZS", "Ounce", "ounces")}"
  expect_drink("Cola [{size}]", as_fluid)
  expect_drink("Cola [{size}], [24 pack]", "8517.176514 ml")
  expect_answer("Cola [{size}]", as_weight)
  expect_answer("Cola [{size}], [24 pack]", "each_or_total")
}

test "ounces just after wt or weight are read as they are without --drinks" {
  word = each("Net Wt", "WT", "Net Weight", "(weight")
  gap = each(
    " ",
    "..",
    ". ",
    ": ",
    ", ",
    " - ",
    " (",
    "=",
    "; ",
    " / ",
    " – ",
    "：",
    "\u{a0}",
    " “",
  )
  expect_drink("Cocoa {word}{gap}[12 oz]", as_weight)
  expect_drink("Cocoa {word}{gap}[12 oz], [six tins]", "2041.165665 g")
  expect_drink("Cola {word}{gap}[12 oz] ([355 ml])", "355 ml")
}

test "a point that joins the word to the number is as it is without --drinks" {
  expect_drink("Cocoa Net Wt.[12 oz]", as_weight)
  expect_drink("Cocoa Net Weight.[12 oz]", "unclear_number")
}

test "no other word keeps them a weight, and nor does one that's further off" {
  for before in ["Net", "Volume", "Lightweight", "Weights", "Weight of", "Weight Loss", "éwt"] {
    expect_drink("Shake {before} [12 oz]", as_fluid)
  }

  expect_drink("Cola [12 oz] Net Wt", as_fluid)
  expect_drink("Cola Net Wt [6 x 2 oz]", as_fluid)
  expect_drink("Cocoa Net Wt [2 oz x 6]", as_weight)
  expect_drink("Cocoa [Total Net Wt. 12 oz], [6 tins]", as_weight)

  // The other ounces are a volume like any other.
  expect_drink("Cocoa [6 x 2 oz], Net Wt [12 oz]", as_fluid)
}

test "a drink's size in ounces and another weight is still counted once" {
  expect_drink("Cocoa [12 oz] ([340 g])", "340 g")
  expect_drink("Cocoa [340g] / [12 oz], [pack of two]", "680 g")
  expect_drink("Cocoa [1 lb] ([16 oz])", "453.59237 g")
  expect_drink("Cocoa [1 lb 8 oz]", "680.388555 g")
  expect_drink("Cocoa [6 x 2 oz] ([340 g])", "340 g")
  expect_drink("Cocoa [12 oz] ([340 g]), [4 pack]", "each_or_total")

  // This isn't whole as fluid ounces.
  expect_drink("Cocoa [1.125 oz] ([32 g])", "32 g")

  expect_drink("Cocoa [12 oz] ([500 g])", "conflicting_sizes")
  expect_drink("Cola [12 oz] ([355 ml])", "355 ml")
}

test "a weight that isn't the contents doesn't keep ounces a weight" {
  for other in ["30g Protein", "160mg caffeine", "5g per oz", "up to 2 lb", "1 lb 8 oz per gal"] {
    expect_drink("Shake {other}, [12 oz]", as_fluid)
  }

  expect_drink("Energy Shot [2 oz each], 200mg, [6 ct]", as_fluid)
}

// N is a numeral, and O is ounces that --drinks has to read as fluid ones. There's no other weight.
const shapes: List<Text> = [
  "N O", "NO", "N O", "N O.", "N x N O", "NOx6", "N O cans", "N O each", "N O total", "Total N O",
  "N 1/2 O", "N O/h", "up to N O", "Model N O", "XR-NO", "net wt N oz", "Total Weight: N oz",
  "N fl oz", "355 ml", "1 pint", "N pack", "N ct", "pack of N", "six cans", "twin pack", "N",
]

const numerals: List<Text> = ["12", "12", "12", "6", "2", "72", "7.5", "1.125", "½", "320000", "0"]
const joints: List<Text> = [" ", ", ", ", ", "/", " (", " - ", " Cola ", " & "]

// "fz" is the table's word for fluid ounces that keeps every offset.
test "a drink's ounces give the row that fluid ounces do, whatever is around them" (seed: u64) {
  var rng = random.new(seed)
  for _ in 0..20 {
    var title = "Acme"
    for _ in 0..=rng.below(3) {
      title.add(pick(edit rng, joints))
      for char in pick(edit rng, shapes).chars {
        title.add(if char == 'N' { pick(edit rng, numerals) } else { "{char}" })
      }
    }

    expect (title, answer(title.replace("O", "oz"), is_drink: true))
      == (title, answer(title.replace("O", "fz")).replace("fz", "oz"))
  }
}

test "--drinks never changes the row of a title that has no ounces" (seed: u64, has_prices: Bool) {
  text = samples.catalog(seed, 60, has_prices)
  batch = Batch { head: text.bytes }
  bases = if has_prices { Bases.new() } else { none }
  drinks = rows.rows(batch, Settings { bases, are_drinks: true })
  others = rows.rows(batch, Settings { bases })
  (drink_rows, other_rows) = (drinks.lines(), others.lines())
  for index, line in text.lower_ascii().lines() {
    if line.contains("oz") or line.contains("ounce") { continue }
    expect drink_rows[index].utf8_lossy() == other_rows[index].utf8_lossy()
  }
}

test "--drinks never makes sizes conflict, or settles a conflict" (seed: u64) {
  var rng = random.new(seed)
  sizes: List<Text> = ["16 oz", "15 oz", "wt 16 oz", "1 lb", "454 g", "500 g", "1 pint", "473 ml"]
  title = "Acme {List.filled_by(2 + rng.below(3), _ => pick(edit rng, sizes)).join(", ")}"
  expect (title, answer(title, is_drink: true).starts_with("conflicting_sizes"))
    == (title, answer(title).starts_with("conflicting_sizes"))
}

test "an id or a price is never the word before a title's ounces" {
  batch = Batch { head: "wt\t12 oz\nA\tNet Wt\n\t12 oz".bytes }
  row = "\t354882354750000\tfL\t{as_fluid}\t\t0-5=12 oz\n"
  expect rows.rows(batch, Settings { has_ids: true, are_drinks: true }).utf8_lossy()
    == "wt{row}A\t\t\t\tno_quantity\t\n{row}"
}
