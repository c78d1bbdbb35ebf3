// The plain scan shares the rules and the table of words with the fast one. So these tests have
// their own lists of words, and work out each answer without either scan.
import ./answers { answer, expect_answer, expect_no_total, verdict }
import ./words

// Each unit's spellings, and how much two of it are.
pub const unit_words: List<(Str, Str)> = [
  ("mg milligram milligrams", "0.002 g"),
  ("g gr gm gms grm gram grams gramme grammes", "2 g"),
  ("kg kgs kilo kilos kilogram kilograms", "2000 g"),
  ("oz ozs ounce ounces", "56.69904625 g"),
  ("lb lbs pound pounds", "907.18474 g"),
  ("ml mls milliliter milliliters millilitre millilitres", "2 ml"),
  ("cl centiliter centiliters centilitre centilitres", "20 ml"),
  ("dl deciliter deciliters decilitre decilitres", "200 ml"),
  ("l lt ltr ltrs liter liters litre litres", "2000 ml"),
  ("floz fz", "59.147059125 ml"),
  ("pint pints", "946.352946 ml"),
  ("qt qts quart quarts", "1892.705892 ml"),
  ("gal gals gallon gallons", "7570.823568 ml"),
]

// Tries each word in the place of W.
fn expect_of_words(listed: Str, marked: Str, expected: Str) {
  for word in listed.words() {
    for spelled in [word, word.upper_ascii()] {
      expect_answer(marked.replace("W", spelled), expected)
    }
  }
}

test "each spelling of a unit has its legal value" {
  for (spellings, amount) in unit_words { expect_of_words(spellings, "Acme [2 W]", amount) }
  expect_of_words("fl fl. fluid", "Acme [2 W oz]", "59.147059125 ml")

  listed = words.vocabulary.filter(entry => entry.0 is :unit(_))
  expect listed.sum(entry => entry.1.words().count())
    == unit_words.sum(entry => entry.0.words().count())
}

test "a weight beside containers is of each one" {
  for listed in [
    "sets cans bottles btls jars tins tubs tubes",
    "boxes cartons cases pouches packets sachets rolls pots",
  ] {
    expect_of_words(listed, "Acme [3 W] [50g]", "150 g")
  }
}

test "beside a multipack, only a volume is of each one" {
  listed = "pack pk pck pak multipack packs pks bars"
  expect_of_words(listed, "Acme [3 W] [50g]", "each_or_total")
  expect_of_words(listed, "Acme [3 W] [50ml]", "150 ml")
}

test "beside pieces, the title has to say what any size is of" {
  for listed in [
    "count ct cnt pc pcs piece pieces units bags teabags pods cups sticks sheets wipes",
    "tablets tabs capsules caps caplets softgels gummies batteries eggs diapers pads",
  ] {
    expect_of_words(listed, "Acme [3 W] [50ml]", "each_or_total")
    expect_of_words(listed, "Acme [3 W] [50ml each]", "150 ml")
  }
}

test "a pack or a case holds whole products, and a container holds pieces" {
  outer = "pack pk pck pak multipack case cs set lot bundle carton tray"
  expect_of_words(outer, "Acme [50g] ([W of 3])", "150 g")
  expect_of_words(outer, "Acme [4 cans] ([W of 3])", "12 ct")
  expect_of_words("qty quantity", "Acme [4 cans], [W: 3]", "12 ct")

  containers = "can bottle btl jar tin tub tube box bx pouch packet sachet bar roll pot bag"
  expect_of_words(containers, "Acme [50g] ([W of 3])", "each_or_total")
}

test "a modifier may stand between a count and its pack word" {
  listed = "tea coffee glass plastic mini large mega aa aaa veggie vegan chewable double"
  expect_of_words(listed, "Acme [3 W cans] [50g]", "150 g")
  expect_of_words("cups pods", "Acme [3 K W] [50g each]", "150 g")
}

test "the words that say what a size is of" {
  expect_of_words("each ea", "Acme [3 ct] [50g W]", "150 g")
  expect_of_words("weight wt volume net of", "Acme [3 ct], [total W 50g]", "50 g")
}

test "the words that are counts only beside a pack" {
  expect_of_words("twin duo double", "Acme [W pack] [50ml]", "100 ml")
  expect_of_words("triple trio", "Acme [W pack] [50ml]", "150 ml")
  expect_of_words("twin duo double triple trio", "Acme W cans [50ml]", "50 ml")
}

// Each title here would have another answer if its word were unknown.
test "the words that make a number something other than the contents" {
  for listed in [
    "mm cm m in inch inches ft foot feet yd yard yards meter meters metre metres",
    "v w volt volts watt watts mah gb tb iu mcg kcal calories percent ply gauge",
    "hour hours day days week weeks month months year years",
  ] {
    expect_of_words(listed, "12 W, [50g]", "50 g")
  }

  expect_of_words("model mod no nr sku mpn ref spf omega", "Acme W 20L, [50g]", "50 g")
  expect_of_words("upto holds under over below makes per", "Acme W 20L, [50g]", "50 g")
  nutrients = "protein sugar sugars fat fiber fibre carb carbs caffeine sodium"
  expect_of_words(nutrients, "Acme 20g W, [50g]", "50 g")
  strengths = "concentrated concentrate stronger strength faster more zoom"
  expect_of_words(strengths, "Acme 3x W, [50g]", "50 g")
  for listed in [
    "size type series style version gen grade stage step",
    "level age ages shade vol formula number item part",
  ] {
    expect_of_words(listed, "Acme W 2 [50g]", "50 g")
  }
}

test "a decimal point isn't dropped after a word" {
  expect_answer("Cola.[33l]", "unclear_number")
  expect_answer("Rice.[5kg]", "unclear_number")
  expect_answer("Beans Net Wt.[16 oz]", "453.59237 g")
  expect_answer("Choc.[200g]", "200 g")
}

test "digits that may be decimals are never read as a whole size" (number: u8) {
  digits = "{1 + number % 99}"
  for word in ["Cola", "Café", "x", "Size", "Net", "2 tins", "Newt"] {
    for size in [
      "{digits}l",
      "{digits} fl oz",
      "{digits}-lb",
      "0{1 + number % 9}kg",
      "{digits}g x 6",
    ] {
      expect_no_total("Acme {word}.{size}")
    }
  }

  for lead in ["Net Wt.", "WT.", "Cola. ", "Cola...", "Cola,"] {
    expect_answer("Acme {lead}[{digits}g]", "{digits} g")
  }

  expect_answer("Acme Choc.[{100 + Int(number)}g]", "{100 + Int(number)} g")
  expect_answer("Acme Choc.[{digits}.5g]", "{digits}.5 g")
  expect_answer("Acme Cola.[{digits} cans]", "{digits} ct")
}

test "a size is read exactly, however its number is written, or it's refused" {
  expect_answer("Juice [1,5 L]", "1500 ml")
  expect_answer("Flour [1,500 g]", "1500 g")
  expect_answer("Flour [1.500 kg]", "1500 g")
  expect_answer("Flour [1.000 g]", "unclear_number")
  expect_answer("Beef [1 1/2 lb]", "680.388555 g")
  expect_answer("Beef [1 lb 8 oz]", "680.388555 g")
  expect_answer("Beef [½ lb]", "226.796185 g")
  expect_answer("Beef [500]-600g", "loose_number")
  expect_answer("Sand [9223 kg]", "9223000 g")
  expect_answer("Sand [9224 kg]", "too_large")
  expect_answer("Dust [0.0000000000001 g]", "not_whole")
}

test "a size may come in two parts" {
  expect verdict(
    each("1 1/2 lb", "1-1/2 lb", "1½ lb", "1 ½ lb", "1 lb 8 oz", "1lb8oz", "1 lb. 8 oz.")
  ) == "680.388555 g"

  expect verdict("2 x 1 lb 8.5 oz") == "1389.126633125 g"
  expect verdict("1 lb 4 oz (567 g)") == "567 g"
  expect verdict(each("1 lb 16 oz", "16 oz 1 lb")) == "453.59237 g"
  expect verdict("0.5 lb 8 oz") == "226.796185 g"
  expect verdict("1 lb 20 oz") == "conflicting_sizes"
  expect verdict(each("1¼ lb", "1 lb 4¾ oz", "1.5 1/2 lb", "1 lb 0/0 oz", "2 1/2 x 1 lb"))
    == "unclear_number"
  expect verdict("12 .5oz") == "loose_number"
}

test "part of a fraction sign is never read as a number" {
  expect answer("Burgers ½ lb") == "226.796185 g 8-13=½ lb"
  expect answer("Burgers½ lb") == "unclear_number 7-12=½ lb"
  expect answer("Net wt.½ lb") == "unclear_number 7-12=½ lb"
  expect answer("Cola½ pack") == "unclear_number 4-11=½ pack"

  // These are far enough into the text for the shortcuts.
  for rest in ["½ lb", "½ pack", "½ x 500g", "½ lb x 4", " ¼5 lb", " ¹\u{2044}4 lb"] {
    expect answer("Acme Flame Grilled Beef Burgers{rest}").starts_with("unclear_number ")
  }
}
