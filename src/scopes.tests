import ./answers { answer, expect_answer, expect_verdict, verdict }
import ./packages { Packs }

test verdict {
  "Cola 6 cans 330ml total 1.98 L"        => "1980 ml"
  "Cola 6 cans 330ml total of 1.98 L"     => "1980 ml"
  "Cola 2 cans total of 660ml"            => "660 ml"
  "Cola 2 cans total of 660ml, pack of 3" => "each_or_total"
  "Wipes, pack of 2, 100 ct Total Care"   => "unclear_counts"
  "Twirl twin packs of 34g"               => "68 g"
  "Twirl 34g x double pack"               => "68 g"
}

test "a size that's called the total isn't multiplied again" {
  expect verdict("Beans 6 cans, 2400g total weight") == "2400 g"
  expect verdict("Beans 6 cans, Total Net Wt. 2400g") == "2400 g"
  expect verdict("Beans 6 cans, Total Weight - 2400g") == "2400 g"
  expect verdict("Beans 6 cans, 2400g (total)") == "each_or_total"
}

// Six cans of 400 g, with their total written on either side of the words for it.
fn titles_with_total(words: Str) -> List<Text> {
  var sizes = List<Text>(), titles = List<Text>()
  for gap in [" ", ": ", " - ", " \u{2013} ", ". "] { sizes.push("{words}{gap}2400g") }
  for gap in [" ", ", ", " - ", " / "] { sizes.push("2400g{gap}{words}") }
  sizes.extend(["{words} (2400g)", "2400g ({words})", "(2400g) {words}", "2400g [{words}]"])
  for size in sizes {
    for count in ["6 cans", "Pack of 6"] {
      titles.extend(["Beans {count}, {size}", "Beans {size}, {count}"])
    }
  }

  titles
}

test "however a total weight is worded, it's the package's weight unless an outer pack follows" {
  words = each("total weight", "Total Net Wt", "TOTAL NET WEIGHT", "net total weight")
  for title in titles_with_total(words) {
    expected = if title.ends_with("Pack of 6") { "each_or_total" } else { "2400 g" }
    expect_verdict(title, expected)
  }
}

test "a size beside the word total is never taken for each item's" {
  words = each("total", "in total", "net total", "total net", "total of", "total weight of")
  for title in titles_with_total(words) {
    if verdict(title) != "2400 g" { expect_verdict(title, "each_or_total") }
  }
}

test "the word total isn't taken from the size that it belongs to" {
  (words, gap) = (each("total", "total weight", "total net wt."), each(" ", ", ", " - ", " ("))
  expect verdict("Beans 6 cans, 400g{gap}{words} 2400g") == "2400 g"
  expect verdict("Beans 400g, 6 cans{gap}{words}: 2400g") == "2400 g"
}

test "a total weight in no known unit isn't taken from the size before it" {
  expect verdict("Beans 6 cans 400g, total weight {each("2.4", "2400", "0.4 stone")}")
    == "each_or_total"
  expect verdict("Beans 2400g total weight - 6 cans") == "2400 g"
}

test "a box's weight isn't multiplied by its pieces" {
  expect_answer("Tea [80 bags], [250g boxes]", "each_or_total")
  expect_answer("Gum [50 pieces], [70g bottles]", "each_or_total")
  expect_answer("Soda [12 oz cans], [24 count]", "8164.66266 g")
}

type Several = Int where 2 <= it <= 999

test "containers stand for the pieces only if the title doesn't say what those are" (n: Several) {
  containers = ["boxes", "cans", "packs", "bars", "sachets", "cartons"]
  named = "pc pcs piece pieces units bags teabags pods cups sticks sheets wipes tablets tabs "
    + "capsules caps caplets softgels gummies batteries eggs diapers pads"

  for index, word in "count ct cnt {named}".words().list() {
    size = "50g {containers[(n + index) % containers.size]}"
    expected = if index < 3 { "{50 * n} g" } else { "each_or_total" }
    for count in ["{n} {word}", "{n}{word} total", "1 x {n} {word}", "box of {n} {word}"] {
      for title in ["Acme {count}, {size}", "Acme {size}, {count}", "{count}, {size} (1.76 oz)"] {
        expect_verdict(title, expected)
      }

      expect verdict("Acme {count}, {size}, total weight {50 * n}g") == "{50 * n} g"
      expect verdict("Acme {count}, 50g each, {size}") == "{50 * n} g"
    }
  }

  for count in ["box of {n}", "{n} per case", "{n} cans total"] {
    expect verdict("Acme {count}, 50g cans") == "{50 * n} g"
  }
}

test "a size is of each item or of the package, as the title says" {
  expect verdict("Yogurt 400g (4 x 100g)") == "400 g"
  expect verdict("Jerky 2 lbs (Pack of 20), 0.1 lbs") == "907.18474 g"
  expect verdict("6 cans, 1.98 L total") == "1980 ml"
  expect verdict("6 cans, 1.98 L in total.") == "1980 ml"
  expect verdict("6 x 330ml total 1.98 L") == "1980 ml"
  expect verdict("80 bags, total weight 250g") == "250 g"
  expect verdict("80 bags, Total: 250g") == "250 g"
  expect verdict("24 pods, 12g each") == "288 g"
  expect verdict("Soup 12 oz cans, 24 count") == "8164.66266 g"
  expect verdict("Wipes, pack of 2, 100 ct, 200 ct total") == "200 ct"
  expect verdict("Colgate Total 75ml") == "75 ml"
}

test "a size that could be of either goes to review" {
  expect verdict("80 bags 250g") == "each_or_total"
  expect verdict(each("4 pack 136g, each wrapped", "4 pack £2 each 136g", "4 pack of Twirl 136g"))
    == "each_or_total"
  expect verdict("Colgate Total 75ml, pack of 2") == "each_or_total"
  expect verdict("500ml Total Care, pack of 2") == "each_or_total"
  expect verdict("Wipes, pack of 2, 200 ct total") == "unclear_counts"
}

test "a multipack's weight goes to review" {
  expect answer("Cadbury Twirl 4 Pack 136g") == "each_or_total 14-20=4 Pack;21-25=136g"
  expect answer("Granola 12 Bars, 8.94 oz") == "each_or_total 8-15=12 Bars;17-24=8.94 oz"
  expect answer("Twirl twin pack 68g") == "each_or_total 6-15=twin pack;16-19=68g"
  expect answer("Crisps 150g 6pk") == "each_or_total 7-11=150g;12-15=6pk"
}

test "a size is multiplied if the title says so, or if it isn't a multipack's weight" {
  expect answer("Twirl 4 pack 34g each") == "136 g 6-12=4 pack;13-21=34g each"
  expect answer("Twirl 4 pack 136g (4 x 34g)") == "136 g 6-12=4 pack;13-17=136g;19-26=4 x 34g"
  expect answer("Pepsi 12pk 12oz cans") == "4082.33133 g 6-10=12pk;11-20=12oz cans"
  expect answer("Twirl 1 pack 34g") == "34 g 6-12=1 pack;13-16=34g"
  expect answer("Beans 4 tins 400g") == "1600 g 6-12=4 tins;13-17=400g"
  expect answer("Beans 400g (Pack of 4)") == "1600 g 6-10=400g;12-21=Pack of 4"
  expect answer("Cola 330ml 24-pack") == "7920 ml 5-10=330ml;11-18=24-pack"
}

// Sellers of a multipack write either the weight of one item or that of the whole pack.
type Grams = Int where 1 <= it <= 999

fn multipacks(packs: Packs) -> List<Text> {
  ["-pack", " Pack", "pk", " pks", " packs", " multipack", " Bars", " mini bars"].map(
    word => "{packs}{word}"
  )
}

test "a multipack gets no total from a weight that could be of one item or of all" (
  packs: Packs,
  grams: Grams,
) {
  others = ["Twin Pack", "double pack", "triple packs", "six pack", "2 x {packs} pack"]
  for count in multipacks(packs) + others {
    for weight in ["{grams}g", "{grams} oz", "{grams}g / {grams}000mg", "{grams}g total care"] {
      for title in ["{count} {weight}", "{weight}, {count}", "{count} {weight} (Case of 1)"] {
        expect_verdict("Acme {title}", "each_or_total")
      }
    }
  }
}

test "a multipack gets its real weight if the title says which it gives" (
  packs: Packs,
  grams: Grams,
) {
  (one, all) = ("{grams}g", "{packs * grams}g")
  for count in multipacks(packs) + (if packs == 2 { ["twin pack"] } else { [] }) {
    for title in [
      "{one} x {count}",
      "{count} of {one}",
      "{count} {one} each",
      "{count} {one} (each)",
      "{count}, each {one}",
      "{count}, each bar {one}",
      "{count} {one} bars",
      "{count} {one} tins of beans",
      "{count} {all} total",
      "{count} {all} ({one})",
      "{count} {all} ({packs} x {one})",
    ] {
      expect_verdict("Acme {title}", "{packs * grams} g")
    }
  }
}
