import ./answers { expect_answer, expect_verdict, verdict }

test verdict {
  "Cola 6 cans 330ml total 1.98 L"        => "1980 ml"
  "Cola 6 cans 330ml total of 1.98 L"     => "1980 ml"
  "Cola 2 cans total of 660ml"            => "660 ml"
  "Cola 2 cans total of 660ml, pack of 3" => "each_or_total"
  "Wipes, pack of 2, 100 ct Total Care"   => "unclear_counts"
  "Twirl twin packs of 34g"               => "68 g"
  "Twirl 34g x double pack"               => "68 g"
}

test "a size that's called the total isn't multiplied again" {
  expect verdict("Beans 6 cans, 2400g total weight") == "2400 g"
  expect verdict("Beans 6 cans, Total Net Wt. 2400g") == "2400 g"
  expect verdict("Beans 6 cans, Total Weight - 2400g") == "2400 g"
  expect verdict("Beans 6 cans, 2400g (total)") == "each_or_total"
}

// Six cans of 400 g, with their total written on either side of the words for it.
fn titles_with_total(words: Str) -> List<Text> {
  var sizes = List<Text>(), titles = List<Text>()
  for gap in [" ", ": ", " - ", " \u{2013} ", ". "] { sizes.push("{words}{gap}2400g") }
  for gap in [" ", ", ", " - ", " / "] { sizes.push("2400g{gap}{words}") }
  sizes.extend(["{words} (2400g)", "2400g ({words})", "(2400g) {words}", "2400g [{words}]"])
  for size in sizes {
    for count in ["6 cans", "Pack of 6"] {
      titles.extend(["Beans {count}, {size}", "Beans {size}, {count}"])
    }
  }

  titles
}

test "however a total weight is worded, it's the package's weight unless an outer pack follows" {
  words = each("total weight", "Total Net Wt", "TOTAL NET WEIGHT", "net total weight")
  for title in titles_with_total(words) {
    expected = if title.ends_with("Pack of 6") { "each_or_total" } else { "2400 g" }
    expect_verdict(title, expected)
  }
}

test "a size beside the word total is never taken for each item's" {
  words = each("total", "in total", "net total", "total net", "total of", "total weight of")
  for title in titles_with_total(words) {
    if verdict(title) != "2400 g" { expect_verdict(title, "each_or_total") }
  }
}

test "the word total isn't taken from the size that it belongs to" {
  (words, gap) = (each("total", "total weight", "total net wt."), each(" ", ", ", " - ", " ("))
  expect verdict("Beans 6 cans, 400g{gap}{words} 2400g") == "2400 g"
  expect verdict("Beans 400g, 6 cans{gap}{words}: 2400g") == "2400 g"
}

test "a total weight in no known unit isn't taken from the size before it" {
  expect verdict("Beans 6 cans 400g, total weight {each("2.4", "2400", "0.4 stone")}")
    == "each_or_total"
  expect verdict("Beans 2400g total weight - 6 cans") == "2400 g"
}

test "a box's weight isn't multiplied by its pieces" {
  expect_answer("Tea [80 bags], [250g boxes]", "each_or_total")
  expect_answer("Gum [50 pieces], [70g bottles]", "each_or_total")
  expect_answer("Soda [12 oz cans], [24 count]", "8164.66266 g")
}

type Several = Int where 2 <= it <= 999

test "containers stand for the pieces only if the title doesn't say what those are" (n: Several) {
  containers = ["boxes", "cans", "packs", "bars", "sachets", "cartons"]
  named = "pc pcs piece pieces units bags teabags pods cups sticks sheets wipes tablets tabs "
    + "capsules caps caplets softgels gummies batteries eggs diapers pads"

  for index, word in "count ct cnt {named}".words().list() {
    size = "50g {containers[(n + index) % containers.size]}"
    expected = if index < 3 { "{50 * n} g" } else { "each_or_total" }
    for count in ["{n} {word}", "{n}{word} total", "1 x {n} {word}", "box of {n} {word}"] {
      for title in ["Acme {count}, {size}", "Acme {size}, {count}", "{count}, {size} (1.76 oz)"] {
        expect_verdict(title, expected)
      }

      expect verdict("Acme {count}, {size}, total weight {50 * n}g") == "{50 * n} g"
      expect verdict("Acme {count}, 50g each, {size}") == "{50 * n} g"
    }
  }

  for count in ["box of {n}", "{n} per case", "{n} cans total"] {
    expect verdict("Acme {count}, 50g cans") == "{50 * n} g"
  }
}
