import ./answers { expect_answer, expect_no_total, expect_verdict, verdict }

// Each case has a joint, and its answer under each of the table's columns.
test "each rule heeds just the multipliers that the table gives it" {
  (joint, equal_counts, outer_pack, two_sizes) = each(
    (" x ", "unclear_counts", "unclear_counts", "400 g"),
    (" tins x ", "unclear_counts", "unclear_counts", "400 g"),
    (" * ", "4 ct", "400 g", "400 g"),
    (" of ", "unclear_counts", "400 g", "400 g"),
    (" tins of ", "unclear_counts", "400 g", "conflicting_sizes"),
    (" ", "4 ct", "400 g", "conflicting_sizes"),
  )

  expect_verdict("Rice (4 jars){joint}(4 ct)", equal_counts)
  expect_verdict("Rice (4 jars){joint}(100g), case of 4", outer_pack)
  expect_verdict("Rice 400g, Mini (100g){joint}(4 jars)", two_sizes)
}

test "a count that an x multiplies isn't dropped" {
  expect verdict(each("Gel 50ml twin pack x 2", "2 x Twin Pack Gel 50ml", "Cola (6 x 330ml) x 6"))
    == "unclear_counts"
  expect verdict("Cola 330ml cansx6") == "loose_number"
}

test "two counts with an x between them give their product or no total, even if they're equal" {
  (word, inner) = each(("two", 2), ("three", 3), ("six", 6))
  outer = each(2, 3, 6)
  for times in ["x", " x ", " × ", " X "] {
    for title in [
      "Gel 50ml {word} pack{times}{outer}",
      "Gel 50ml {if inner == 2 { "twin" } else { word }} pack{times}{outer}",
      "Gel 50ml packs of {word}{times}{outer}",
      "Gel 50ml ({inner} pack){times}{outer}",
      "Gel 50ml (Pack of {inner}){times}{outer}",
      "Gel ({inner} x 50ml){times}{outer}",
      "Gel {inner} x 50ml tubes{times}{outer}",
      "Gel {inner} x 50ml tube{times}{outer}",
      "{outer}{times}({inner} x 50ml) Gel",
      "{outer}{times}(Pack of {inner}) Gel 50ml",
    ] {
      if verdict(title) != "{50 * inner * outer} ml" { expect_no_total(title) }
    }
  }
}

test "a count of packs isn't taken for a repeat of what each holds" {
  for (word, number) in [("twin", 2), ("two", 2), ("four", 4), ("6", 6), ("six", 6)] {
    for outer in ["case of {number}", "x {number}", "{number} boxes of"] {
      title = "Gel 50ml {outer} {word} packs"
      if verdict(title) != "{50 * number * number} ml" { expect_no_total(title) }
    }
  }
}

test "an x, a star or \"of\" between a size and a count relates two sizes" {
  expect_answer("Rice [400g], [4 tins] x ([100g])", "400 g")
  expect_answer("Rice [400g], [4 tins] of ([100g])", "400 g")
  expect_answer("Rice [400g], ([100g]) * [4 tins]", "400 g")
}

test "two products in one title go to review" {
  expect verdict(
    each(
      "Shampoo 250ml & Conditioner 250ml",
      "Shampoo 250ml and Conditioner 250ml",
      "500g + 500g free",
      "Gel 200ml with 2 sachets",
      "2 cans + 2 bottles",
      "Shampoo 250ml & Conditioner 2 x 250ml",
    )
  ) == "bundle"

  expect verdict("500g Salt & Vinegar, 6 tubs") == "3000 g"
  expect verdict("500g Salt & Vinegar, 6 pack") == "each_or_total"
}

test "an ampersand between two sizes makes a bundle" {
  expect_answer("Shampoo [500ml] & Conditioner [250ml]", "bundle")
}

test "a second product isn't missed because of a bracket" {
  expect verdict("Shampoo 250ml (with Conditioner 250ml)") == "bundle"
  expect verdict("Shampoo 250ml (plus 250ml free)") == "bundle"
  expect verdict("Gel 200ml (with 2 sachets)") == "bundle"
}

test "a joiner makes a bundle whatever punctuation is around it, but not inside a word" {
  joiner = each("and", "plus", "with", "or", "&", "+", "＆", "＋")
  for mark in " ,;:-/|([–—（".chars {
    expect verdict("Shampoo 250ml{mark}{joiner} Conditioner 250ml") == "bundle"
    expect verdict("Shampoo 250ml {joiner}{mark}Conditioner 250ml") == "bundle"
    expect verdict("Gel 200ml {mark}{joiner} 2 sachets") == "bundle"
  }

  for word in ["Brand", "Surplus", "without", "Orange", "Doré", "éor"] {
    expect verdict("Gel 250ml ({word} 25cl)") == "250 ml"
  }
}

test "w/ joins just what the word with does" {
  (before, after) = (each("250ml", "2 tubes"), each("25cl", "Conditioner 25cl", "2 sachets"))
  for (short, long) in [("w/ ", "with "), ("W/", "with "), ("w/o ", "without "), ("w/out ", "")] {
    for mark in [" ", " (", ", "] {
      expect_verdict("Gel {before}{mark}{short}{after}", verdict("Gel {before}{mark}{long}{after}"))
    }
  }

  expect_verdict("Bulbs 2 pack, {each("9W/60W", "9 W/60 W", "9W/ E27")}, 2 count", "2 ct")
}

test "a count isn't taken for watts" {
  expect_answer("Wipes [80 ct], [pack of 2] w/ aloe", "160 ct")
  expect_answer("Lotion [8 oz], [pack of 2] w/ pump", "453.59237 g")
  expect_answer("Lotion [50ml], [case of four] W/pump", "200 ml")
  expect_answer("Gel [pack of 2] w/ [3 sachets]", "bundle")
  expect_answer("Wipes 80 ct, packs of [2] w/ aloe", "loose_number")
}

test "watts aren't taken for a count" {
  expect_answer("Bulb 60 W/ E27, [4 pack]", "4 ct")
  for watts in ["x 60 W/ E27", "of 60W/ E27", "of 60 W E27", "power of 60 W/ E27"] {
    expect verdict("Bulbs 4 packs {watts}") == "4 ct"
  }
}

test "the two counts that README.md lists are still taken for watts" {
  expect_answer("Wipes [80 ct], pack of 2 w/o aloe", "80 ct")
  expect_answer("Wipes [80 ct x 2 w]/ aloe", "80 ct")
}

test "after a count's number, w/ gives what the word with does" (number: u8) {
  leads = ["pack of", "Case-of", "set of", "box of", "qty", "x", "3 packs of", "tins of"]
  for lead in leads {
    for before in ["Acme", "Acme 80 ct,", "Acme 50ml,"] {
      for after in ["aloe", "3 refills", "25ml gel", "lids, 50ml"] {
        title = "{before} {lead} {number} _{after}"
        for short in ["w/ ", "W/"] {
          expect_verdict(title.replace("_", short), verdict(title.replace("_", "with ")))
        }
      }
    }
  }
}
