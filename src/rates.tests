import ./answers { expect_answer }
import ./terms { unit_words }

test "a rate isn't contents" {
  expect_answer("Pump 500L/h", "no_quantity")
  expect_answer("Pump 500 litres per hour", "no_quantity")
  expect_answer("Syrup 5mg per ml, [100ml]", "100 ml")
  expect_answer("Beans [4 tins], [400g] per tin", "1600 g")
}

test "a rate is passed over, however it's written and wherever it stands" {
  link = each("/", " / ", "/ ", "./", " per ", " PER ", ". per ", "-per-")
  var bases: List<Str> = ["h", "HR", "hour", "min", "Minute", "fl oz", "fl. oz", "fluid ounce"]
  for (spellings, _) in unit_words { bases.extend(spellings.words().list()) }

  for size in [
    "500L", "2 fl oz", "2 fluid oz", "1 1/2 gal", "1 lb 8 oz", "1.000 g", "8 kilograms",
  ] {
    for base in bases {
      rate = "{size}{link}{base}"
      expect_answer("Acme {rate}", "no_quantity")
      expect_answer("Acme 2 x {rate}", "no_quantity")
      expect_answer("Acme {rate}, [100ml]", "100 ml")
      expect_answer("Acme [6 cans], {rate}", "6 ct")
    }
  }

  for other in ["tin", "serving", "Honey", "Mint", "H2O", "H&M", "L'Oréal", "fluid pack"] {
    expect_answer("Acme [4 tins], [400g] {link.trim_chars(ascii_set(".-"))} {other}", "1600 g")
  }
}
