import ./answers { verdict }

test "a range or a choice of sizes goes to review" {
  for gap in ["-", "+", " / ", "~", " & ", " to ", " or ", "–"] {
    expect verdict("Beef 500{gap}600g") == "loose_number"
    expect verdict("Film 500{gap}600mm, 50g") == "50 g"
  }
}

test "a number is placed like a count across any punctuation" {
  for mark in ",.-/()[]".chars { expect verdict("Cola 330ml{mark} 12") == "loose_number" }
}

test "a number of up to three digits after a pack word may be a count" {
  word = each("pack", "case", "cans", "count", "crate of")
  expect verdict("Cola {word} {each(24, 144)}, 330ml") == "loose_number"
  for name in ["1", "07", "2024", "2.5"] { expect verdict("Cola {word} {name}, 330ml") == "330 ml" }
}

test verdict {
  "Tea 100 Earl Grey bags 250g" => "loose_number"
  "Gel 2 twin tubes 50ml"       => "loose_number"
  "Gel 2 twin, 50ml"            => "loose_number"
  "Cola 12 pack of 2, 330ml"    => "loose_number"
  "Tea 240s 750g"               => "loose_number"
  "Sweets 1980s 750g"           => "750 g"
  "Pack of 30cm candles 50g"    => "loose_number"
  "Pack of twin 16 oz"          => "907.18474 g"
  "Cola 6 pack of 12 fl oz"     => "2129.2941285 ml"
  "Cola, x12"                   => "12 ct"
  "Cola 6 cans w/ 330ml"        => "1980 ml"
  "Part 2 of 50g"               => "50 g"
  "Olive OIL -500ml"            => "500 ml"
  "Pump 20LX"                   => "no_quantity"
}

test "part of a number isn't read as all of it" {
  expect verdict(each("Rice 1·5 kg", "Rice 1. 5 kg", "Rice 1'500 g", "Rice 1 and 1/2 kg"))
    == "loose_number"
  expect verdict("Screws, pack of 1 000") == "loose_number"
}
