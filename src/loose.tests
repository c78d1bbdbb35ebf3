import ./answers { expect_answer, expect_no_total, expect_verdict, verdict }
import ./words

test "a range or a choice of sizes goes to review" {
  for gap in ["-", "+", " / ", "~", " & ", " to ", " or ", "–"] {
    expect verdict("Beef 500{gap}600g") == "loose_number"
    expect verdict("Film 500{gap}600mm, 50g") == "50 g"
  }
}

test "a number is placed like a count across any punctuation" {
  for mark in ",.-/()[]".chars { expect verdict("Cola 330ml{mark} 12") == "loose_number" }
}

test "a number of up to three digits after a pack word may be a count" {
  word = each("pack", "case", "cans", "count", "crate of")
  expect verdict("Cola {word} {each(24, 144)}, 330ml") == "loose_number"
  for name in ["1", "07", "2024", "2.5"] { expect verdict("Cola {word} {name}, 330ml") == "330 ml" }
}

test verdict {
  "Tea 100 Earl Grey bags 250g" => "loose_number"
  "Gel 2 twin tubes 50ml"       => "loose_number"
  "Gel 2 twin, 50ml"            => "loose_number"
  "Cola 12 pack of 2, 330ml"    => "loose_number"
  "Tea 240s 750g"               => "loose_number"
  "Sweets 1980s 750g"           => "750 g"
  "Pack of 30cm candles 50g"    => "loose_number"
  "Pack of twin 16 oz"          => "907.18474 g"
  "Cola 6 pack of 12 fl oz"     => "2129.2941285 ml"
  "Cola, x12"                   => "12 ct"
  "Cola 6 cans w/ 330ml"        => "bundle"
  "Cola 6 cans W 330ml"         => "1980 ml"
  "Part 2 of 50g"               => "50 g"
  "Olive OIL -500ml"            => "500 ml"
  "Pump 20LX"                   => "no_quantity"
}

test "part of a number isn't read as all of it" {
  expect verdict(each("Rice 1·5 kg", "Rice 1. 5 kg", "Rice 1'500 g", "Rice 1 and 1/2 kg"))
    == "loose_number"
  expect verdict("Screws, pack of 1 000") == "loose_number"
}

// N stands for the number.
const number_places: List<Str> = [
  "Rice N kg",
  "Size N kg",
  "Rice 2 x N g",
  "Rice N x 2g",
  "Rice 2g x N",
  "Screws N pcs",
  "Screws, pack of N",
  "Rice, pack of N g",
  "Screws xN",
  "Rice up to N kg, 2 tins",
  "Rice 1 lb N oz",
]

test "whichever symbol splits a number, neither half is read" {
  var marks: List<Text> = ["'", "`", "_", "..", "·", "´", "．", "，", "\u{ff0f}", "・", "。"]
  for code in 0x2016..0x2028 { marks.push("{Char.of(u32(code)) else never}") }
  for code in 0x2213..0x221a { marks.push("{Char.of(u32(code)) else never}") }

  place = each(number_places)
  for mark in marks {
    for number in ["1{mark}5", "12{mark}500", "1{mark}000"] {
      expect_no_total(place.replace("N", number))
    }
  }
}

test "a count that goes on past a space or a sign isn't cut short" {
  place = each("Screws, pack of N", "Rice 2g x N", "Screws, box of N, 50g each", "Screws xN")
  for number in [
    "1 000",
    "2\u{a0}500",
    "10\u{202f}000",
    "4+1",
    "4 + 1",
    "2 or 3",
    "2 to 3",
    "2-3",
  ] {
    expect_no_total(place.replace("N", number))
  }
}

test "a size isn't read from the decimals or the fraction of a number" (whole: u8, part: u8) {
  for rest in [". {1 + part % 99}", " and 1/2"] { expect_no_total("Rice {whole % 100}{rest} kg") }

  expect_no_total("Rice {whole % 10}, {1 + part % 99} kg")
}

test "a symbol beside just one number, or in one that's no quantity, changes nothing" {
  expect verdict(
    each(
      "Rice·500g",
      "Rice 57 · 500g",
      "Film 1·5mm, 500g",
      "Rice 2019. 500g",
      "Heinz 57, 500g",
      "Pack of 2 250g",
      "Pack of 2. 250g",
      "Pack of 2 100% rice 250g",
    )
  ) == "500 g"
}

test "a count isn't passed over for the way that it's written" {
  expect verdict("Cola 330ml {each("24btl", "24cs", "24's", "can * 24")}") == "loose_number"
  expect verdict("Screws 10k pcs") == "loose_number"
}

test "a pack word gives the same answer whether or not it touches its number" {
  for (meaning, line) in words.vocabulary {
    if meaning is not :pack | :case | :container | :containers(_) | :pieces(_) | :each { continue }
    for word in line.words() {
      for title in ["Cola 330ml 24W", "Cola 24W, 330ml", "24W Cola 330ml"] {
        expect_verdict(title.replace("W", word), verdict(title.replace("W", " {word}")))
      }
    }
  }
}

type Several = Int where 2 <= it <= 99

test "a count in shorthand never gives the total of one item" (count: Several) {
  for shorthand in ["Ns", "N's", "N’s", "Ndozen", "can * N", "(2 pack) *N"] {
    expect_no_total("Cola 330ml {shorthand.replace("N", "{count}")}")
  }

  // A k is a thousand, except in the name of a coffee pod.
  for word in ["pcs", "Count", "sheets", "rolls"] {
    expect_no_total("Acme {count}{each("k", "K", " k")} {word}")
  }

  expect verdict("Coffee {count} K-Cups") == "{count} ct"
  expect verdict("Coffee {count} K Pods") == "{count} ct"
}

test "a name's number isn't added to the fraction after it" {
  expect verdict(each("Shampoo 2-in-1 1/2 gal", "Box of 4 1/4 lb burgers")) == "loose_number"
}

test "a number that the words before it may own never joins a fraction" (number: Several) {
  for (meaning, line) in words.vocabulary {
    for word in line.words() {
      lead = match meaning {
        :label | :quantity => word
        :pack | :case | :container => "{word} of"
        else => continue
      }

      for fraction in ["1/2", "3/4", "½"] { expect_no_total("Acme {lead} {number} {fraction} lb") }
    }
  }

  expect verdict("Acme Size 1 lb 8 oz") == "680.388555 g"
}

test "dozens and thousands aren't counted as ones" {
  expect verdict(each("Cola 330ml x 2 dozen", "Cola 330ml x 2dozen", "Screws, pack of 10k pcs"))
    == "loose_number"
}

test "a count of dozens or thousands gets no total, whatever makes it a count" (count: Several) {
  for place in ["2g x N", "2g x 2 x N", "2g, pack of N", "2g, qty N", "2g can xN", "box of N"] {
    for word in ["dozen", " dozen", "-Dozen", "k pcs", " K sheets"] {
      expect_no_total("Acme {place.replace("N", "{count}{word}")}")
    }
  }

  expect verdict("Coffee, pack of {count} K-Cup Pods") == "{count} ct"
}

test "the count of a holder that isn't in the table isn't lost" {
  expect_answer("Cola [2] trays of 24 cans 330ml", "loose_number")
  expect_answer("Nespresso [5] sleeves of 10 capsules", "loose_number")
  expect_answer("Cola [2 cases of 24 cans] [330ml]", "15840 ml")
}

test "any number of unknown holders of a quantity is loose, unless it's a model number" (n: u16) {
  holder = each(" trays of ", " Crates Of ", "-sleeves-of-", " kegs of (", " sobrés of ")
  for held in ["24 cans", "330ml", ".5 L", "6 x 330ml", "six tins", "twin packs", "box of 80"] {
    for place in ["Acme N", "Acme 10 x N", "Acme Size N", "Acme, pack of N", "Acme 50g Cola N"] {
      expect verdict("{place.replace("N", "{Int(n) + 1}")}{holder}{held}") == "loose_number"
    }

    expect_answer("Acme Cola [{1000 + n % 999}]{holder}{held}", "loose_number")
    for model in ["Model {n} ", "No. {n}", "AB{n}", "XR-{n}", "{n}XL"] {
      expect verdict("Acme {model}{holder}{held}") == verdict("Acme{holder}{held}")
    }
  }

  for rest in ["Cola, 500ml", "20g protein, 500ml", "30cm, 500ml"] {
    expect verdict("Acme {n}{holder}{rest}") == "500 ml"
  }
}

test "a free one isn't left out of a count" {
  expect_answer("Beans 4 tins 400g + [1] free", "loose_number")
  expect_answer("Shampoo [250ml] + 1 free comb", "250 ml")
}

test "free ones anywhere after a count are loose, and anywhere else they're a gift" (n: Several) {
  for offer in ["+ N free", "+N FREE", "plus N free", "(Plus N-Free)", "＋ N free", "+Nfree"] {
    for count in ["4 tins 50g", "4 x 50g", "50g (Pack of 4)", "twin pack", "six cans", "80 bags"] {
      for name in [" ", " Original, Model 5, "] {
        expect_answer("Acme {count}{name}{offer.replace("N", "[{n}]")}", "loose_number")
      }
    }

    expect verdict("Acme 50g {offer.replace("N", "{n}")}") == "50 g"
    expect verdict("Acme {offer.replace("N", "{n}")}, Original Baked Beans 4 tins 50g") == "200 g"
  }

  for other in ["+ N% free", "+ N freezer", "Surplus N free", "Cola N free", "+ B12 free"] {
    expect verdict("Acme 4 tins 50g {other.replace("N", "{n}")}") == "200 g"
  }
}

test "packs that nothing counts aren't left out of a count" {
  expect_answer("Wipes 80 ct, packs of [2]", "loose_number")
  expect_answer("Wipes 80 ct, packs of [two]", "loose_number")
  expect_answer("12 Wipes, packs of [2], packs of 3 (80 ct)", "loose_number")
  expect_answer("[12] Gel, packs of 2 (50ml)", "loose_number")

  expect_answer("Wipes, packs of 2", "no_quantity")
  expect_answer("Wipes [3 packs of 2]", "6 ct")
  expect_answer("Wipes [twin packs] of 6", "2 ct")
  expect_answer("Wipes [80 ct], {each("crate", "backpacks")} of 2", "80 ct")
}

test "nor are other plural holders that nothing counts" {
  expect_answer("Wipes 80 ct, {each("packets", "boxes")} of [2]", "loose_number")
  expect_answer("Wipes 80 ct, cases of [two]", "loose_number")

  expect_answer("Eggs [2 boxes of six]", "12 ct")
  expect_answer("Wipes, boxes of [80 ct]", "80 ct")
  expect_answer("[4 ct], jars of Five Spice", "4 ct")
}

fn plural_holders() -> List<Str> {
  lines = words.vocabulary.filter(entry => entry.0 is :containers(_) | :pieces(_))
  lines.flat_map(entry => entry.1.words().list()) + ["Packs", "Boxes"]
}

test "an uncounted holder is loose beside a count just when it is beside a size" (n: Several) {
  set_time_limit(120s)
  holder = each(plural_holders())
  loose_numbers: List<Text> = ["{n}", "{n}0", "{n}x3", "{n} assorted", "two", "fifteen"]
  for number in loose_numbers + ["{n}000", "2024", "1", "{n}cm"] {
    for place in ["Acme Q, {holder} of N", "Acme Q Mini {holder}-of-N", "{holder} of N, Acme Q"] {
      for (quantity, total) in [
        ("50ml", "50 ml"),
        ("80 ct", "80 ct"),
        ("(Pack of 80)", "80 ct"),
        ("2 x 40 bags", "80 ct"),
      ] {
        title = place.replace("N", number).replace("Q", quantity)
        expect_verdict(title, if loose_numbers.has(number) { "loose_number" } else { total })
      }
    }
  }
}

test "a count isn't dropped beside an x" {
  expect_answer("[24] x 7UP 330ml Cans", "loose_number")
  expect_answer("[6] x 100% Orange Juice 1L", "loose_number")
  expect_answer("Cola 330ml {each("65p", "139kcal")} x [24]", "loose_number")
  expect_answer("Bulb 60W x [4] (Pack of 2)", "loose_number")
  expect_answer("Cola 330ml x [six]", "loose_number")

  expect_answer("7UP [24 x 330ml]", "7920 ml")
  expect_answer("Beer [330ml] 5% [x 24]", "7920 ml")
  expect_answer("Photo Paper 10 x 15cm, [100 sheets]", "100 ct")
  expect_answer("Batteries 4 x 9V ([Pack of 2])", "2 ct")
}

// Things that start with a digit and are sold by the piece, or that describe what is.
fn counted_things(number: u16) -> List<Text> {
  endings = "%| %| percent|p|kcal| Calories|W| watt| Watts|UP|H|D|s|XL|é|L3|-in-1| in 1|in1"
  endings.split('|').map(ending => "{number}{ending}") + ["5G", "2.5%"]
}

test "a count that an x joins to a thing is counted or shown, wherever the quantity is" (
  count: Several,
  number: u16,
) {
  times = [" x ", " X ", " × ", "*"][count % 4]
  for thing in counted_things(number) {
    var joined: List<Text> = ["[{count}]{times}{thing}", "[{count}] x 2 packs of {thing}"]

    // The rules for a lone x read "5% x 24" and "2L3 x 24", and others read "2-in-1" and "80s".
    if not ["%", "L3", "1", "{number}s"].any(ending => thing.ends_with(ending)) {
      joined.extend(["{thing}{times}[{count}]", "30cm x {thing} x [{count}]"])
    }

    for text in joined {
      for quantity in ["330ml", "80 ct", "twin pack", "80 bags 250g"] {
        expect_answer("{text} Original Fizzy Cola, {quantity}", "loose_number")
        expect_answer("Acme {quantity}, Cola {text}", "loose_number")
      }
    }

    expect verdict("Acme {count}{times}{thing}") == "no_quantity"
    expect verdict("Acme 50ml, Pack of {count}{times}{thing}") == "{50 * count} ml"
  }
}

test "a number that an x joins to a length or another measure is passed over" (number: Several) {
  for unit in ["cm", " mm", "in", "-in.", " inches", "ft", "M", "cms", "yds", "V", " ply"] {
    for text in ["{number} x 15{unit}", "15{unit} x {number}", "2 x {number} x 15{unit} x 60W"] {
      expect_answer("Acme {text}, [100 sheets]", "100 ct")
    }
  }

  expect_answer("Acme {number} x 15{each("\"", "'", "in-100")}, [100 sheets]", "100 ct")
}

test "a count in words after an x is counted or shown" {
  times = each(" x ", " X ", "×", " * ", " x")
  names = words.number_words.filter(entry => entry.1 > 1).map(entry => entry.0)
  for number in names + ["Twenty Four", "two dozen", "two and a half"] {
    for rest in ["", " Original", " mini cans", " in box"] {
      for quantity in ["330ml", "80 ct", "two cans"] {
        expect_answer("Acme {quantity}{times}[{number}]{rest}", "loose_number")
      }

      expect_answer("Acme Cola{times}{number}{rest}", "no_quantity")
    }
  }

  expect_answer("Acme 50ml x [half a dozen]", "loose_number")
  expect verdict("Acme 50ml{times}six cans") == "300 ml"
  expect_answer("Acme 50ml{times}[twenty four cans]", "loose_number")
  for name in ["Sixth Sense", "Thousand Island", "six inches", "Cola Max Six", "Cola SKU X-SIX"] {
    expect verdict("Acme 50ml{times}{name}") == "50 ml"
  }
}

test "a number that names the product isn't multiplied in" {
  expect_answer("Pampers Size [4 x 120 diapers]", "loose_number")
  expect_answer("Aptamil Stage [3 x 6 tins] 800g", "loose_number")
  expect_answer("Rioja [2019 x 6 bottles] 75cl", "loose_number")
  expect_answer("Wipers for [2014 GX460] (Pack of 2)", "loose_number")

  expect_answer("Pampers Size 4, [2 x 60 diapers]", "120 ct")
  expect_answer("Cola Pack Size [6 x 330ml]", "1980 ml")
  expect_answer("Beans, Size: [12 x 400g]", "4800 g")
  expect_answer("Rioja 2019 [6 x 75cl]", "4500 ml")
  expect_answer("Sweetener [2000 x 2.5g]", "5000 g")
  expect_answer("Rice [1950g x 2]", "3900 g")
}

// N is the number that starts the phrase.
const phrases_with_x: List<Str> = [
  "N x 6 bottles", "N×75cl", "N * 2 x 3 ct", "N diapers x 120", "N cases of 6 x 5ml",
  "N x six tins",
]

test "a label's number is never a factor" (number: Several) {
  for (meaning, line) in words.vocabulary {
    if meaning != :label { continue }
    for label in line.words() {
      phrase = phrases_with_x[number % phrases_with_x.size].replace("N", "{number}")
      for before in ["Acme {label} ", "{label.upper_ascii()}   ", "Acme 2 pack, {label} "] {
        expect_answer("{before}[{phrase}]", "loose_number")
      }

      // Here the number isn't the label's, or multiplies nothing.
      for before in ["{label}: ", "{label}, ", "{label} - ", "Pack Size ", "case-size ", "in "] {
        expect_answer("Acme {before}[{number} x 5ml]", "{5 * number} ml")
      }

      for side in ["10", "15cm"] {
        expect_answer("Acme {label} {number} x {side}, [80 ct]", "80 ct")
      }
    }
  }

  expect_answer("Acme Size [{number} g x 2]", "{2 * number} g")
  expect_answer("Acme Size [{number} packs of 2]", "{2 * number} ct")
  expect_answer("Acme Size [{number}XL x 2 pack]", "2 ct")
}

test "a year is never a factor, and the numbers around the years are" {
  for number in 1890..2110 {
    is_year = 1901 <= number <= 2099 and number != 2000
    for phrase in phrases_with_x + ["N g x 2", "N LX 2 Pack", "N x"] {
      marked = "Acme [{phrase.replace("N", "{number}")}]"
      if is_year {
        expect_answer(marked, "loose_number")
      } else {
        expect verdict(marked.replace("[", "").replace("]", "")) != "loose_number"
      }
    }

    expect_answer("Acme [{number}g x 2]", "{2 * number} g")
    expect_answer("Acme [{number}0 x 2g]", "{20 * number} g")
    expect_answer("Acme [Pack of {number} x 2g]", "{2 * number} g")
    expect_answer("Acme [{number} jars of 2g]", "{2 * number} g")
    expect_answer("Acme {number} x 1080, [2 pack]", "2 ct")
  }
}

test "a number that may be part of the quantity isn't passed over" {
  expect verdict(
    each(
      "Cola 12 Fizzy cans 330ml",
      "Cola 12 can 330ml",
      "Cola 12 - Pack 330ml",
      "12 Cola 330ml",
      "7 Up 330ml",
      "Cola (12) 330ml",
      "Cola 330ml, 12",
      "Cola 12 12oz",
      "Salt 100 5g sachets",
      "Water 1 500 ml",
      "Beef 500-600g",
      "Beef 2 to 3 lbs",
      "Soap 4+1 pack",
      "Cola 2 12-packs",
      "Cola 330ml (2 x 12)",
      "Cola 330ml x 24 in box",
      "Pack of 330ml cans",
      "6 Cola x 330ml",
      "COLA 330ML TIN X12",
      "Bolts M8 x 40",
      "IPA-12 pack 12 oz",
      "Cola12pk 330ml",
      "Fizzy 3x Cola 330ml",
      "Cola 2 pack of 6 cans",
      "Size 4 diapers",
      "Cola 12 case 330ml",
      "Cola 330ml crate of 24",
      "Cola 330ml Pack 24",
      "Cola 330ml PK24",
      "Cola 330ml Count: 24",
      "Cola 330ml 24s",
      "Truffles 500g boxes of 24",
    )
  ) == "loose_number"

  expect verdict("Cola 2x.5l") == "loose_number"
  expect verdict("2x.5l") == "unclear_number"
}

test "other numbers are passed over" {
  expect verdict(
    each(
      "Heinz 57 Sauce Bottle 500ml",
      "Kronenbourg 1664 500ml",
      "Blender 500 0.5L",
      "WD-40 500ml",
      "Chanel No 5 500ml",
      "Wash 3x concentrated 500ml",
      "2-in-1 500ml",
      "Gin 40% 500ml",
      "Stage 2 500ml",
      "Size 500ml",
    )
  ) == "500 ml"

  expect verdict(
    each(
      "Frames 8x10, 2 pack",
      "Size 4 Pack of 2",
      "CR2032 batteries 2 pk",
      "Bolts M8 x 40mm 2 pcs",
      "2 AA batteries",
      "2 K-Cups",
    )
  ) == "2 ct"
}
