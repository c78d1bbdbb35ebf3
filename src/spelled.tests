import random
import ./answers { answer, expect_answer, expect_verdict, expect_well_formed_row, verdict }
import ./samples { odd_parts }
import ./words

test "a count in words is read" {
  expect answer("Diet Coke six cans 330ml") == "1980 ml 10-18=six cans;19-24=330ml"
  expect answer("Cola 330ml, case of twelve") == "3960 ml 5-10=330ml;12-26=case of twelve"
  expect answer("Cola 330ml pack of fifteen") == "4950 ml 5-10=330ml;11-26=pack of fifteen"
  expect answer("Green Tea fifty bags 100g") == "each_or_total 10-20=fifty bags;21-25=100g"
  expect answer("Five Spice 40g") == "40 g 11-14=40g"
  expect answer("Cola 2×six pack 330ml") == "3960 ml 5-16=2×six pack;17-22=330ml"
  expect answer("A dozen eggs") == "12 ct 2-12=dozen eggs"
  expect answer("Cola twenty four cans 330ml") == "loose_number 5-21=twenty four cans"
  expect answer("half a dozen eggs") == "loose_number 0-17=half a dozen eggs"
  expect answer("Cola two six packs 330ml") == "loose_number 9-18=six packs"
}

test "a pack's count may be spelled out" {
  expect verdict(
    each(
      "Gel 250ml Twin Pack",
      "Gel Twinpack 250ml",
      "Pack of two 250ml tubes",
      "Gel 250ml, two-pack",
      "Gel 250ml (Pack of Two)",
      "Gel Double Pack 2 x 250ml",
      "Backpack gel, packaged, 500ml",
    )
  ) == "500 ml"

  expect verdict("Towels, 12 Double Rolls") == "12 ct"
  expect verdict(
    each(
      "Cola 330ml twenty-four pack",
      "Cola 330ml pack of twenty four",
      "Two 16 oz bottles",
      "Gel 250ml packs of two",
      "Buns 50g, 2 dozen",
    )
  ) == "loose_number"
}

// Each word, and its digits.
fn count_words() -> List<(Text, Int)> {
  var words: List<(Text, Int)> = [("dozen", 12)]
  small = "two three four five six seven eight nine ten eleven twelve thirteen fourteen fifteen"
  for index, word in "{small} sixteen seventeen eighteen nineteen".words().list() {
    words.push((word, index + 2))
  }

  for index, word in "twenty thirty forty fifty sixty seventy eighty ninety".words().list() {
    words.push((word, 10 * (index + 2)))
  }

  words
}

// Returns the answer without its offsets, which depend on how long the count's text is.
fn quoted_answer(title: Str) -> Text {
  expect_well_formed_row(title)
  (head, spans) = answer(title).cut('=')
  texts = (spans else "").split(';').map(span => span.cut('=').1 else span)
  "{head.trim_end_chars(ascii_set("0123456789-"))}{texts.join(";")}"
}

// N stands for the count.
const count_places: List<Text> = "N cans|N-pack|Npack|N pk|N bars|N count|N bags|N can|N case|N‑pack|pack of N|Case of N|set-of-N|box of N|tray of N|box of N cans|2 x N tins|2×N pack|N boxes of 6 cans|N cans of 330ml|N packs x 34g|34g x N pack|pack of N x 34g|(2 boxes of N)|(cases of N)".split(
  '|'
).map(place => place)

test "a count in words gives the same answer as its digits, whatever is around it" (seed: u64) {
  var rng = random.new(seed)
  sizes = ["", "330ml", "34g", "34g each", "12 oz (340 g)", "2 pack", "500ml x 2"]

  // These lengthen a number.
  endings = odd_parts.filter(part => part is not "six" | "twenty" | "dozen")
  for (word, number) in count_words() {
    place = count_places[rng.below(count_places.size)]
    before = "{odd_parts[rng.below(odd_parts.size)].trim()} {sizes[rng.below(sizes.size)]} Cola"
    after = "{sizes[rng.below(sizes.size)]} {endings[rng.below(endings.size)].trim()}"
    spelled = if rng.below(2) == 0 { word.upper_ascii() } else { word }
    in_words = quoted_answer("{before} {place.replace("N", spelled)} {after}")
    in_digits = quoted_answer("{before} {place.replace("N", "{number}")} {after}")
    expect in_words.replace(spelled, "{number}") == in_digits
  }
}

test "a longer number in words never gets a total" {
  for (word, number) in count_words() {
    var numbers: List<Text> = [
      "{word} hundred",
      "{word} dozen",
      "a hundred and {word}",
      "{word} and a half",
    ]
    if number >= 20 { numbers.extend(["{word} one", "{word}-four", "{word}five"]) }
    for longer in numbers {
      for title in ["Cola {longer} cans 330ml", "Cola 330ml, case of {longer}"] {
        expect answer(title).starts_with("loose_number ")
      }
    }
  }

  for longer in [
    "half dozen", "half of a dozen", "one dozen", "baker's dozen", "1/2 dozen", "2 dozen",
    "one thousand",
  ] {
    for title in ["{longer} eggs", "Eggs, box of {longer}"] {
      expect answer(title).starts_with("loose_number ")
    }
  }
}

test "anywhere else, a number in words is a name" {
  for (word, _) in count_words() {
    for title in [
      "{word} Spice 40g",
      "40g Taste of {word}",
      "2 jars of {word} Spice 20g",
      "{word} - Pack of 2, 20g",
    ] {
      expect answer(title).starts_with("40 g ")
    }
  }

  expect answer(
    each(
      "Sweet Sixteen 40g",
      "Pack of 2 Thousand Island 20g",
      "Pack of two tennis balls 20g",
      "Pack of two Five Spice 20g",
      "Pack of two One A Day 20g",
      "All in One two tins 20g",
      "Half and Half cups 40g",
      "Often packs 40g",
    )
  ).starts_with("40 g ")
}

test "a longer number's span is all of it" {
  for longer in [
    "1.5 dozen", "1,5 dozen", "one hundred", "hundred and ten", "two twenty", "twenty ten",
    "hundred",
  ] {
    expect_answer("Fresh [{longer} eggs]", "loose_number")
  }

  expect_answer("Eggs, [box of two twenty]", "loose_number")
  expect_answer("Eggs, [box of hundred and ten]", "loose_number")

  // A numeral that's loose by itself is shown instead.
  expect_answer("Fresh [2] hundred eggs", "loose_number")
}

test "a number before a count isn't always part of it" {
  expect_answer("Model 2 [dozen eggs]", "12 ct")
  expect_answer("Model 2 a [dozen eggs]", "12 ct")
  expect_answer("[Pack of twenty] Ten Spice", "20 ct")
}

test verdict {
  "Gel 50ml, packs of two" => "loose_number"
  "Gel 50ml, packs of 2"   => "loose_number"
  "Rolls, 2 bags of six"   => "12 ct"
}

test "counted packs of a number in words are multiplied" {
  expect verdict("Gel {each("3", "3 mini", "3 double", "three")} packs of two") == "6 ct"
  expect verdict("Gel fifteen packs of two") == "30 ct"

  // Read as two phrases, these would be one count stated twice.
  expect verdict("Gel {each("2", "2 mini", "2 double", "two")} packs of two") == "4 ct"
}

test "a count in words that runs into an x is multiplied, as its digits are" {
  expect verdict("Gel 50ml, pack of {each("2", "two")}{each("x3", "x 3", "×3")}") == "300 ml"
  expect verdict("Cola, case of {each("15", "fifteen")}x330ml") == "4950 ml"

  // Nothing counts these packs.
  expect verdict("Gel 50ml packs of twox3") == "loose_number"
  expect verdict("Gel packs of twox3") == "no_quantity"
}

test "packs that nothing counts have no total, in words either" {
  expect_answer("Cola 330ml packs of [two]", "loose_number")
}

test "uncounted packs of any number in words go as its digits do, whatever follows" {
  packs = each("packs", "Packets", "mini packs")
  for (word, number) in words.number_words.filter(entry => 1 < entry.1 < 100) {
    for rest in ["", " Original", " mini cans", " Cola cans", "x3", " x 50g", ", 6 cans"] {
      for before in ["Cola", "Cola 330ml"] {
        title = "{before} {packs} of N{rest}"
        expect_verdict(title.replace("N", word), verdict(title.replace("N", "{number}")))
      }
    }
  }
}

test "only a number with a row in the vocabulary is in doubt where it isn't read" {
  expect_answer("Cola ten [330ml] cans", "loose_number")
  expect_answer("Cola eleven [330ml cans]", "330 ml")
}
