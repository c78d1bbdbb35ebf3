import ./answers { expect_answer, expect_verdict, verdict }
import ./words

test "a longer number's span is all of it" {
  for longer in [
    "1.5 dozen", "1,5 dozen", "one hundred", "hundred and ten", "two twenty", "twenty ten",
    "hundred",
  ] {
    expect_answer("Fresh [{longer} eggs]", "loose_number")
  }

  expect_answer("Eggs, [box of two twenty]", "loose_number")
  expect_answer("Eggs, [box of hundred and ten]", "loose_number")

  // A numeral that's loose by itself is shown instead.
  expect_answer("Fresh [2] hundred eggs", "loose_number")
}

test "a number before a count isn't always part of it" {
  expect_answer("Model 2 [dozen eggs]", "12 ct")
  expect_answer("Model 2 a [dozen eggs]", "12 ct")
  expect_answer("[Pack of twenty] Ten Spice", "20 ct")
}

test verdict {
  "Gel 50ml, packs of two" => "loose_number"
  "Gel 50ml, packs of 2"   => "loose_number"
  "Rolls, 2 bags of six"   => "12 ct"
}

test "counted packs of a number in words are multiplied" {
  expect verdict("Gel {each("3", "3 mini", "3 double", "three")} packs of two") == "6 ct"
  expect verdict("Gel fifteen packs of two") == "30 ct"

  // Read as two phrases, these would be one count stated twice.
  expect verdict("Gel {each("2", "2 mini", "2 double", "two")} packs of two") == "4 ct"
}

test "a count in words that runs into an x is multiplied, as its digits are" {
  expect verdict("Gel 50ml, pack of {each("2", "two")}{each("x3", "x 3", "×3")}") == "300 ml"
  expect verdict("Cola, case of {each("15", "fifteen")}x330ml") == "4950 ml"

  // Nothing counts these packs.
  expect verdict("Gel 50ml packs of twox3") == "loose_number"
  expect verdict("Gel packs of twox3") == "no_quantity"
}

test "packs that nothing counts have no total, in words either" {
  expect_answer("Cola 330ml packs of [two]", "loose_number")
}

test "uncounted packs of any number in words go as its digits do, whatever follows" {
  packs = each("packs", "Packets", "mini packs")
  for (word, number) in words.number_words.filter(entry => 1 < entry.1 < 100) {
    for rest in ["", " Original", " mini cans", " Cola cans", "x3", " x 50g", ", 6 cans"] {
      for before in ["Cola", "Cola 330ml"] {
        title = "{before} {packs} of N{rest}"
        expect_verdict(title.replace("N", word), verdict(title.replace("N", "{number}")))
      }
    }
  }
}

test "only a number with a row in the vocabulary is in doubt where it isn't read" {
  expect_answer("Cola ten [330ml] cans", "loose_number")
  expect_answer("Cola eleven [330ml cans]", "330 ml")
}
