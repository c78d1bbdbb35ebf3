import ./answers { expect_answer, expect_verdict, verdict }
import ./phrases { Reader }
import ./samples
import ./scan { Masks }
import ./title { Cursor }

test "up to two phrases are combined as any number would be" (seed: u64) {
  var scratch = Scratch.new()
  for text in samples.catalog(seed, 60, false).lines() {
    scan = Masks.new(text)
    title = Title { scan, original: text, start: 0, end: text.size }
    var reader = Reader.new(), cursor = Cursor.new(scan)
    reader.read(title, title.cues(edit cursor), edit cursor) catch _ { continue }

    expected = by_lists(title, reader.found, Scratch.new())
    outcome = Outcome.total(combine(title, edit reader.found, edit scratch)) catch reason {
      :review(reason)
    }

    expect (outcome, reader.found) == expected
  }
}

test "one box's size isn't multiplied by the pieces in it" {
  expect verdict("Tea 80 bags, 1 x 250g") == "each_or_total"
  expect verdict("Tea 250g x 1, 80 bags total") == "each_or_total"
}

type Pieces = Int where 2 <= it <= 999

test "a size that an x ties to one package is never multiplied by more" (pieces: Pieces) {
  for one in ["1 x 250g", "250g x 1", "1 tin of 250g", "1 pack x 250g", "1 x 250ml"] {
    for count in ["{pieces} bags", "box of {pieces}", "{pieces} ct total", "{pieces} cans total"] {
      expect verdict("Tea {count}, {one}") == "each_or_total"
      expect verdict("Tea {one}, {count}") == "each_or_total"
    }

    expect verdict("Tea {one}, pack of {pieces}").starts_with("{250 * pieces} ")
  }
}

test "two products of one size aren't taken for one" {
  expect_answer("Shampoo [250ml], Conditioner [250ml]", "bundle")
  expect_answer("Shampoo [250ml] w/ [250ml] Conditioner", "bundle")
  expect_answer("Cola [6 x 330ml], Fanta [6 x 330ml]", "bundle")
  expect_answer("Rice [500g], Net Wt [500g]", "500 g")
  expect_answer("Cola [330ml] Original [24 x 330ml]", "7920 ml")
  expect_answer("Beans [12 oz] Original [340 g]", "340 g")
}

type Milliliters = Int where 1 <= it <= 999

test "a size that's stated again after a name is another product's" (ml: Milliliters) {
  (one, in_other_unit) = ("{ml}ml", "{ml / 10}.{ml % 10}cl")
  multiplied = ["6 x {one}", "{one}*6", "2 packs of 3 × {one}", "{one} cans x 6", "({one}) x6"]
  for name in [", Conditioner ", " (Crème) ", " B12, ", " Net Wt Refill Size: "] {
    expect_verdict("Acme {one}{name}{ml}.0 Millilitres", "bundle")
    expect_verdict("Acme {one} ({in_other_unit}){name}{in_other_unit}, 2 tubs, {one}", "bundle")
    expect_verdict("Acme {one}{name}6 cans of {one}", "bundle")
    expect_verdict("Acme {one}{name}{in_other_unit}", "{ml} ml")
    expect_verdict("Acme {in_other_unit}{name}{one} ({one})", "{ml} ml")
    for six in multiplied {
      expect_verdict("Acme {six}{name}{six}", "bundle")
      expect_verdict("Acme {six}{name}{one}", "{6 * ml} ml")
      expect_verdict("Acme {one}{name}{six}", "{6 * ml} ml")
    }
  }

  for gap in [" ", ", Net Volume: ", " / ", " Twinpack, Size "] {
    expect_verdict("Acme {one}{gap}{one}", "{if gap.contains("Twin") { 2 * ml } else { ml }} ml")
  }
}

test "sizes and counts are combined, or shown if they disagree" {
  expect_answer("Rice [1 lb] ([440 g])", "440 g")
  expect_answer("Rice [1 lb] ([439 g])", "conflicting_sizes")
  expect_answer("Rice [1 kg] ([999 g])", "conflicting_sizes")
  expect_answer("Milk [1 gallon], [128 oz]", "3785.411784 ml")
  expect_answer("Cola [6 pack], [12 pack]", "conflicting_counts")
  expect_answer("Wipes [2 pack], [100 count]", "unclear_counts")
  expect_answer("Vitamin C 500mg [60 tablets] ([Pack of 2])", "120 ct")
  expect_answer("Saffron [500mg], [2 jars]", "1 g")
}

test "counts multiply sizes" {
  expect verdict("2 x 6 cans, 330ml, model 500") == "3960 ml"
  expect verdict("Cola 6 x 330ml (Pack of 4)") == "7920 ml"
  expect verdict("Beans 12 oz (340 g), Pack of 3") == "1020 g"
  expect verdict("Cola 330ml cans x 12") == "3960 ml"
  expect verdict("Wipes 100 Count (Pack of 2)") == "200 ct"
}

test "ounces are fluid beside a volume, and a weight otherwise" {
  expect verdict("Cola 12 oz (355 ml), 6 pack") == "2130 ml"
  expect verdict("Milk 1 gallon, 128 oz") == "3785.411784 ml"
  expect verdict("Beans 12 oz") == "340.1942775 g"
  expect verdict("Honey 12 oz, 340 g, 240 ml") == "conflicting_sizes"
}

test "milligrams beside pieces are a dose" {
  expect verdict("Vitamin C 500mg, 60 tablets") == "60 ct"
  expect verdict("Vitamin C 60 tablets x 500mg") == "60 ct"
  expect verdict("Vitamin C 500mg 60 tablets (Pack of 2)") == "120 ct"
  expect verdict("Saffron 500mg, 2 jars") == "1 g"
  expect verdict("Saffron 500mg, 2 pack") == "each_or_total"
}
