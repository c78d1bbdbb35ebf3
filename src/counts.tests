import ./answers { expect_answer, expect_verdict }
import ./words

fn of(pairs: [(Int, Level)]) -> Items {
  items(pairs.map(((number, level)) => Count { number, level }))
}

test "an outer pack multiplies what's in it" {
  expect of([(6, :container), (4, :outer)]) == Items { number: 24, contents: :containers }
  expect of([(2, :outer), (100, :piece)]) == Items { number: 200, contents: :packs_of_pieces }
  expect of([(1, :piece), (6, :outer)]) == Items { number: 6, contents: :containers }
  expect of([(1, :container), (60, :piece)]) == Items { number: 60, contents: :packs_of_pieces }
}

test "a repeated count is counted once" {
  expect of([(12, :container), (12, each(Level.all))])
    == Items { number: 12, contents: :containers }
}

test "a stated total has to match" {
  expect of([(200, :overall)]) == Items { number: 200, contents: :pieces }
  expect of([(100, :piece), (2, :outer), (200, :overall)]).number == 200
  expect of([(100, :piece), (2, :outer), (300, :overall)]) fails :unclear_counts
}

test "counts that can't be combined go to review" {
  expect of([(6, :container), (12, :container)]) fails :conflicting_counts
  expect of([(1, :container), (2, :container)]) fails :conflicting_counts
  expect of([(2, :container), (100, :piece)]) fails :unclear_counts
  expect of([(1 << 32, :container), (1 << 31, :outer)]) fails :too_large
}

test "a count per box isn't lost" {
  expect_answer("Masks [10 boxes], [10 per box]", "unclear_counts")
  expect_answer("Masks [10/box], [10 boxes]/case", "unclear_counts")
  expect_answer("Gum [12 packs], [12 pieces] each", "unclear_counts")
  expect_answer("Cola [330ml], [6 packs], [6 cans] per pack", "unclear_counts")
  expect_answer("Kleenex 4 Boxes, [120] Tissues per Box", "loose_number")

  expect_answer("Masks [10 per box]", "10 ct")
  expect_answer("Cola [12 pack], [12 cans], [330ml each]", "3960 ml")
  expect_answer("Soup [400g], 90 calories per can", "400 g")
}

type Several = Int where 2 <= it <= 99

fn pack_word(choice: u8) -> Text {
  lines = words.vocabulary.filter(entry => {
    entry.0 is :pack | :case | :container | :containers(_) | :pieces(_)
  })

  listed = lines.flat_map(entry => entry.1.words().list())
  listed[Int(choice) % listed.size]
}

// Each way to say that what comes before is in every one of something.
fn ways_to_say_per(holder: Str) -> List<Text> {
  [" per ", " PER ", "-per-", ". per ", " (per ", "/", " / "].map(link => link + holder)
}

test "equal counts that per or each multiplies are never counted once" (n: Several, choice: u8) {
  inner = ["{n} ct", "{n} cans", "pack of {n}", "{n} x 5ml", "{n} x 5ml cans"][choice % 5]
  outer = ["{n} boxes", "Case of {n}", "{n}-pack", "{n} ct total"][choice / 5 % 4]
  var held: List<Text> = [
    "{n} per box",
    "{n}/Case",
    "{n} ct in each",
    "{n} per box total",
    "{n} ct Masks per box",
  ]
  for link in ways_to_say_per(pack_word(choice)) { held.push(inner + link) }
  for link in [" each", " ea.", " (each)", " each, 5ml", " each box"] {
    held.extend(["{n} ct{link}", "5ml x {n}{link}"])
  }

  for text in held {
    for title in ["{outer}, {text}", "{text}, {outer}", "{outer}, Acme 5ml, {text}"] {
      expect_verdict(title, "unclear_counts")
    }
  }

  // Such a title has no number of items, so it can't be priced by count either.
  expect_verdict("Gum {n} packs, {n} pieces each, 30g", "unclear_counts")
  expect_verdict("Gel twin pack, 2 per pack", "unclear_counts")
}

test "other equal counts are still one count, and per changes no other" (n: Several) {
  for rest in [
    ", 5ml each",
    " each 5ml",
    ", each can 5ml",
    " (each: 5ml)",
    " of 5ml each",
    ", 5ml per can",
    ", 5ml, each wrapped",
    " / Cola 5ml",
    " per day, 5ml",
  ] {
    expect_verdict("Cola {n} pack, {n} cans{rest}", "{5 * n} ml")
  }

  expect_verdict("Masks {n} per box, case of {n + 1}", "{n * (n + 1)} ct")
  expect_verdict("Masks 1 box, 1 per box, case of {n}", "{n} ct")
  expect_verdict("Masks {n} boxes of {n} per box", "{n * n} ct")
}

test "any number of unknown things per pack is counted or shown" (number: u16, choice: u8) {
  n = Int(number) + 1
  for link in ways_to_say_per(pack_word(choice)) {
    for things in ["[{n}] Tissues{link}", "Size [{n}]-Crêpes{link}", "2cm x [{n}] Photos{link}"] {
      for quantity in ["4 boxes", "50g", "twin pack"] {
        expect_answer("Acme {quantity}, Original {things}", "loose_number")
        expect_answer("Acme {things}, {quantity}", "loose_number")
      }
    }

    expect_verdict("Acme 4 boxes x {n} Tissues{link}", "{4 * n} ct")
    for other in ["Model {n} Tissues", "{n} kcal", "{n}% Cotton", "{n}XL Gloves"] {
      expect_verdict("Acme 4 boxes, Original {other}{link}", "4 ct")
    }
  }

  expect_verdict("Acme {n} Tissues per Box", "no_quantity")
  expect_verdict("Acme 4 boxes, Original {n} Tissues per Order", "4 ct")
}
