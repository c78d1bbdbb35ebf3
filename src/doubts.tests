import ./answers { expect_answer }

test "of several doubts in a title, the first in a fixed order is shown" {
  expect_answer("[12] Cola 330ml, 65p x 24", "loose_number")
  expect_answer("15 Wipes, packs of [2] (80 ct)", "loose_number")
  expect_answer("Gel [twin pack x 2], Cola 65p x 24", "unclear_counts")
  expect_answer("Beans 65p x 24, 4 tins 400g + [1] free", "loose_number")
  expect_answer("Cola 330ml x six, 65p x [24]", "loose_number")
}

// One for each step of `Doubts.settle` but the first, which needs a size, in their order.
const waiting: List<(Str, Str)> = [
  ("packs of [2]", "loose_number"),
  ("[twin pack x 2]", "unclear_counts"),
  ("Cola [1000] trays of 2 ct", "loose_number"),
  ("Cola 65p x [24]", "loose_number"),
  ("Cola x [six]", "loose_number"),
]

fn unmarked(text: Str) -> Text { text.replace("[", "").replace("]", "") }

test "which of two waiting doubts is shown doesn't depend on where they are" {
  for at, (shown, reason) in waiting {
    expect_answer("[12] Cola 5ml; {unmarked(shown)}", "loose_number")
    for (hidden, _) in waiting[at + 1..] {
      expect_answer("Acme 2 ct; {shown}; {unmarked(hidden)}", reason)
      expect_answer("Acme 2 ct; {unmarked(hidden)}; {shown}", reason)
    }
  }
}

test "a doubt that's raised at once comes before any that waits" {
  for (hidden, _) in waiting {
    expect_answer("12 Cola 5ml; {unmarked(hidden)}; Beef [500]-600g; Rice 1.000 g", "loose_number")
    expect_answer(
      "12 Cola 5ml; {unmarked(hidden)}; Rice [1.000 g]; Beef 500-600g",
      "unclear_number",
    )
  }
}

test "a hyphen after capitals puts a pack word's count in doubt, but not a lone x's" {
  expect_answer("Filter GM-[12 pcs]", "loose_number")
  expect_answer("Filter GM-[12 x]", "12 ct")
}
