import ./answers { expect_answer }

fn of(pairs: [(Int, Level)]) -> Items {
  items(pairs.map(((number, level)) => Count { number, level }))
}

test "an outer pack multiplies what's in it" {
  expect of([(6, :container), (4, :outer)]) == Items { number: 24, contents: :containers }
  expect of([(2, :outer), (100, :piece)]) == Items { number: 200, contents: :packs_of_pieces }
  expect of([(1, :piece), (6, :outer)]) == Items { number: 6, contents: :containers }
  expect of([(1, :container), (60, :piece)]) == Items { number: 60, contents: :packs_of_pieces }
}

test "a repeated count is counted once" {
  expect of([(12, :container), (12, each(Level.all))])
    == Items { number: 12, contents: :containers }
}

test "a stated total has to match" {
  expect of([(200, :overall)]) == Items { number: 200, contents: :pieces }
  expect of([(100, :piece), (2, :outer), (200, :overall)]).number == 200
  expect of([(100, :piece), (2, :outer), (300, :overall)]) fails :unclear_counts
}

test "counts that can't be combined go to review" {
  expect of([(6, :container), (12, :container)]) fails :conflicting_counts
  expect of([(1, :container), (2, :container)]) fails :conflicting_counts
  expect of([(2, :container), (100, :piece)]) fails :unclear_counts
  expect of([(1 << 32, :container), (1 << 31, :outer)]) fails :too_large
}

test "a count per box isn't lost" {
  expect_answer("Masks [10 boxes], [10 per box]", "unclear_counts")
  expect_answer("Masks [10/box], [10 boxes]/case", "unclear_counts")
  expect_answer("Gum [12 packs], [12 pieces] each", "unclear_counts")
  expect_answer("Cola [330ml], [6 packs], [6 cans] per pack", "unclear_counts")
  expect_answer("Kleenex 4 Boxes, [120] Tissues per Box", "loose_number")

  expect_answer("Masks [10 per box]", "10 ct")
  expect_answer("Cola [12 pack], [12 cans], [330ml each]", "3960 ml")
  expect_answer("Soup [400g], 90 calories per can", "400 g")
}
