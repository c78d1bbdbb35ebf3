import ./answers { expect_answer, expect_verdict }

test "one pack's total isn't taken for all" {
  expect_answer("Tea [80 bags] [250g total] ([Pack of 2])", "each_or_total")
  expect_answer("Colgate [Total Net Wt 6 oz] ([Pack of 2])", "each_or_total")
  expect_answer("Tea [80 bags] ([Pack of 2]) [500g total]", "500 g")
  expect_answer("Beans [400g each], [1600g total] ([Pack of 4])", "1600 g")
  expect_answer("Tea [80 bags] [250g total] ([Pack of 1])", "250 g")
}

type Several = Int where 2 <= it <= 48
type Grams = Int where 1 <= it <= 999

fn outer_packs(packs: Several) -> List<Text> {
  ["Pack of N", "case of N", "set-of-N", "Qty: N", "xN"].map(text => text.replace("N", "{packs}"))
}

test "a total stands for the package only after its outer pack, or if one item's size bears it out" (
  packs: Several,
  grams: Grams,
) {
  all = "{packs * grams}g"
  for total in ["{all} total", "Total Net Wt. {all}", "{all} total weight", "Total: {all}"] {
    for outer in outer_packs(packs) + ["pack of {packs} tubes", "case of {packs} total"] {
      expect_verdict("Acme {total} ({outer})", "each_or_total")
      expect_verdict("Acme {total}, {outer}, {total}", "each_or_total")
      expect_verdict("Acme ({outer}), {total}", "{packs * grams} g")
      expect_verdict("Acme {grams}g, {total} ({outer})", "{packs * grams} g")
      expect_verdict("Acme {total} ({outer}), {grams}g each", "{packs * grams} g")
    }

    expect_verdict("Acme 80 bags, {total} (case of twelve)", "each_or_total")
    for count in ["Pack of 1", "{packs} cans", "box of {packs}", "pack of {packs} bags"] {
      expect_verdict("Acme {total} ({count})", "{packs * grams} g")
    }
  }
}

test "a pack of six sixes isn't taken for six" {
  expect_answer("Cola [6 x 330ml] ([Pack of 6])", "unclear_counts")
  expect_answer("Cola [330ml x 6] ([Pack of 6])", "unclear_counts")
  expect_answer("Cola [Pack of 6] ([6 x 330ml])", "1980 ml")
  expect_answer("Cola [330ml] [12 cans] ([pack of 12])", "3960 ml")
  expect_answer("Cola [6 x 330ml] ([Pack of 4])", "7920 ml")
}

test "an outer pack after a multiplied size multiplies it or has no total" (n: Several) {
  other = if n == 2 { 3 } else { n - 1 }
  for inner in ["{n} x 50ml", "50ml×{n}", "{n} cans * 50ml", "1 box of {n} x 50ml"] {
    for gap in [" (", ", Original, ", ", {n} cans, "] {
      for outer in outer_packs(n) { expect_verdict("Acme {inner}{gap}{outer}", "unclear_counts") }
      for outer in outer_packs(other) {
        expect_verdict("Acme {inner}{gap}{outer}", "{50 * n * other} ml")
      }
    }

    for repeat in ["Pack of {n} ({inner})", "{inner} ({n} pack)", "{inner}, pack of {n} cans"] {
      expect_verdict("Acme {repeat}", "{50 * n} ml")
    }
  }

  for apart in ["50ml cans x {n}", "1.7 oz (50ml) x{n}", "{n} x (50ml)"] {
    expect_verdict(apart, "{50 * n} ml")
    expect_verdict("{apart} (Pack of {n})", "unclear_counts")
  }

  expect_verdict("Acme {n} cans of 50ml (Pack of {n})", "{50 * n} ml")
  expect_verdict("Acme 1 x 50ml (Pack of 1)", "50 ml")
}

test "a choice of sizes has no total" {
  expect_answer("Rice [500g]/[1kg], [pack of 2]", "conflicting_sizes")
  expect_answer("Rice [4 x 100g]/[400g]", "400 g")
  expect_answer("Perfume [1.7 oz] / [50 ml], [pack of 2]", "100 ml")
}

test "sizes that a slash joins are one size, or marked, or in conflict" (n: Several, grams: Grams) {
  (one, all) = ("{grams}g", "{n * grams}g")
  for slash in ["/", " / ", "/ ", "  /", "./"] {
    for count in ["pack of {n}", "{n} tins", "{n} pack", "{n} bags"] {
      for choice in [[one, all], [all, one], ["{grams}000mg{slash}{one}", all]] {
        expect_verdict("Acme {choice.join(slash)}, {count}", "conflicting_sizes")
        expect_verdict("Acme {count}, {choice.join(slash)}", "conflicting_sizes")
      }

      // The larger size can't be both one item's and the total.
      for hint in ["(each)", "tins of beans"] {
        expect_verdict("Acme {count}, {one}{slash}{all} {hint}", "conflicting_sizes")
      }

      for marked in [
        [all, "{one} each"],
        [all, "{one} (each)"],
        [one, "{all} total"],
        ["total weight {all}", one],
      ] {
        expect_verdict("Acme {count}, {marked.join(slash)}", "{n * grams} g")
      }
    }

    expect_verdict("Acme {all}{slash}{n} x {one}", "{n * grams} g")
    expect_verdict("Acme 12 oz{slash}355ml, {n} cans", "{355 * n} ml")
    expect_verdict("Colgate Total 75ml{slash}{75 * n}ml, pack of {n}", "conflicting_sizes")
  }

  expect_verdict("Acme {all} ({one}), pack of {n}", "{n * grams} g")
}

test "conflicting sizes get no total when the count happens to match" {
  for title in [
    "Shampoo [500ml], Conditioner [250ml] ([Set of 2])",
    "Shampoo ([500ml]), Conditioner ([250ml]), [Set of 2]",
    "Coffee [500g]-[1kg] ([Pack of 2])",
    "Ham [1 lb], [8 oz] ([Pack of 2])",
  ] {
    expect_answer(title, "conflicting_sizes")
  }

  expect_answer("Juice [1 qt]. [8 fl. oz]. ([Pack of 4])", "conflicting_sizes", is_drink: true)

  expect_answer("Cola [6 cans] [330ml] ([1.98 L])", "1980 ml")
  expect_answer("Cola [330ml], [Pack of 6], [1.98L]", "1980 ml")
  expect_answer("Granola [6 bars] [1.49 oz], Net Wt [8.94 oz]", "253.4447367375 g")
  expect_answer("Beans [12 oz], [340 g] ([Pack of 2])", "680 g")
}

// Each way to state a size, once or in two units.
fn statements(grams: Int) -> List<Text> {
  ["{grams}g", "{grams}g ({grams}000mg)", "{grams}000 mg, {grams} g"]
}

test "two sizes that nothing relates are in conflict, whatever the count" (
  n: Several,
  grams: Grams,
  choice: u8,
) {
  ways = (statements(grams), statements(n * grams))
  (one, all) = (ways.0[choice % 3], ways.1[choice / 3 % 3])
  gaps = [" ", ", ", "-", " – ", ". ", "; ", " to ", ", Refill ", " Refill (", "), (", ", Net "]
  for gap in gaps[..] + [" Lightweight ", " Total Care, ", ", Colgate Total "] {
    for sizes in ["{one}{gap}{all}", "{all}{gap}{one}", "Net Wt {one}{gap}{all}"] {
      count = ["pack of N", "N tins", "N pack", "N bags"][choice / 9 % 4]
      for number in [n, n + 1] {
        counted = count.replace("N", "{number}")
        expect_verdict("Acme {sizes}, Original, {counted}", "conflicting_sizes")
        expect_verdict("Acme {counted}, Original, {sizes}", "conflicting_sizes")
      }
    }
  }

  // This count is inside one size, and not between the two.
  expect_verdict("Acme {all}, Refill {grams}g, {n} tins, {grams}000mg", "conflicting_sizes")
}

test "the larger of two sizes is the total if the title relates them, and it matches" (
  n: Several,
  grams: Grams,
  choice: u8,
) {
  // A mark or a link may be on either statement of a size.
  one = ["{grams}g", "{grams}000mg / {grams}g"][choice % 2]
  all = ["{n * grams}g", "{n * grams}g / {n * grams}000mg"][choice / 2 % 2]

  // # stands for the count.
  for related in [
    "# tins, {all}, {one} each",
    "# tins, {all}, each {one}",
    "# tins, {all}, {one} (each)",
    "# tins, {one}, Total: {all}",
    "# tins, {one}, total {all}",
    "{all}, # x {one}",
    "{all}, # tins of ({one})",
    "{all}, # tins x ({one})",
    "{all}, ({one}) x#",
    "{all}, ({one}) * # tins",
    "# tins, {one}, Net Wt. {all}",
    "# tins, Weight: {all}, {one}",
    "{one}, # tins, {all}",
    "{all} Original (Pack of #) Mini {one}",
    "# tins, {one} ({all})",
    "{all}.[ {one}], # tins",
  ] {
    expect_verdict("Acme {related.replace("#", "{n}")}", "{n * grams} g")
    expect_verdict("Acme {related.replace("#", "{n + 1}")}", "conflicting_sizes")
  }
}

test "a bare total relates two sizes only if it's the one word between them" {
  expect_answer("Cola [6 cans] [330ml], [total 1.98 L]", "1980 ml")
  expect_answer("Gel [75ml], Colgate [Total 150ml] ([Set of 2])", "conflicting_sizes")
}
