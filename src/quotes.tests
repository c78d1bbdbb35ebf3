import ./review { Reason }
import ./units { Kind, Unit }

// Returns the unit price in ten-thousandths and its basis, or the problem.
fn quoted(price: Str, outcome: Outcome, items: Amount? = none) -> Text {
  bases = Bases.new()
  match quote(price, outcome, items, bases) {
    :priced(priced) => "{priced.unit_price}/{priced.basis.text}"
    :unpriced(problem) => problem.name
  }
}

fn total(amount: Amount, kind: Kind) -> Outcome { :total(Total { amount, kind }) }

test "a price is per kilogram, liter or item" {
  expect quoted("4.99", total(18 * Unit.ounce.amount, :weight)) == "97787/kg"
  expect quoted("7.92", total(3960 * Unit.milliliter.amount, :volume)) == "20000/l"
  expect quoted("21.49", total(81, :items)) == "2653/ct"
}

test "an offer's price for one package isn't rounded first" {
  expect quoted("3 for 10.00", total(500 * Unit.gram.amount, :weight)) == "66667/kg"
}

test "an exact half goes up" {
  expect quoted("1.01", total(8, :items)) == "1263/ct"
  expect quoted("0.01", total(200, :items)) == "1/ct"

  // A float can't tell these three totals apart.
  half = 200 * Unit.kilogram.amount
  expect quoted("0.03", total(half + each(-1, 0), :weight)) == "2/kg"
  expect quoted("0.03", total(half + 1, :weight)) == "1/kg"
}

test "the range is of the rounded price" {
  expect quoted("0.01", total(201, :items)) == "out_of_range"
  expect quoted("999999999.99", total(1, :items)) == "9999999999900/ct"
  expect quoted("500000000", total(500 * Unit.gram.amount, :weight)) == "out_of_range"
  expect quoted("1", total(1_000_000, :weight)) == "out_of_range"

  // 999,999,999.99995 and just below it
  (price, top) = (Price { cents: 1 }, 2 * 1_000_000_000_0000 - 1)
  expect divide(price, top, 200) is none
  expect divide(price, top * 1000 - 1, 200_000) == 9_999_999_999_999
}

test "the extremes don't overflow" {
  price = Price { cents: 99_999_999_999, packages: 99 }
  expect divide(price, Int.max_value(), Int.max_value()) == 101_010_101_009
  expect divide(price, Int.max_value(), 1) is none
  expect divide(price, 1, Int.max_value()) is none
}

test "no total comes before a bad price, and that before the range" {
  expect quoted(each("2.50", "free"), :review(:conflicting_sizes)) == "no_total"
  expect quoted("0", total(1, :weight)) == "bad_price"
}

test "only each_or_total is priced by count" (reason: Reason) {
  expect quoted("3.20", :review(reason), 80)
    == if reason == :each_or_total { "400/ct" } else { "no_total" }
  expect quoted("3.20", :review(reason)) == "no_total"
  expect quoted("3.20", total(Unit.kilogram.amount, :weight), 80) == "32000/kg"
}
