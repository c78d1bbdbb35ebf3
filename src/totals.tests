import ./counts { Level }

fn size(number: Str, unit: Unit, scope: Scope = :unstated) -> Measure {
  Measure { amount: numbers.parse(number, :decimals).times(unit.amount), unit, scope }
}

fn grams(number: Int) -> Total { Total { amount: number * Unit.gram.amount, kind: :weight } }
fn count(number: Amount, level: Level) -> Count { Count { number, level } }

test "counts alone are a number of items" {
  expect total([count(6, :container), count(4, :outer)], []) == Total { amount: 24, kind: :items }
  expect total([], []) fails :no_quantity
}

test "a size in two units is counted once, by its metric value" {
  expect total([], [size("12", :ounce), size("340", :gram)]) == grams(340)
  expect total([count(2, :container)], [size("0.5", :kilogram), size("500", :gram)]) == grams(1000)
  expect total([], [size("2.2", :pound), size("35", :ounce)]).amount == 35 * Unit.ounce.amount
}

test "sizes may differ by 3% between scales, and not at all within one" {
  expect total([], [size("100", :ounce), size("2749.903743125", :gram)]) succeeds
  expect total([], [size("100", :ounce), size("2749.903743124", :gram)]) fails :conflicting_sizes
  expect total([], [size("1", :kilogram), size("999", :gram)]) fails :conflicting_sizes
  expect total([], [size("500", :gram), size("500", :milliliter)]) fails :conflicting_sizes
}

test "two sizes conflict even if each is close to a third" {
  sizes = [size("1000", :gram), size("2.25", :pound), size("34.5", :ounce)]
  expect total([], sizes[..2]) succeeds
  expect total([], [sizes[0], sizes[2]]) succeeds
  expect total([], sizes) fails :conflicting_sizes
}

test "a total beside the size of each item has to match it" {
  four = [count(4, :container)]
  expect total(four, [size("400", :gram), size("100", :gram)]) == grams(400)
  expect total(four, [size("500", :gram), size("100", :gram)]) fails :conflicting_sizes
  expect total(four, [size("400", :gram, :whole_package)]) == grams(400)
  expect total(four, [size("400", :gram, :each_item), size("100", :gram)]) fails :conflicting_sizes
}

test "a size beside pieces has to say what it's of" {
  bags = [count(100, :piece)]
  expect total(bags, [size("250", :gram)]) fails :each_or_total
  expect total(bags, [size("250", :gram, :whole_package)]) == grams(250)
  expect total(bags, [size("2.5", :gram, :each_item)]) == grams(250)
  expect total(bags, [size("2.5", :gram), size("250", :gram)]) == grams(250)
  expect total(bags + [count(2, :outer)], [size("250", :gram, :each_item)]) fails :each_or_total
}

// Few values, so that generated sizes often agree.
type Near = Int where 0 <= it < 4

test "the order of counts and sizes doesn't matter" (
  stated: List<(Near, Level)>,
  sizes: List<(Near, Unit, Scope)>,
) {
  some_counts = stated.first_items(2).map(((n, level)) => count(n + 1, level))
  measures = sizes.first_items(3)
    .map(((n, unit, scope)) => { Measure { amount: [100, 102, 200, 400][n], unit, scope } })

  expect outcome(some_counts, measures) == outcome(some_counts.reversed(), measures.reversed())
}

fn outcome(stated: [Count], measures: [Measure]) -> Text {
  "{total(stated, measures)}" catch reason { "{reason}" }
}

test "the shortcuts agree with the lists, on sizes that are often close" (
  counted: (Near, Level, Bool, Bool),
  first: (Near, Unit, Scope),
  second: (Near, Unit, Scope),
) {
  stated = Count {
    number: counted.0 + 1,
    level: counted.1,
    is_multipack: counted.2,
    names_pieces: counted.3,
  }

  amounts = [100, 102, 200, Int.max_value()]
  a = Measure { amount: amounts[first.0], unit: first.1, scope: first.2 }
  b = Measure { amount: amounts[second.0], unit: second.1, scope: second.2 }
  expect "{of_count(stated)}" == outcome([stated], [])
  expect "{of_size(a)}" == outcome([], [a])
  expect ("{of_sizes(a, b)}" catch reason { "{reason}" }) == outcome([], [a, b])
  expect ("{of_count_and_size(stated, a)}" catch reason { "{reason}" }) == outcome([stated], [a])
}
