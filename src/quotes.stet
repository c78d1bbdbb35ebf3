// Works out a title's unit price, or why it has none.
import ./bases { Bases, Basis }
import ./prices { Price }
import ./quantity { Outcome }
import ./totals { Total }
import ./units { Amount }

// In ten-thousandths, so it's from 0.0001 to 999,999,999.9999.
pub type UnitPrice = Int where 1 <= it < 1_000_000_000_0000

// `by_count` is the number of items, if the title has no total and was priced by that.
pub data Priced { unit_price: UnitPrice, basis: read Basis, by_count: Amount? }

// Each name is printed as it is.
pub type Problem = no_total | bad_price | out_of_range

pub type Quote = priced(Priced) | unpriced(Problem)

// Whether the exact unit price, in ten-thousandths, is at least `number` less a half.
spec fn reaches(price: Price, basis: Int, total: Int, number: Int) -> Bool {
  2 * 10_000 * price.cents * basis >= (2 * number - 1) * 100 * price.packages * total
}

// Whether it rounds to `number`, with an exact half going up.
spec fn rounds_to(price: Price, basis: Int, total: Int, number: Int) -> Bool {
  reaches(price, basis, total, number) and not reaches(price, basis, total, number + 1)
}

spec fn is_in_range(price: Price, basis: Int, total: Int) -> Bool {
  reaches(price, basis, total, 1) and not reaches(price, basis, total, 1_000_000_000 * 10_000)
}

// Whether it's the right answer for a title with this total, or this number of items.
spec fn is_quote_of(answer: Quote, price: Price?, basis: Basis, total: Int) -> Bool {
  paid = price else return answer is :unpriced(:bad_price)
  if not is_in_range(paid, basis.amount, total) { return answer is :unpriced(:out_of_range) }

  answer is :priced(priced)
    and priced.basis == basis
    and rounds_to(paid, basis.amount, total, priced.unit_price)
}

// `items` is what a title in `each_or_total` may be priced by. For any other, it's ignored.
pub fn quote(price_text: [u8], outcome: Outcome, items: Amount?, bases: Bases) -> Quote {
  claim match (outcome, items) {
    (:total(all), _) =>
      is_quote_of(result, prices.parse(price_text), bases.of_kind(all.kind), all.amount)
    (:review(:each_or_total), some(count)) =>
      is_quote_of(result, prices.parse(price_text), bases.of_kind(:items), count)
    else => result is :unpriced(:no_total)
  }

  // A title in review is never priced by weight or volume, and its note always gives the count.
  claim if result is :priced(priced) {
    match outcome {
      :total(all) => priced.basis.kind == all.kind and priced.by_count is none
      :review(_) => priced.basis.kind == :items and items is not none and priced.by_count == items
    }
  }

  by_count = if outcome == :review(:each_or_total) { items } else { none }
  total = match outcome {
    :total(stated) => stated
    :review(_) => Total { amount: by_count else return :unpriced(:no_total), kind: :items }
  }

  price = prices.parse(price_text) else return :unpriced(:bad_price)
  basis = bases.of_kind(total.kind)
  unit_price = divide(price, basis.amount, total.amount) else return :unpriced(:out_of_range)
  :priced(Priced { unit_price, basis, by_count })
}

// Returns one package's price, times the basis, over the total, or none if it's out of range.
fn divide(price: Price, basis: Amount, total: Amount) -> UnitPrice? {
  claim (result is not none) == is_in_range(price, basis, total)
  claim if result is some(number) { rounds_to(price, basis, total, number) }
  claim never panics

  top = i128(price.cents) * 100 * basis
  bottom = i128(total) * price.packages
  UnitPrice.of(try Int.of((2 * top + bottom) / (2 * bottom)))
}
