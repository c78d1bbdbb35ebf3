// Works out a title's unit price, or why it has none.
import ./bases { Bases, Basis }
import ./prices { Price }
import ./quantity { Outcome }
import ./totals { Total }
import ./units { Amount }

// In ten-thousandths, so it's from 0.0001 to 999,999,999.9999.
pub type UnitPrice = Int where 1 <= it < 1_000_000_000_0000

// `by_count` is the number of items, if the title has no total and was priced by that.
pub data Priced { unit_price: UnitPrice, basis: read Basis, by_count: Amount? }

// Each name is printed as it is.
pub type Problem = no_total | bad_price | out_of_range

pub type Quote = priced(Priced) | unpriced(Problem)

// `items` is what a title in `each_or_total` may be priced by. For any other, it's ignored.
pub fn quote(price_text: [u8], outcome: Outcome, items: Amount?, bases: Bases) -> Quote {
  by_count = if outcome == :review(:each_or_total) { items } else { none }
  total = match outcome {
    :total(stated) => stated
    :review(_) => Total { amount: by_count else return :unpriced(:no_total), kind: :items }
  }

  price = prices.parse(price_text) else return :unpriced(:bad_price)
  basis = bases.of_kind(total.kind)
  unit_price = divide(price, basis.amount, total.amount) else return :unpriced(:out_of_range)
  :priced(Priced { unit_price, basis, by_count })
}

// Returns one package's price, times the basis, over the total, or none if it's out of range.
fn divide(price: Price, basis: Amount, total: Amount) -> UnitPrice? {
  top = i128(price.cents) * 100 * basis
  bottom = i128(total) * price.packages
  UnitPrice.of(try Int.of((2 * top + bottom) / (2 * bottom)))
}
