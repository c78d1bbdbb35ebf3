// Reads a price, such as "$2.50" or "3 for 10.00".

pub type Cents = Int where 1 <= it <= 999_999_999_99
pub type Packages = Int where 1 <= it <= 99

// What this many packages cost together.
pub data Price { cents: Cents, packages: Packages = 1 }

// Returns none for a bad price.
pub fn parse(text: [u8]) -> Price? {
  (first, rest) = text.cut(' ')
  offer = rest else return Price { cents: try amount(text) }
  packages = try digits(first, 2)
  if packages < 2 { return none }
  Price { cents: try amount(try offer.strip_prefix("for ")), packages: try Packages.of(packages) }
}

fn amount(text: [u8]) -> Cents? {
  number = text.strip_prefix("$") else text.strip_prefix("£") else text.strip_prefix("€") else text
  mark = number.find_where(byte => byte is '.' | ',') else number.size
  whole = try digits(number[..mark], 9)
  if mark == number.size { return Cents.of(100 * whole) }

  decimals = number[mark + 1..]
  part = try digits(decimals, 2)
  Cents.of(100 * whole + if decimals.size == 1 { 10 * part } else { part })
}

// Reads from one digit up to `most` of them.
fn digits(text: [u8], most: Size) -> Int? {
  if text.size <= most { text.parse_digits(10) } else { none }
}
