// Checks priced rows against a slow model. It takes each title's row from a plain scan that never
// sees a price, and has its own way to read a price and to round. Keep those apart from the code's.
import random { Rng }
import ./bases { Bases }
import ./plain { plain_rows }
import ./rows { Batch }
import ./samples
import ./units { Kind }

// Returns the cents and how many packages they buy.
fn plain_price(bytes: [u8]) -> (Int, Int)? {
  text = try bytes.utf8()
  shape = text.chars.map(char => if char.is_digit() { "9" } else { "{char}" }).join("")
  for offer in ["", "9 for ", "99 for "] {
    for sign in ["", "$", "£", "€"] {
      for size in 1..=9 {
        for ending in ["", ".9", ",9", ".99", ",99"] {
          if shape != "{offer}{sign}{"9".repeat(size)}{ending}" { continue }
          start = offer.size + sign.size
          decimals = "{text[start + size..]}000"[1..3].to_int() else never
          cents = 100 * (text[start..start + size].to_int() else never) + decimals
          packages = if offer.is_empty() { 1 } else { text.cut(' ').0.to_int() else never }
          return if cents > 0 and (offer.is_empty() or packages > 1) {
            (cents, packages)
          } else {
            none
          }
        }
      }
    }
  }

  none
}

// Returns the three columns that follow a row's others.
fn plain_quote(price: [u8], columns: Str, bases: Bases) -> Text {
  [_, total, unit, ..] = columns.split('\t').list() else panic("{columns}")
  amount = total.to_int() else return "\t\tno_total"
  basis = bases.of_kind(Kind.all.first_where(kind => kind.smallest == unit) else never)
  (cents, packages) = plain_price(price) else return "\t\tbad_price"

  // The fifth decimal says which way to round.
  five_places = i128(cents) * 1000 * basis.amount / packages / amount
  rounded = five_places / 10 + Int(five_places % 10 >= 5)
  digits = "{rounded}".pad_start(5, '0')
  if rounded == 0 or digits.size > 13 { return "\t\tout_of_range" }
  "{digits[..digits.size - 4]}.{digits[digits.size - 4..]}\t{basis.text}\t"
}

fn plain_priced_rows(batch: Batch, bases: Bases) -> List<u8> {
  var out = List<u8>()
  for index, with_ending in batch.head.split_inclusive('\n') {
    without_newline = with_ending.strip_suffix("\n") else with_ending
    line = without_newline.strip_suffix("\r") else without_newline
    numbered = concat(["{batch.first_line + index}\t", line])
    (id, rest) = (if batch.has_ids { line } else { numbered[..] }).cut('\t')
    (price, title) = (rest else []).cut('\t')

    // This row's id is empty.
    alone = if title is some(bytes) { concat(["\t", bytes, "\r\n"]) } else { concat(["\n"]) }
    row = plain_rows(Batch { head: alone, first_line: 1, has_ids: true }).utf8_lossy()
    out.extend(concat([id, row.trim_suffix("\n"), "\t{plain_quote(price, row, bases)}\n"]))
  }

  out
}

// Some of these would change a title if they were read as part of it.
const odd_prices: List<Str> = [
  "",
  "0",
  "1,299",
  "2.",
  "2 x",
  "pack of",
  "model",
  "#",
  "six",
  "twin",
  "5g",
  "total",
  "AB-",
  "¥5",
  "1 for 2",
  "2 for",
  "999999999.99",
  "0.01",
  "a price that is longer than thirty-two bytes",
]

fn any_price(edit rng: Rng) -> Text {
  if rng.below(4) == 0 { return odd_prices[rng.below(odd_prices.size)] }
  offer = if rng.below(4) == 0 { "{rng.below(102)} for " } else { "" }
  whole = rng.below(Int(10).pow(1 + rng.below(10)))
  decimals = ["", ".{rng.below(100)}", ",{rng.below(100)}", ".0{rng.below(11)}"][rng.below(4)]
  "{offer}{["", "$", "£", "€"][rng.below(4)]}{whole}{decimals}"
}

// A few lines lack a tab.
fn priced_catalog(seed: u64, has_ids: Bool) -> List<u8> {
  var rng = random.new(seed), text = List<u8>()
  for title in samples.catalog(seed, 40, false).bytes.split_inclusive('\n') {
    for _ in 0..=Int(has_ids) {
      if rng.below(20) > 0 { text.extend("{any_price(edit rng)}\t") }
    }

    text.extend(title)
  }

  text
}

test "a price only adds its exact unit price to a title's row" (
  seed: u64,
  has_ids: Bool,
  piece_size: u8,
) {
  batch = Batch { head: priced_catalog(seed, has_ids), first_line: 990, has_ids }
  bases = Bases.parse(each("kg", "g,ml,1000ct", "1000gal,1000lb", "7oz,3floz,12ct")) else never
  expect rows.rows(batch, bases, 8 * Int(piece_size)).utf8_lossy()
    == plain_priced_rows(batch, bases).utf8_lossy()
}

test "any bytes give a priced row for each line" (lines: List<u8>, price: List<u8>, has_ids: Bool) {
  batch = Batch { head: concat([lines, "\n7\t", price, "\t5g"]), first_line: 1, has_ids }
  expect rows.rows(batch, Bases.new()) == plain_priced_rows(batch, Bases.new())
}

test "a price in another encoding is bad, and its title is still read" {
  batch = Batch {
    head: concat([[0xa3], "2\t4 ct\n2\t", [0xd7], "4 ct"]),
    first_line: 1,
    has_ids: false,
  }

  expect rows.rows(batch, Bases.new()).utf8_lossy()
    == "1\t4\titem\t4 ct\t\t0-4=4 ct\t\t\tbad_price\n2\t\t\t\tnot_utf8\t\t\t\tno_total\n"
}
