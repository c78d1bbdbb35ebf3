// Checks priced rows against a slow model. It takes each title's row from a plain scan that never
// sees a price, and has its own way to read a price and to round. Keep those apart from the code's.
import random { Rng }
import ./bases { Bases }
import ./plain { PlainScan, plain_rows }
import ./quantity { Judge }
import ./rows { Batch, Settings }
import ./samples
import ./title { Cursor, Title }
import ./units { Kind }

// Returns the cents and how many packages they buy.
fn plain_price(bytes: [u8]) -> (Int, Int)? {
  text = try bytes.utf8()
  shape = text.chars.map(char => if char.is_digit() { "9" } else { "{char}" }).join("")
  for offer in ["", "9 for ", "99 for "] {
    for sign in ["", "$", "£", "€"] {
      for size in 1..=9 {
        for ending in ["", ".9", ",9", ".99", ",99"] {
          if shape != "{offer}{sign}{"9".repeat(size)}{ending}" { continue }
          start = offer.size + sign.size
          decimals = "{text[start + size..]}000"[1..3].to_int() else never
          cents = 100 * (text[start..start + size].to_int() else never) + decimals
          packages = if offer.is_empty() { 1 } else { text.cut(' ').0.to_int() else never }
          return if cents > 0 and (offer.is_empty() or packages > 1) {
            (cents, packages)
          } else {
            none
          }
        }
      }
    }
  }

  none
}

// This shares the rules for counts, so the last tests here check those against answers of their
// own.
fn plain_items(text: [u8]) -> Int? {
  scan = PlainScan.new(text)
  var judge = Judge.new(finds_items: true), cursor = Cursor.new(scan), spare = PlainScan.new("")
  title = Title { scan, original: text, start: 0, end: text.size }
  judge.decide(title, edit cursor, edit spare).items
}

// Returns the three columns that follow a row's others.
fn plain_quote(price: [u8], title: [u8], columns: Str, bases: Bases) -> Text {
  [_, total, unit, _, reason, _] = columns.split('\t').list() else panic("{columns}")
  is_by_count = reason == "each_or_total"
  amount =
    (if is_by_count { plain_items(title) } else { total.to_int() }) else return "\t\tno_total"
  basis = bases.of_kind(Kind.all.first_where(kind => kind.smallest == unit) else :items)
  (cents, packages) = plain_price(price) else return "\t\tbad_price"

  // The fifth decimal says which way to round.
  five_places = i128(cents) * 1000 * basis.amount / packages / amount
  rounded = five_places / 10 + Int(five_places % 10 >= 5)
  digits = "{rounded}".pad_start(5, '0')
  if rounded == 0 or digits.size > 13 { return "\t\tout_of_range" }
  note = if is_by_count { "{amount} ct" } else { "" }
  "{digits[..digits.size - 4]}.{digits[digits.size - 4..]}\t{basis.text}\t{note}"
}

fn plain_priced_rows(batch: Batch, settings: Settings) -> List<u8> {
  bases = settings.bases else panic("the rows have no prices")
  var out = List<u8>()
  for index, with_ending in batch.head.split_inclusive('\n') {
    without_newline = with_ending.strip_suffix("\n") else with_ending
    line = without_newline.strip_suffix("\r") else without_newline
    numbered = concat(["{batch.first_line + index}\t", line])
    (id, rest) = (if settings.has_ids { line } else { numbered[..] }).cut('\t')
    (price, title) = (rest else []).cut('\t')

    // This row's id is empty.
    alone = if title is some(bytes) { concat(["\t", bytes, "\r\n"]) } else { concat(["\n"]) }
    row = plain_rows(Batch { head: alone }, Settings { has_ids: true }).utf8_lossy()
    out.extend(concat([
      id,
      row.trim_suffix("\n"),
      "\t{plain_quote(price, title else [], row, bases)}\n",
    ]))
  }

  out
}

// Some of these would change a title if they were read as part of it.
const odd_prices: List<Str> = [
  "",
  "0",
  "1,299",
  "2.",
  "2 x",
  "pack of",
  "model",
  "#",
  "six",
  "twin",
  "5g",
  "total",
  "AB-",
  "¥5",
  "1 for 2",
  "2 for",
  "999999999.99",
  "0.01",
  "a price that is longer than thirty-two bytes",
]

fn any_price(edit rng: Rng) -> Text {
  if rng.below(4) == 0 { return odd_prices[rng.below(odd_prices.size)] }
  offer = if rng.below(4) == 0 { "{rng.below(102)} for " } else { "" }
  whole = rng.below(Int(10).pow(1 + rng.below(10)))
  decimals = ["", ".{rng.below(100)}", ",{rng.below(100)}", ".0{rng.below(11)}"][rng.below(4)]
  "{offer}{["", "$", "£", "€"][rng.below(4)]}{whole}{decimals}"
}

// A few lines lack a tab.
fn priced_catalog(seed: u64, has_ids: Bool) -> List<u8> {
  var rng = random.new(seed), text = List<u8>()
  for title in samples.catalog(seed, 40, false).bytes.split_inclusive('\n') {
    for _ in 0..=Int(has_ids) {
      if rng.below(20) > 0 { text.extend("{any_price(edit rng)}\t") }
    }

    text.extend(title)
  }

  text
}

test "a price only adds its exact unit price to a title's row" (
  seed: u64,
  has_ids: Bool,
  piece_size: u8,
) {
  batch = Batch { head: priced_catalog(seed, has_ids), first_line: 990 }
  bases = Bases.parse(each("kg", "g,ml,1000ct", "1000gal,1000lb", "7oz,3floz,12ct")) else never
  settings = Settings { has_ids, bases }
  expect rows.rows(batch, settings, piece_size: 8 * Int(piece_size)).utf8_lossy()
    == plain_priced_rows(batch, settings).utf8_lossy()
}

fn priced() -> Settings { Settings { bases: Bases.new() } }

test "any bytes give a priced row for each line" (lines: List<u8>, price: List<u8>, has_ids: Bool) {
  batch = Batch { head: concat([lines, "\n7\t", price, "\t5g"]) }
  settings = Settings { ..priced(), has_ids }
  expect rows.rows(batch, settings) == plain_priced_rows(batch, settings)
}

test "a price in another encoding is bad, and its title is still read" {
  batch = Batch { head: concat([[0xa3], "2\t4 ct\n2\t", [0xd7], "4 ct"]) }
  expect rows.rows(batch, priced()).utf8_lossy()
    == "1\t4\titem\t4 ct\t\t0-4=4 ct\t\t\tbad_price\n2\t\t\t\tnot_utf8\t\t\t\tno_total\n"
}

// Checks the note of a title in each_or_total, after another that's priced by count.
fn expect_note(title: Str, note: Str) {
  batch = Batch { head: "9\tTea 7 bags 250g\n9\t{title}".bytes }
  output = rows.rows(batch, priced()).utf8_lossy()
  expect output == plain_priced_rows(batch, priced()).utf8_lossy()

  columns = output.lines()[1].split('\t').list()
  expect (title, columns[1], columns[4], columns[8]) == (title, "", "each_or_total", note)
}

type Several = Int where 2 <= it <= 99

test "a title in each_or_total is priced by all that its counts give" (inner: Several) {
  outer = inner + 1
  for size in ["250g", "12 oz (340 g)"] {
    for (counts, items) in [
      ("{inner} bags S", inner),
      ("S, {inner} pack", inner),
      ("{inner} pack S, {inner} bars", inner),
      ("{inner} bags S (Pack of {outer})", inner * outer),
      ("{outer} x {inner} bags S", inner * outer),
      ("fifteen bags S, case of {outer + 15}", 15 * (outer + 15)),
      ("twin pack S", 2),
    ] {
      expect_note("Acme {counts.replace("S", size)}", "{items} ct")
    }
  }

  expect_note("Tea {inner} bags, 1 x 250g", "{inner} ct")
  expect_note("Tea {inner} bags 250g total (Pack of {outer})", "{inner * outer} ct")
  expect_note("Colgate Total Net Wt 6 oz (Pack of {outer})", "{outer} ct")
  expect_note("Soda {inner} cans, 2 l (total)", "{inner} ct")
  expect_note("Zinc 500mg, {inner} tablets, 90g", "{inner} ct")
}

test "a title that another reason fits too isn't priced by count" {
  for count in ["4 pack", "four pack", "fifteen bags"] {
    expect_note("Shampoo 250g, Conditioner 250g, {count}", "no_total")
    expect_note("{count} Shampoo 250g, Conditioner 250g", "no_total")
  }

  // These may be 16 bars.
  expect_note(
    "Twirl {each("(34g) x 4 pack", "4 pack x (34g)", "four pack x (34g)")}, case of 4",
    "no_total",
  )
  expect_note("Twirl (34g) x 4 pack, case of 3", "12 ct")
}

test "a price by count can be bad or out of range" {
  batch = Batch { head: "0\t500 bags 5g\n0.01\t500 bags 5g".bytes }
  columns = "\t\t\t\teach_or_total\t0-8=500 bags;9-11=5g\t\t\t"
  expect rows.rows(batch, priced()).utf8_lossy() == "1{columns}bad_price\n2{columns}out_of_range\n"
}
