import random
import ./answers { answer, expect_well_formed_row }
import ./fold
import ./plain { plain_rows }
import ./samples { odd_parts }

fn rows_of(lines: [u8], has_ids: Bool = false) -> Text {
  rows(Batch { head: lines }, Settings { has_ids }).into_text() else panic("the rows aren't UTF-8")
}

test "a row has the total and its spans, or a reason" {
  expect rows_of("2 x 6 cans, 330ml, model 500\n\n500g 750g\r\nEggs 12 ct") == """
    1\t3960000000000000\tfL\t3960 ml\t\t0-10=2 x 6 cans;12-17=330ml
    2\t\t\t\tno_quantity\t
    3\t\t\t\tconflicting_sizes\t0-4=500g;5-9=750g
    4\t12\titem\t12 ct\t\t5-10=12 ct

    """
}

test "an id is copied, and never read as part of the title" {
  expect rows_of("6 x\t1 oz\n500g\n\t2 pk\n", true) == """
    6 x\t28349523125000\tpg\t28.349523125 g\t\t0-4=1 oz
    500g\t\t\t\tno_title\t
    \t2\titem\t2 ct\t\t0-4=2 pk

    """
}

test "a title in another encoding goes to review, and its neighbors don't" {
  lines = concat(["6 ", [0xd7], " 330ml\n1 ct\n"])
  expect rows_of(lines) == "1\t\t\t\tnot_utf8\t\n2\t1\titem\t1 ct\t\t0-4=1 ct\n"
}

fn any_lines(seed: u64) -> Text {
  var rng = random.new(seed), text = ""
  for _ in 0..30 {
    for _ in 0..rng.below(9) {
      if rng.below(2) == 0 { text.add(odd_parts[rng.below(8)]) }
      text.add(
        " ".repeat(rng.below(2)) + odd_parts[rng.below(odd_parts.size)] + " ".repeat(rng.below(2))
      )
    }

    text.push('\n')
  }

  text
}

fn expect_plain_rows(batch: Batch, settings: Settings, piece_size: Size = piece_bytes) {
  (fast, slow) = (rows(batch, settings, piece_size), plain_rows(batch, settings))
  (fast_rows, slow_rows) = (fast.lines(), slow.lines())
  for index, row in slow_rows { expect fast_rows[index].utf8_lossy() == row.utf8_lossy() }
  expect fast == slow
}

test "totals and spans agree with a plain scan" (seed: u64, has_ids: Bool) {
  batch = Batch { head: any_lines(seed).bytes }
  expect_plain_rows(batch, Settings { has_ids })
}

test "everyday titles, and ones that are nearly so, agree with a plain scan" (
  seed: u64,
  has_ids: Bool,
) {
  batch = Batch { head: samples.catalog(seed, 60, has_ids).bytes }
  expect_plain_rows(batch, Settings { has_ids })
}

// Stretches of lines that leave very different things behind in the masks and lists.
fn uneven_lines(seed: u64, least_size: Size, has_ids: Bool) -> List<u8> {
  var rng = random.new(seed), text = List<u8>()
  id = if has_ids { "#7 six\t" } else { "" }
  while text.size < least_size {
    times = 1 + rng.below(60)
    match rng.below(10) {
      0 => text.extend("\n".repeat(times))
      1 => text.extend("{id}{"Plain words ".repeat(times)}\n")
      2 => text.extend("{id}{"1g ".repeat(times)}\n")
      3 => text.extend("{id}{"#a six cans×".repeat(1 + times / 4)}2 ml\n")
      4 => text.extend(concat([id, "SKU 5 six ", [0xd7], " 330ml\n"]))
      5 => text.extend("{"7 ".repeat(times)}\n")  // With ids, this has no title.
      6 => text.extend(any_lines(u64(rng.below(1 << 32))))
      else => text.extend(samples.catalog(u64(rng.below(1 << 32)), 1 + times / 4, has_ids))
    }
  }

  text
}

test "nothing is left over from one small piece to the next" (
  seed: u64,
  piece_size: u8,
  has_ids: Bool,
) {
  batch = Batch { head: uneven_lines(seed, 2000, has_ids) }
  expect_plain_rows(batch, Settings { has_ids }, 2 * Int(piece_size))
}

test "drinks agree with a plain scan, from one small piece to the next" (
  seed: u64,
  piece_size: u8,
  has_ids: Bool,
) {
  lines = uneven_lines(seed, 2000, has_ids).replace("ml", "oz").replace("kg", "oz")
  batch = Batch { head: lines }
  expect_plain_rows(batch, Settings { has_ids, are_drinks: true }, 8 * Int(piece_size))
}

test "pieces of the real size agree with a plain scan" {
  (seed, has_ids) = (u64(each(0..4)), each(false, true))
  head = uneven_lines(seed + 100, 1, has_ids)
  body = concat(["330ml\n", uneven_lines(seed, 4 * piece_bytes + 500, has_ids), "A\t2 x 5g"])
  expect_plain_rows(Batch { head, body, body_start: 6, first_line: 990 }, Settings { has_ids })
}

test "a title is whole wherever a piece would end in it" {
  title = "Cola 2×six cans 330ml\r\n"
  filler = " ".repeat(piece_bytes - each(0..title.size + 3))
  row = "\t3960000000000000\tfL\t3960 ml\t\t5-16=2×six cans;17-22=330ml\n"
  expect rows_of("{filler}\n{title}{title}") == "1\t\t\t\tno_quantity\t\n2{row}3{row}"
}

test "any bytes give a row for each line, as a plain scan does" (lines: List<u8>, has_ids: Bool) {
  (batch, settings) = (Batch { head: lines }, Settings { has_ids })
  expect_plain_rows(batch, settings)
  expect rows(batch, settings).count(byte => byte == '\n') == lines.lines().size
}

test "no title affects another's row" (seed: u64) {
  text = any_lines(seed)
  together = rows_of(text).lines().map(row => copy row)
  for index, line in text.bytes.split_inclusive('\n') {
    alone = rows(Batch { head: line, first_line: index + 1 }).utf8_lossy()
    expect alone == "{together[index]}\n"
  }
}

test "a row has six columns, a total or a reason, and spans that quote its title" (seed: u64) {
  for line in any_lines(seed).split_inclusive('\n') { expect_well_formed_row(line) }
}

test "a span is whole characters, whichever symbol is at its edge" {
  // One character for each stand-in and size, since the rules see nothing else of it.
  var seen = Set<(Text, Size)>()
  for code in 0x80..0x1_0100 {
    char = Char.of(u32(code)) else continue
    kind: (Text, Size) = (fold.stand_in(char) else "", char.utf8_size())
    if seen.has(kind) { continue }
    seen.add(kind)

    for before in ["", "2", "2 ", "Cola", "Cola ", "2g", "pack of "] {
      for after in ["", "2", " 2", " lb", "2g", " Cola", " pack"] {
        expect_well_formed_row("{before}{char}{after}")
      }
    }
  }
}

test "a span doesn't start or end inside a character" {
  expect answer("Dishwasher Tablets ×51") == "51 ct 19-23=×51"
  expect answer("Burgers ¼ lb") == "unclear_number 8-13=¼ lb"
  expect answer("2✕ Cola") == "2 ct 0-4=2✕"
}
