// Prints the columns of a row. Most pieces are stored at a fixed width, which takes no loop, and
// the next piece overwrites whatever was too much.
import ./phrases { Phrase }
import ./quantity { Outcome }
import ./quotes { Quote }
import ./review { Reason }
import ./title { Span }
import ./totals { Total }
import ./units { Kind }

// Only the first `size` bytes are output. The rest is room to write in.
pub type Output { bytes: List<u8> = [], size: Size = 0 }

pub fn Output.new() -> Output { Output {} }
pub fn Output.written(self) -> [u8] { @bytes[..@size] }

pub fn Output.into_bytes(take self) -> List<u8> {
  var bytes = take @bytes
  bytes.truncate(@size)
  bytes
}

pub fn Output.reserve(edit self, size: Size) { @bytes.reserve_exact(size) }

// The fixed-width stores are only used while there's room for them.
pub fn Output.make_room(edit self, room: Size) { @bytes.grow_to(@size + room, 0) }

pub fn Output.add(edit self, bytes: [u8]) {
  @make_room(bytes.size + 4096)
  @bytes[@size..@size + bytes.size].copy_from(bytes)
  @size += bytes.size
}

const piece_size = 32
type PieceSize = u8 where it <= piece_size

// A short text, padded to a fixed width.
type Piece { bytes: [u8; piece_size], size: PieceSize }

fn piece(text: Str) -> Piece {
  var bytes: [u8; piece_size] = [0; piece_size]
  bytes[..text.size].copy_from(text)
  Piece { bytes, size: u8(text.size) }
}

// A number below 1,000 and the sign that follows it in a span.
type Offset { text: u32, size: OffsetSize }
type OffsetSize = u32 where it <= 4

fn offset(text: Str) -> Offset {
  Offset { text: u32(text.bytes.load_le64_padded()), size: u32(text.size) }
}

// One record, so that one register reaches all of them.
type Texts {
  three_digits: [u32; 1000],
  starts: [Offset; 1000],
  ends: [Offset; 1000],
  reasons: [Piece; Reason.all.size],
  smallest_units: [Piece; Kind.all.size],  // with the zeros of a whole number of everyday units
  everyday_units: [Piece; Kind.all.size],
}

fn build_texts() -> Texts {
  var built = Texts {
    three_digits: [0; 1000],
    starts: [offset(""); 1000],
    ends: [offset(""); 1000],
    reasons: [piece(""); Reason.all.size],
    smallest_units: [piece(""); Kind.all.size],
    everyday_units: [piece(""); Kind.all.size],
  }

  for number in 0..1000 {
    built.three_digits[number] = offset(number.zero_pad(3)).text
    (built.starts[number], built.ends[number]) = (offset("{number}-"), offset("{number}="))
  }

  for reason in Reason.all {
    built.reasons[Int(reason)] = piece("\t\t\t\t{reason.name}\t")
  }

  for kind in Kind.all {
    built.smallest_units[Int(kind)] = piece("{"0".repeat(kind.places)}\t{kind.smallest}\t")
    built.everyday_units[Int(kind)] = piece(" {kind.everyday}\t\t")
  }

  built
}

const texts = build_texts()

// Counts lines. Its thousands are kept as text, since they seldom change.
pub type LineNumber { thousands: Size, prefix: Piece, rest: BelowThousand }
type BelowThousand = Int where 0 <= it < 1000

pub fn LineNumber.new(number: Size) -> LineNumber {
  thousands = number / 1000
  LineNumber { thousands, prefix: piece("{thousands}"), rest: number % 1000 }
}

// Adds the number, and moves it on to the next line's.
pub inline fn Output.add_line_number(edit self, edit number: LineNumber) {
  if number.thousands > 0 and number.rest < 999 and @size + 2 * piece_size <= @bytes.size {
    edit room = @bytes[@size..@size + 2 * piece_size]
    room[..piece_size].copy_from(number.prefix.bytes)
    room.store_le32(number.prefix.size, texts.three_digits[number.rest])
    @size += number.prefix.size + 3
    number.rest += 1
  } else {
    @add_any_line_number(edit number)
  }
}

fn Output.add_any_line_number(edit self, edit number: LineNumber) {
  line = 1000 * number.thousands + number.rest
  @add("{line}")
  if number.rest < 999 { number.rest += 1 } else { number = LineNumber.new(line + 1) }
}

const id_room = 64

// Adds the first `size` bytes of `text`.
pub inline fn Output.add_id(edit self, text: [u8], size: Size) {
  if size > id_room or text.size < id_room or @size + id_room > @bytes.size {
    return @add(text[..size])
  }

  @bytes[@size..@size + id_room].copy_from(text[..id_room])
  @size += size
}

// Adds the rest of a row. `text` has the title from `title_start` on, and the phrases' spans in it.
pub inline fn Output.add_columns(
  edit self,
  outcome: Outcome,
  text: [u8],
  title_start: Size,
  evidence: [Phrase],
) {
  if @size + row_room <= @bytes.size
      and put_columns(edit @bytes[@size..@size + row_room], outcome, text, title_start, evidence)
        is some(size) {
    @size += size
  } else {
    @add_any_columns(outcome, text, title_start, evidence)
  }
}

const row_room = 320
const outcome_room = 96
const span_room = 2 * 4 + piece_size + 1

// Returns how many bytes they took, or none if something doesn't fit its fixed width.
inline fn put_columns(
  edit room: [u8],
  outcome: Outcome,
  text: [u8],
  title_start: Size,
  evidence: [Phrase],
) -> Size? {
  require room.size == row_room

  var at: Size = match outcome {
    :total(total) => try put_total(edit room[..outcome_room], total)
    :review(reason) => {
      columns = texts.reasons[Int(reason)]
      room[..piece_size].copy_from(columns.bytes)
      columns.size
    }
  }

  if evidence.is_empty() {
    room[at] = '\n'
    return at + 1
  }

  for phrase in evidence {
    if at > row_room - span_room { return none }
    at += try put_span(edit room[at..at + span_room], text, title_start, phrase.span)
  }

  room[at - 1] = '\n'  // in place of the last semicolon
  at
}

const million = 1_000_000
const six_zeros: u64 = 0x3030_3030_3030

inline fn six_digits(number: u64) -> u64 {
  require number < million

  thousands = u32(number) / 1000
  u64(texts.three_digits[thousands]) | (u64(texts.three_digits[number - 1000 * thousands]) << 24)
}

// Puts a total's digits, its unit, and the same digits with the point moved, such as
// "340.1942775 g". It has to be from one to a million of its everyday unit.
inline fn put_total(edit room: [u8], total: Total) -> Size? {
  require room.size == outcome_room

  amount = u64(total.amount)
  (quotient, remainder) = (amount / (million * million), amount % (million * million))
  whole = if total.kind == :items { amount } else { quotient }
  decimals = if total.kind == :items { 0 } else { remainder }
  if whole == 0 or whole >= million { return none }

  padded = six_digits(whole)
  zero_bits = ((padded ^ six_zeros) | (1 << 40)).trailing_zeros() & 56
  (digits, size) = (padded >> zero_bits, 6 - (zero_bits >> 3))
  (smallest, everyday) =
    (texts.smallest_units[Int(total.kind)], texts.everyday_units[Int(total.kind)])

  room[0] = '\t'
  room.store_le64(1, digits)
  room[1 + size..17 + size].copy_from(smallest.bytes[..16])
  readable = 1 + size + smallest.size
  room.store_le64(readable, digits)

  var end = readable + size
  if decimals != 0 {
    (high, low) = (six_digits(decimals / million), six_digits(decimals % million))
    (first_eight, last_four) = (high | (low <<% 48), u32(low >> 16))
    room.store_le64(1 + size, first_eight)
    room.store_le32(9 + size, last_four)
    room[end] = '.'
    room.store_le64(end + 1, first_eight)
    room.store_le32(end + 9, last_four)

    (high_bits, low_bits) = ((high ^ six_zeros).bit_width(), (low ^ six_zeros).bit_width())
    end += 1 + (((if low_bits == 0 { high_bits } else { 48 + low_bits }) + 7) >> 3)
  }

  room[end..end + 8].copy_from(everyday.bytes[..8])
  end + everyday.size
}

type QuotedSize = Int where 0 <= it < piece_size

// Puts START-END=TEXT and a semicolon.
inline fn put_span(edit room: [u8], text: [u8], title_start: Size, span: Span) -> Size? {
  require room.size == span_room

  from = texts.starts[try BelowThousand.of(span.start - title_start)]
  to = texts.ends[try BelowThousand.of(span.end - title_start)]
  size = try QuotedSize.of(span.end - span.start)
  quoted = try text.slice(span.start, span.start + piece_size)
  if quoted[0] | quoted[size] > 127 { return none }  // It may need widening.

  equals_end = Int(from.size + to.size)
  room.store_le32(0, from.text)
  room.store_le32(from.size, to.text)
  room[equals_end..equals_end + piece_size].copy_from(quoted)
  room[equals_end + size] = ';'
  equals_end + size + 1
}

fn Output.add_any_columns(
  edit self,
  outcome: Outcome,
  text: [u8],
  title_start: Size,
  evidence: [Phrase],
) {
  var row = List<u8>()
  match outcome {
    :total(total) => extend_total(edit row, total)
    :review(reason) => row.extend("\t\t\t\t{reason.name}\t")
  }

  for index, phrase in evidence {
    if index > 0 { row.push(';') }
    span = phrase.span.in_whole_chars(text)
    row.extend_number(span.start - title_start, 10)
    row.push('-')
    row.extend_number(span.end - title_start, 10)
    row.push('=')
    row.extend(text[span.start..span.end])
  }

  row.push('\n')
  @add(row)
}

fn extend_total(edit row: List<u8>, total: Total) {
  digits = total.amount.zero_pad(total.kind.places + 1)
  point = digits.size - total.kind.places
  decimals = digits[point..].trim_end_chars("0")
  row.extend("\t{total.amount}\t{total.kind.smallest}\t{digits[..point]}")
  if not decimals.is_empty() { row.extend(".{decimals}") }
  row.extend(" {total.kind.everyday}\t\t")
}

// Adds the columns of the unit price to the row that was just added.
pub fn Output.add_quote(edit self, quote: Quote) {
  @size -= 1  // its newline
  match quote {
    :priced(priced) => {
      (whole, decimals) = (priced.unit_price / 10_000, priced.unit_price % 10_000)

      // `zero_pad` would allocate, for every row.
      zeros = "000"[..Int(decimals < 1000) + Int(decimals < 100) + Int(decimals < 10)]
      note = if priced.by_count is some(items) { "{items} ct" } else { "" }
      @add("\t{whole}.{zeros}{decimals}\t{priced.basis.text}\t{note}\n")
    }
    :unpriced(problem) => @add("\t\t\t{problem.name}\n")
  }
}
