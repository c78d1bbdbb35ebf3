// Prints the columns of a row. Most pieces are stored at a fixed width, which takes no loop, and
// the next piece overwrites whatever was too much.
import hint
import ./review { Reason }
import ./title { Span }
import ./totals { Total }
import ./units { Kind }

// Only the first `size` bytes are output. The rest is room to write in.
pub type Output { bytes: List<u8> = [], size: Size = 0 }

pub fn Output.new() -> Output { Output {} }
pub fn Output.written(self) -> [u8] { @bytes[..@size] }

pub fn Output.into_bytes(take self) -> List<u8> {
  var bytes = take @bytes
  bytes.truncate(@size)
  bytes
}

// More than any of the fixed-width writes below can touch.
const room_size = 96
const growth = 4096

inline fn Output.make_room(edit self) {
  if @size + room_size > @bytes.size { @grow(room_size) }
}

fn Output.grow(edit self, room: Size) {
  hint.no_inline()
  @bytes.grow_to(@size + room + growth, 0)
}

pub fn Output.add(edit self, bytes: [u8]) {
  hint.no_inline()
  if @size + bytes.size > @bytes.size { @grow(bytes.size) }
  @bytes[@size..@size + bytes.size].copy_from(bytes)
  @size += bytes.size
}

const piece_size = 32
type PieceSize = u8 where it <= piece_size

// A short text, padded to a fixed width.
type Piece { bytes: [u8; piece_size], size: PieceSize }

fn piece(text: Str) -> Piece {
  var bytes: [u8; piece_size] = [0; piece_size]
  bytes[..text.size].copy_from(text)
  Piece { bytes, size: u8(text.size) }
}

// The three digits of a number below 1,000, and the same without leading zeros.
type Digits { padded: u32, short: u32, short_size: ShortSize }
type ShortSize = u8 where it <= 3

// One record, so that one register reaches all of them.
type Texts {
  digits: [Digits; 1000],
  reasons: [Piece; Reason.all.size],
  smallest_units: [Piece; Kind.all.size],  // with the zeros of a whole number of everyday units
  everyday_units: [Piece; Kind.all.size],
}

fn build_texts() -> Texts {
  var built = Texts {
    digits: [Digits { padded: 0, short: 0, short_size: 0 }; 1000],
    reasons: [piece(""); Reason.all.size],
    smallest_units: [piece(""); Kind.all.size],
    everyday_units: [piece(""); Kind.all.size],
  }

  for number, edit digits in built.digits {
    digits = Digits {
      padded: u32(number.zero_pad(3).bytes.load_le64_padded()),
      short: u32("{number}".bytes.load_le64_padded()),
      short_size: u8("{number}".size),
    }
  }

  for reason in Reason.all {
    built.reasons[Int(reason)] = piece("\t\t\t\t{reason.name}\t")
  }

  for kind in Kind.all {
    built.smallest_units[Int(kind)] = piece("{"0".repeat(kind.places)}\t{kind.smallest}\t")
    built.everyday_units[Int(kind)] = piece(" {kind.everyday}\t\t")
  }

  built
}

const texts = build_texts()

// Counts lines. Its thousands are kept as text, since they seldom change.
pub type LineNumber { thousands: Size, prefix: Piece, rest: BelowThousand }
type BelowThousand = Int where 0 <= it < 1000

pub fn LineNumber.new(number: Size) -> LineNumber {
  hint.no_inline()
  thousands = number / 1000
  LineNumber { thousands, prefix: piece("{thousands}"), rest: number % 1000 }
}

// Adds the number, and moves it on to the next line's.
pub inline fn Output.add_line_number(edit self, edit number: LineNumber) {
  @make_room()
  edit room = @bytes[@size..@size + room_size]
  digits = texts.digits[number.rest]
  if number.thousands == 0 {
    room.store_le32(0, digits.short)
    @size += digits.short_size
  } else {
    room[..piece_size].copy_from(number.prefix.bytes)
    room.store_le32(number.prefix.size, digits.padded)
    @size += number.prefix.size + 3
  }

  if number.rest < 999 {
    number.rest += 1
  } else {
    number = LineNumber.new(1000 * (number.thousands + 1))
  }
}

// Adds `text[start..end]`.
pub inline fn Output.add_part(edit self, text: [u8], start: Size, end: Size) {
  if end - start > piece_size or start + piece_size > text.size { return @add(text[start..end]) }

  @make_room()
  @bytes[@size..@size + piece_size].copy_from(text[start..start + piece_size])
  @size += end - start
}

pub inline fn Output.add_byte(edit self, byte: u8) {
  @make_room()
  @bytes[@size] = byte
  @size += 1
}

// Adds the columns between the id and the spans, with all their tabs.
pub inline fn Output.add_reason(edit self, reason: Reason) {
  @make_room()
  text = texts.reasons[Int(reason)]
  @bytes[@size..@size + piece_size].copy_from(text.bytes)
  @size += text.size
}

const million = 1_000_000
const six_zeros: u64 = 0x3030_3030_3030

inline fn six_digits(number: u64) -> u64 {
  require number < million

  thousands = u32(number) / 1000
  u64(texts.digits[thousands].padded) | (u64(texts.digits[number - 1000 * thousands].padded) << 24)
}

// Adds the same columns for a total: its digits, its unit, and the same digits with the point
// moved, such as "340.1942775 g".
pub inline fn Output.add_total(edit self, total: Total) {
  amount = u64(total.amount)
  (quotient, remainder) = (amount / (million * million), amount % (million * million))
  whole = if total.kind == :items { amount } else { quotient }
  decimals = if total.kind == :items { 0 } else { remainder }
  if whole == 0 or whole >= million { return @add_unusual_total(total) }

  padded = six_digits(whole)
  zeros = min((padded ^ six_zeros).trailing_zeros() / 8, 5)
  (digits, size) = (padded >> (8 * zeros), 6 - zeros)
  (smallest, everyday) =
    (texts.smallest_units[Int(total.kind)], texts.everyday_units[Int(total.kind)])

  @make_room()
  edit room = @bytes[@size..@size + room_size]
  room.store_le64(0, (digits << 8) | '\t')
  room[1 + size..17 + size].copy_from(smallest.bytes[..16])
  readable = 1 + size + smallest.size
  room.store_le64(readable, digits)

  var end = readable + size
  if decimals != 0 {
    (high, low) = (six_digits(decimals / million), six_digits(decimals % million))
    (first_eight, last_four) = (high | (low <<% 48), u32(low >> 16))
    room.store_le64(1 + size, first_eight)
    room.store_le32(9 + size, last_four)
    room[end] = '.'
    room.store_le64(end + 1, first_eight)
    room.store_le32(end + 9, last_four)

    (high_bits, low_bits) = ((high ^ six_zeros).bit_width(), (low ^ six_zeros).bit_width())
    end += 1 + (((if low_bits == 0 { high_bits } else { 48 + low_bits }) + 7) >> 3)
  }

  room[end..end + 8].copy_from(everyday.bytes[..8])
  @size += end + everyday.size
}

// For a total below one of its everyday unit, or of a million or more.
fn Output.add_unusual_total(edit self, total: Total) {
  hint.no_inline()
  digits = total.amount.zero_pad(total.kind.places + 1)
  point = digits.size - total.kind.places
  decimals = ".{digits[point..]}".trim_end_chars("0").trim_suffix(".")
  @add("\t{total.amount}\t{total.kind.smallest}\t")
  @add("{digits[..point]}{decimals} {total.kind.everyday}\t\t")
}

// Adds START-END=TEXT and a semicolon. The offsets count from `title_start`.
pub inline fn Output.add_span(edit self, text: [u8], title_start: Size, span: Span) {
  (start, end) = (span.start - title_start, span.end - title_start)
  size = end - start
  if not (0 <= start <= end < 1000) or size > piece_size or span.start + piece_size > text.size {
    return @add_long_span(start, text[span.start..span.end])
  }

  @make_room()
  edit room = @bytes[@size..@size + room_size]
  (from, to) = (texts.digits[start], texts.digits[end])
  dash = Int(from.short_size)
  equals = dash + 1 + to.short_size
  room.store_le32(0, from.short)
  room[dash] = '-'
  room.store_le32(dash + 1, to.short)
  room[equals] = '='
  room[equals + 1..equals + 1 + piece_size].copy_from(text[span.start..span.start + piece_size])
  room[equals + 1 + size] = ';'
  @size += equals + 2 + size
}

fn Output.add_long_span(edit self, start: Int, quoted: [u8]) {
  hint.no_inline()
  @add("{start}-{start + quoted.size}=")
  @add(quoted)
  @add(";")
}

// Ends a row that has spans, in place of the last one's semicolon.
pub inline fn Output.end_spans(edit self) { @bytes[@size - 1] = '\n' }
