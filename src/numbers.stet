// Reads a run of digits and marks as an exact number, and converts it to the smallest unit.
import ./numerals { digits_value, is_digits, is_grouped, is_numeral }
import ./review { Reason }
import ./units { Amount, Unit }

// The number top / bottom.
pub data Number { top: Amount, bottom: Amount = 1 }

// A lone mark before three digits can be a decimal mark or separate thousands. This says which one
// is likely for the unit at hand: thousands in 1,500 g, and decimals in 1.500 kg.
pub type Likely = thousands | decimals

// Reads 12, 1.5, 1,5, .5, 1,234.5, 1.234,5 or 1/2. Zero is no size, so it's refused.
pub fn parse(numeral: [u8], likely: Likely) -> Number {
  // The number is exactly what's written. The unit never changes it, and can only refuse it.
  claim if succeeds { numerals.means(numeral, result.top, result.bottom) }

  // Only a clear numeral is read, and every one is, unless its digits don't fit.
  spec is_clear = numerals.is_clear(numeral, if likely == :thousands { '.' } else { ',' })
  claim if succeeds and numerals.is_digits_and_marks(numeral) { is_clear }
  claim if is_clear and numerals.fits(numeral) { succeeds }

  proof numerals.around_last_mark(numeral)
  last = numeral.find_last_where(byte => not byte.is_digit())
    else return Number { top: positive(append_digits(0, numeral)) }

  (head, mark, tail) = (numeral[..last], numeral[last], numeral[last + 1..])
  if mark == '/' { return fraction(numeral) }
  if head.has(mark) { return Number { top: positive(grouped(numeral, mark)) } }

  if not head.all(byte => byte.is_digit()) {
    return decimal(grouped(head, if mark == '.' { ',' } else { '.' }), tail)
  }

  prove is_grouped(numeral, mark) == (tail.size == 3 and can_lead_groups(head))
  if tail.size != 3 or not can_lead_groups(head) { return decimal(append_digits(0, head), tail) }

  // It's only read if English usage and the unit point the same way.
  match (mark, likely) {
    (',', :thousands) => Number { top: positive(grouped(numeral, mark)) }
    ('.', :decimals) => decimal(append_digits(0, head), tail)
    else => fail Reason.unclear_number
  }
}

// Sellers also write 6/8 oz for six of 8 oz, so only the everyday fractions are read.
fn fraction(numeral: [u8]) -> Number {
  match numeral {
    ['1', '/', '2'] => Number { top: 1, bottom: 2 }
    ['1', '/', '4'] => Number { top: 1, bottom: 4 }
    ['3', '/', '4'] => Number { top: 3, bottom: 4 }
    ['1', '/', '8'] => Number { top: 1, bottom: 8 }
    else => fail Reason.unclear_number
  }
}

fn can_lead_groups(digits: [u8]) -> Bool { 1 <= digits.size <= 3 and digits[0] != '0' }

// Reads a whole number whose thousands are separated by `mark`.
fn grouped(numeral: [u8], mark: u8) -> Int {
  proved require not mark.is_digit()
  claim succeeds == (is_grouped(numeral, mark) and digits_value(numeral) <= Int.max_value())
  claim if succeeds { result == digits_value(numeral) }

  var value = 0
  spec var at = 0  // where the next group starts
  for group in numeral.split(mark) {
    invariant _rest.remaining() == if at <= numeral.size { numeral[at..].parts(mark) } else { [] }
    invariant if at == 0 {
      value == 0
    } else {
      value > 0 and value == digits_value(numeral[..at - 1]) and is_grouped(numeral[..at - 1], mark)
    }

    invariant if 0 < at <= numeral.size { numeral[at - 1] == mark }

    spec end = at + group.size
    proof numerals.next_group(numeral, mark, at, end)
    proof numerals.value_grows(numeral, end)
    spec at = end + 1
    fits = if value == 0 { can_lead_groups(group) } else { group.size == 3 }
    if not fits { fail Reason.unclear_number }
    value = append_digits(value, group)
  }

  value
}

fn decimal(whole: Int, decimals: [u8]) -> Number {
  proved require whole >= 0, is_digits(decimals)
  spec scale = Int(10).power(decimals.size)
  spec exact = whole * scale + digits_value(decimals)
  claim if succeeds { result.top * scale == exact * result.bottom }
  claim if succeeds { exact > 0 }
  claim if 0 < exact <= Int.max_value() and decimals.size <= 18 { succeeds }

  digits = decimals.trim_end_chars("0")

  // Dropping the zeros divides the top and the bottom by the same power of ten.
  spec zeros = Int(10).power(decimals.size - digits.size)
  spec top = whole * Int(10).power(digits.size) + digits_value(digits)
  proof numerals.value_with_zeros(decimals, digits.size)
  proof power_of_sum(10, digits.size, decimals.size - digits.size)
  prove exact == top * zeros
  prove if digits.size <= 18 { Int(10).power(digits.size) <= Int(10).power(18) }

  bottom = Int(10).checked_pow(digits.size) else fail Reason.not_whole
  Number { top: positive(append_digits(whole, digits)), bottom }
}

fn append_digits(start: Int, digits: [u8]) -> Int {
  proved require start >= 0
  spec exact = start * Int(10).power(digits.size) + digits_value(digits)
  claim succeeds == (is_digits(digits) and exact <= Int.max_value())
  claim if succeeds { result == exact }

  var value = start
  for at, byte in digits {
    invariant value == start * Int(10).power(at) + digits_value(digits[..at])

    // More digits only make it larger, so if it overflows here, all of it would.
    proof numerals.value_grows(digits, at + 1)
    proof power_grows_with_exponent(10, at + 1, digits.size)

    if not byte.is_digit() { fail Reason.unclear_number }
    value = value.checked_mul(10)?.checked_add(Int(byte - '0')) else fail Reason.too_large
  }

  value
}

fn positive(value: Int) -> Amount { Amount.of(value) else fail Reason.unclear_number }

spec fn digit_in(bytes: u64, at: Int) -> Int {
  require 0 <= at < 8

  byte_of(bytes, at) & 15
}

// Reads eight digits at once. The first is in the lowest byte, and a zero byte counts as a 0.
inline fn eight_digits(bytes: u64) -> u64 {
  claim if every at in 0..8 { digit_in(bytes, at) <= 9 } {
    result
      == 10_000_000 * digit_in(bytes, 0)
        + 1_000_000 * digit_in(bytes, 1)
        + 100_000 * digit_in(bytes, 2)
        + 10_000 * digit_in(bytes, 3)
        + 1000 * digit_in(bytes, 4)
        + 100 * digit_in(bytes, 5)
        + 10 * digit_in(bytes, 6)
        + digit_in(bytes, 7)
  }

  pairs = ((bytes & 0x0f0f_0f0f_0f0f_0f0f) *% (10 * (1 << 8) + 1)) >> 8
  fours = ((pairs & 0x00ff_00ff_00ff_00ff) *% (100 * (1 << 16) + 1)) >> 16
  ((fours & 0x0000_ffff_0000_ffff) *% (10_000 * (1 << 32) + 1)) >> 32
}

spec fn bytes_of(word: u64) -> [u8] {
  claim result.size == 8 and every at in 0..8 { result[at] == byte_of(word, at) }

  range_list(0, 8).map(at => byte_or_zero(word, at))
}

spec fn byte_or_zero(word: u64, at: Int) -> u8 {
  if 0 <= at < 8 { byte_of(word, at) } else { 0 }
}

inline fn first_bytes(bytes: u64, size: Size) -> u64 {
  claim every at in 0..8 {
    byte_of(result, at) == if at < min(size, 7) { byte_of(bytes, at) } else { 0 }
  }

  bytes & ~(u64.max_value() <<% (8 * min(size, 7)))
}

type Offset = Int where 0 <= it < 8

// Of a numeral's bytes, only the digits have the bit 0x10.
inline fn leading_digits(numeral: u64) -> Offset {
  claim every at in 0..7 {
    if at <= result { (byte_of(numeral, at) & 0x10 != 0) == (at < result) }
  }

  min((~numeral & 0x1010_1010_1010_1010).trailing_zeros() >> 3, 7)
}

// Drops the mark, and moves the digits so that the last byte holds the ones, or the hundredths.
inline fn aligned(numeral: u64, mark: Offset, in_hundredths: Bool) -> u64 {
  spec whole_end = if in_hundredths { 6 } else { 8 }
  claim every at in 0..8 {
    byte_of(result, at) == byte_or_zero(numeral, mark + at - whole_end + Int(at >= whole_end))
  }

  whole = numeral <<% 8 <<% (56 - 8 * mark)
  if in_hundredths { (whole >> 16) | ((numeral >> (8 * mark) >> 8) <<% 48) } else { whole }
}

// `parse` with no branch, for a numeral that's the first `size` of seven bytes. It reads up to five
// digits, and `in_hundredths` two decimals as well, which mean the same for any unit. It returns 0
// for anything else.
pub inline fn short(bytes: u64, size: Size, in_hundredths: Bool) -> u64 {
  spec text = bytes_of(bytes)[..min(size, 8)]
  spec places = if in_hundredths { 2 } else { 0 }
  claim if size > 7 { result == 0 }
  claim if is_numeral(text) {
    result == if numerals.is_short(text, places) { numerals.scaled(text, places) } else { 0 }
  }

  numeral = first_bytes(bytes, size)
  whole_size = leading_digits(numeral)
  mark = (numeral >> (8 * whole_size)) & 0xff
  digits = aligned(numeral, whole_size, in_hundredths)

  most_rest = if in_hundredths { 3 } else { 0 }
  is_short = (whole_size >= 1) & (whole_size <= 5) & (size <= min(whole_size + most_rest, 7))

  // The bits find the first mark, and each aligned byte is then the digit for its place.
  proof digit_bits()
  prove if size <= 7 and is_numeral(text) { whole_size == numerals.first_mark(text) }
  prove if size <= 7 and is_numeral(text) {
    (is_short and mark != '/') == numerals.is_short(text, places)
  }

  prove if is_numeral(text) and numerals.is_short(text, places) {
    eight_digits(digits) == numerals.scaled(text, places)
  } by {
    numerals.short_by_digits(text, places)
    prove every at in 0..8 {
      digit_in(digits, at)
          == numerals.digit_at(text, whole_size + at - 8 + places + Int(at >= 8 - places))
        and digit_in(digits, at) <= 9
    }
  }

  if is_short & (mark != '/') { eight_digits(digits) } else { 0 }
}

proof fn digit_bits() {
  claim every byte: u8 {
    if byte.is_digit() { byte & 0x10 != 0 and byte & 15 == byte - '0' }
  }

  claim every byte: u8 {
    if byte is '.' | ',' | '/' | 0 { byte & 0x10 == 0 }
  }
}

// Whatever `short` reads from a text, `parse` reads as the same number, for any unit.
pub proof fn short_agrees_with_parse(text: [u8], size: Size, in_hundredths: Bool, likely: Likely) {
  require max(size, 8) <= text.size <= 1 << 48, is_numeral(text[..size])

  spec quick = short(text.load_le64(0), size, in_hundredths)
  claim if quick != 0 {
    parse(text[..size], likely).top * (if in_hundredths { 100 } else { 1 })
      == quick * parse(text[..size], likely).bottom
  }

  if quick != 0 {
    prove bytes_of(text.load_le64(0))[..size] == text[..size]
    numerals.short_is_clear(text[..size], if in_hundredths { 2 } else { 0 })
  }
}

// Returns how much this many hundredths of a unit are, or none if that doesn't fit.
pub inline fn hundredths_of(hundredths: Amount, unit: Unit) -> Amount? {
  claim if result is some(amount) { amount * 100 == hundredths * unit.amount }
  claim (result is not none) == (hundredths * unit.amount <= 100 * Int.max_value())

  hundredths.checked_mul(unit.hundredth)
}

// Returns how much this number of units is, where one of them is `unit`.
pub fn Number.times(self, unit: Amount) -> Amount {
  claim if succeeds { result * @bottom == @top * unit }
  claim succeeds == ((@top * unit) % @bottom == 0 and @top * unit / @bottom <= Int.max_value())
  claim if fails {
    if (@top * unit) % @bottom != 0 { fails Reason.not_whole } else { fails Reason.too_large }
  }

  // Dividing is slow, and most numbers are whole.
  if @bottom == 1 { return product(@top, unit) }

  exact = i128(@top) * unit
  if exact % @bottom != 0 { fail Reason.not_whole }
  Int.of(exact / @bottom) else fail Reason.too_large
}

// Returns `whole` and a part of one more.
pub fn mixed(whole: Amount, part: Number) -> Number {
  claim succeeds == (whole * part.bottom + part.top <= Int.max_value())
  claim if succeeds {
    result.bottom == part.bottom and result.top == whole * part.bottom + part.top
  }

  top = product(whole, part.bottom).checked_add(part.top) else fail Reason.too_large
  Number { top, bottom: part.bottom }
}

pub fn product(a: Amount, b: Amount) -> Amount {
  claim succeeds == (a * b <= Int.max_value())
  claim if succeeds { result == a * b }

  a.checked_mul(b) else fail Reason.too_large
}
