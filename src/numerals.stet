// What a numeral means, for the claims in numbers.stet. None of this is compiled, and it calls none
// of the code that it judges.
part proofs/numerals

pub spec fn is_digits(text: [u8]) -> Bool {
  every byte in text { '0' <= byte <= '9' }
}

// The bytes that a scan puts in a numeral.
pub spec fn is_digits_and_marks(text: [u8]) -> Bool {
  every byte in text { byte is '0'..='9' | '.' | ',' | '/' }
}

// The number that the digits spell, once the marks are left out.
pub spec fn digits_value(text: [u8]) -> Int {
  claim result >= 0

  last = text.last() else return 0
  before = digits_value(text[..text.size - 1])
  if '0' <= last <= '9' { 10 * before + (last - '0') } else { before }
}

// As in 1,234,567, every fourth byte from the end is the mark, and the rest are digits.
pub spec fn is_grouped(text: [u8], mark: u8) -> Bool {
  text.size % 4 != 0 and text[0] != '0' and every at in 0..text.size {
    if (text.size - at) % 4 == 0 { text[at] == mark } else { '0' <= text[at] <= '9' }
  }
}

spec fn last_mark(text: [u8]) -> Int? { text.find_last_where(byte => not byte.is_digit()) }

// Where the whole part ends. The last mark is a decimal mark, unless it's repeated, or is a comma
// between thousands.
spec fn whole_size(text: [u8]) -> Int {
  claim 0 <= result <= text.size

  at = last_mark(text) else return text.size
  if text[..at].has(text[at]) or is_grouped(text, ',') { text.size } else { at }
}

spec fn decimal_places(text: [u8]) -> Int { max(text.size - whole_size(text) - 1, 0) }

// Whether the numeral is exactly top / bottom.
pub spec fn means(text: [u8], top: Int, bottom: Int) -> Bool {
  if text.has('/') {
    text is [above, '/', below] and top * (below - '0') == (above - '0') * bottom
  } else {
    top * Int(10).power(decimal_places(text)) == digits_value(text) * bottom
  }
}

// The number, if it's a whole one.
pub spec fn whole_value(text: [u8]) -> Int {
  digits_value(text) / Int(10).power(decimal_places(text))
}

// Whether NOTES.md has the numeral read. `unclear_mark` is the one that isn't, if it's alone before
// three digits and could separate thousands.
pub spec fn is_clear(text: [u8], unclear_mark: u8) -> Bool {
  if text.has('/') { return text is ['1', '/', '2' | '4' | '8'] | ['3', '/', '4'] }
  if digits_value(text) == 0 { return false }
  if 4 < text.size < 8 and is_grouped(text, unclear_mark) { return false }

  whole = text[..whole_size(text)]
  is_digits_and_marks(text)
    and (is_digits(whole) or is_grouped(whole, ',') or is_grouped(whole, '.'))
}

// Whether its digits and its power of ten fit an Int, as they do if it has up to 18 digits.
pub spec fn fits(text: [u8]) -> Bool {
  digits_value(text) <= Int.max_value() and decimal_places(text) <= 18
}

// A scan only takes a mark that has a digit after it.
pub spec fn is_numeral(text: [u8]) -> Bool {
  is_digits_and_marks(text) and every at in 0..text.size {
    text[at].is_digit() or (at + 1 < text.size and text[at + 1].is_digit())
  }
}

pub spec fn first_mark(text: [u8]) -> Int {
  claim 0 <= result <= text.size

  text.find_where(byte => not byte.is_digit()) else text.size
}

pub spec fn size_after_first_mark(text: [u8]) -> Int { max(text.size - first_mark(text) - 1, 0) }

// Whether it has one to five digits, at most `places` decimals, and at most seven bytes in all.
pub spec fn is_short(text: [u8], places: Int) -> Bool {
  1 <= first_mark(text) <= 5
    and size_after_first_mark(text) <= places
    and text.size <= 7
    and not text.has('/')
}

// A short numeral's value, times 10^`places`.
pub spec fn scaled(text: [u8], places: Int) -> Int {
  digits_value(text) * Int(10).power(places - size_after_first_mark(text))
}
