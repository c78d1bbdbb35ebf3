// What a numeral means, for the claims in numbers.stet. None of this is compiled, and it calls none
// of the code that it judges.

pub spec fn is_digits(text: [u8]) -> Bool {
  every byte in text { '0' <= byte <= '9' }
}

// The bytes that a scan puts in a numeral.
pub spec fn is_digits_and_marks(text: [u8]) -> Bool {
  every byte in text { byte is '0'..='9' | '.' | ',' | '/' }
}

// The number that the digits spell, once the marks are left out.
pub spec fn digits_value(text: [u8]) -> Int {
  claim result >= 0

  last = text.last() else return 0
  before = digits_value(text[..text.size - 1])
  if '0' <= last <= '9' { 10 * before + (last - '0') } else { before }
}

// As in 1,234,567, every fourth byte from the end is the mark, and the rest are digits.
pub spec fn is_grouped(text: [u8], mark: u8) -> Bool {
  text.size % 4 != 0 and text[0] != '0' and every at in 0..text.size {
    if (text.size - at) % 4 == 0 { text[at] == mark } else { '0' <= text[at] <= '9' }
  }
}

spec fn last_mark(text: [u8]) -> Int? { text.find_last_where(byte => not byte.is_digit()) }

// Where the whole part ends. The last mark is a decimal mark, unless it's repeated, or is a comma
// between thousands.
spec fn whole_size(text: [u8]) -> Int {
  claim 0 <= result <= text.size

  at = last_mark(text) else return text.size
  if text[..at].has(text[at]) or is_grouped(text, ',') { text.size } else { at }
}

spec fn decimal_places(text: [u8]) -> Int { max(text.size - whole_size(text) - 1, 0) }

// Whether the numeral is exactly top / bottom.
pub spec fn means(text: [u8], top: Int, bottom: Int) -> Bool {
  if text.has('/') {
    text is [above, '/', below] and top * (below - '0') == (above - '0') * bottom
  } else {
    top * Int(10).power(decimal_places(text)) == digits_value(text) * bottom
  }
}

// The number, if it's a whole one.
pub spec fn whole_value(text: [u8]) -> Int {
  digits_value(text) / Int(10).power(decimal_places(text))
}

// Whether NOTES.md has the numeral read. `unclear_mark` is the one that isn't, if it's alone before
// three digits and could separate thousands.
pub spec fn is_clear(text: [u8], unclear_mark: u8) -> Bool {
  if text.has('/') { return text is ['1', '/', '2' | '4' | '8'] | ['3', '/', '4'] }
  if digits_value(text) == 0 { return false }
  if 4 < text.size < 8 and is_grouped(text, unclear_mark) { return false }

  whole = text[..whole_size(text)]
  is_digits_and_marks(text)
    and (is_digits(whole) or is_grouped(whole, ',') or is_grouped(whole, '.'))
}

// Any numeral of up to 18 digits does.
pub spec fn fits(text: [u8]) -> Bool {
  digits_value(text) <= Int.max_value() and decimal_places(text) <= 18
}

// A scan only takes a mark that has a digit after it.
pub spec fn is_numeral(text: [u8]) -> Bool {
  is_digits_and_marks(text) and every at in 0..text.size {
    text[at].is_digit() or (at + 1 < text.size and text[at + 1].is_digit())
  }
}

pub spec fn first_mark(text: [u8]) -> Int {
  claim 0 <= result <= text.size

  text.find_where(byte => not byte.is_digit()) else text.size
}

pub spec fn size_after_first_mark(text: [u8]) -> Int { max(text.size - first_mark(text) - 1, 0) }

// Whether it has one to five digits, at most `places` decimals, and at most seven bytes in all.
pub spec fn is_short(text: [u8], places: Int) -> Bool {
  1 <= first_mark(text) <= 5
    and size_after_first_mark(text) <= places
    and text.size <= 7
    and not text.has('/')
}

// A short numeral's value, times 10^`places`.
pub spec fn scaled(text: [u8], places: Int) -> Int {
  digits_value(text) * Int(10).power(places - size_after_first_mark(text))
}

pub spec fn digit_at(text: [u8], at: Int) -> Int {
  if 0 <= at < text.size { text[at] - '0' } else { 0 }
}

// A short numeral's value, a digit at a time on each side of its mark.
pub proof fn short_by_digits(text: [u8], places: Int) {
  require is_numeral(text), is_short(text, places), places is 0 | 2

  spec mark = first_mark(text)
  spec whole = 10_000 * digit_at(text, mark - 5)
    + 1000 * digit_at(text, mark - 4)
    + 100 * digit_at(text, mark - 3)
    + 10 * digit_at(text, mark - 2)
    + digit_at(text, mark - 1)
  claim every at in 0..text.size { at == mark or text[at].is_digit() }
  claim scaled(text, places)
    == if places == 0 {
      whole
    } else {
      100 * whole + 10 * digit_at(text, mark + 1) + digit_at(text, mark + 2)
    }

  prove every at in 0..text.size { at == mark or text[at].is_digit() }
  prove digits_value(text[..mark]) == whole by { unfold digits_value(text[..mark]) 6 }
  prove if text.size > mark { digits_value(text[..mark + 1]) == whole }
  prove if text.size > mark + 1 {
    digits_value(text[..mark + 2]) == 10 * whole + digit_at(text, mark + 1)
  }
}

pub proof fn value_of_run(text: [u8], start: Int, end: Int) {
  require 0 <= start <= end <= text.size, is_digits(text[start..end])
  decreases end
  claim digits_value(text[..end])
    == digits_value(text[..start]) * Int(10).power(end - start) + digits_value(text[start..end])

  if start < end { value_of_run(text, start, end - 1) }
}

pub proof fn value_grows(text: [u8], size: Int) {
  require 0 <= size <= text.size
  claim digits_value(text[..size]) <= digits_value(text)
}

// What the bytes from one mark to the next add to a grouped numeral.
pub proof fn next_group(text: [u8], mark: u8, start: Int, end: Int) {
  require 0 <= start <= end <= text.size, not '0' <= mark <= '9'
  require start == 0 or (text[start - 1] == mark and is_grouped(text[..start - 1], mark))
  require every at in start..end { text[at] != mark }
  require end == text.size or text[end] == mark

  spec fits = is_digits(text[start..end])
    and if start == 0 { 1 <= end <= 3 and text[0] != '0' } else { end - start == 3 }
  claim if is_grouped(text, mark) { fits }
  claim if fits {
    is_grouped(text[..end], mark) and digits_value(text[..end]) > 0
  }

  claim if fits {
    digits_value(text[..end])
      == digits_value(text[..start]) * Int(10).power(end - start) + digits_value(text[start..end])
  }

  if is_grouped(text, mark) {
    next = if start == 0 { text.size % 4 } else { start + 3 }
    prove start == 0 or (text.size - (start - 1)) % 4 == 0
    prove next <= text.size
    prove next == text.size or text[next] == mark
    prove (text.size - end) % 4 == 0
    prove end == next
  }

  if fits {
    value_of_run(text, start, end)
    value_grows(text[..end], 1)
  }
}

pub proof fn value_with_zeros(text: [u8], size: Int) {
  require 0 <= size <= text.size, every at in size..text.size { text[at] == '0' }
  claim digits_value(text) == digits_value(text[..size]) * Int(10).power(text.size - size)

  if size < text.size { value_with_zeros(text[..text.size - 1], size) }
}

// What the two sides of the last mark say about the whole numeral.
pub proof fn around_last_mark(text: [u8]) {
  claim if last_mark(text) is some(at) {
    digits_value(text)
      == digits_value(text[..at]) * Int(10).power(text.size - at - 1) + digits_value(text[at + 1..])
  }

  claim if last_mark(text) is some(at) {
    every mark: u8 {
      if is_grouped(text, mark) { text[at] == mark and at == text.size - 4 }
    }
  }

  if last_mark(text) is some(at) { value_of_run(text, at + 1, text.size) }
}

pub proof fn short_is_clear(text: [u8], places: Int) {
  require is_numeral(text), is_short(text, places), places is 0 | 2, scaled(text, places) != 0
  claim is_clear(text, '.') and is_clear(text, ',') and fits(text)
  claim every top: Int {
    every bottom: Int {
      if means(text, top, bottom) { top * Int(10).power(places) == scaled(text, places) * bottom }
    }
  }

  short_by_digits(text, places)
  around_last_mark(text)
  prove whole_size(text) == first_mark(text)
  prove is_digits(text[..first_mark(text)])
  prove every at in -8..8 { at == first_mark(text) or 0 <= digit_at(text, at) <= 9 }
  prove decimal_places(text) is 0 | 1 | 2
  prove digits_value(text) <= scaled(text, places) < 10_000_000
}
