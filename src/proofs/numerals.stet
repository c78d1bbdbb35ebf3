// The lemmas that the proofs in numbers.stet use.
part of numerals

pub spec fn digit_at(text: [u8], at: Int) -> Int {
  if 0 <= at < text.size { text[at] - '0' } else { 0 }
}

// A short numeral's value, a digit at a time on each side of its mark.
pub proof fn short_by_digits(text: [u8], places: Int) {
  require is_numeral(text), is_short(text, places), places is 0 | 2

  spec mark = first_mark(text)
  spec whole = 10_000 * digit_at(text, mark - 5)
    + 1000 * digit_at(text, mark - 4)
    + 100 * digit_at(text, mark - 3)
    + 10 * digit_at(text, mark - 2)
    + digit_at(text, mark - 1)
  claim every at in 0..text.size { at == mark or text[at].is_digit() }
  claim scaled(text, places)
    == if places == 0 {
      whole
    } else {
      100 * whole + 10 * digit_at(text, mark + 1) + digit_at(text, mark + 2)
    }

  prove every at in 0..text.size { at == mark or text[at].is_digit() }
  prove digits_value(text[..mark]) == whole by { unfold digits_value(text[..mark]) 6 }
  prove if text.size > mark { digits_value(text[..mark + 1]) == whole }
  prove if text.size > mark + 1 {
    digits_value(text[..mark + 2]) == 10 * whole + digit_at(text, mark + 1)
  }
}

pub proof fn value_of_run(text: [u8], start: Int, end: Int) {
  require 0 <= start <= end <= text.size, is_digits(text[start..end])
  decreases end
  claim digits_value(text[..end])
    == digits_value(text[..start]) * Int(10).power(end - start) + digits_value(text[start..end])

  if start < end { value_of_run(text, start, end - 1) }
}

pub proof fn value_grows(text: [u8], size: Int) {
  require 0 <= size <= text.size
  claim digits_value(text[..size]) <= digits_value(text)
}

// What the bytes from one mark to the next add to a grouped numeral.
pub proof fn next_group(text: [u8], mark: u8, start: Int, end: Int) {
  require 0 <= start <= end <= text.size, not '0' <= mark <= '9'
  require start == 0 or (text[start - 1] == mark and is_grouped(text[..start - 1], mark))
  require every at in start..end { text[at] != mark }
  require end == text.size or text[end] == mark

  spec fits = is_digits(text[start..end])
    and if start == 0 { 1 <= end <= 3 and text[0] != '0' } else { end - start == 3 }
  claim if is_grouped(text, mark) { fits }
  claim if fits {
    is_grouped(text[..end], mark) and digits_value(text[..end]) > 0
  }

  claim if fits {
    digits_value(text[..end])
      == digits_value(text[..start]) * Int(10).power(end - start) + digits_value(text[start..end])
  }

  if is_grouped(text, mark) {
    next = if start == 0 { text.size % 4 } else { start + 3 }
    prove next == text.size or text[next] == mark
  }

  if fits { value_of_run(text, start, end) }
}

pub proof fn value_with_zeros(text: [u8], size: Int) {
  require 0 <= size <= text.size, every at in size..text.size { text[at] == '0' }
  claim digits_value(text) == digits_value(text[..size]) * Int(10).power(text.size - size)

  if size < text.size { value_with_zeros(text[..text.size - 1], size) }
}

// What the two sides of the last mark say about the whole numeral.
pub proof fn around_last_mark(text: [u8]) {
  claim if last_mark(text) is some(at) {
    digits_value(text)
      == digits_value(text[..at]) * Int(10).power(text.size - at - 1) + digits_value(text[at + 1..])
  }

  claim if last_mark(text) is some(at) {
    every mark: u8 {
      if is_grouped(text, mark) { text[at] == mark and at == text.size - 4 }
    }
  }

  if last_mark(text) is some(at) { value_of_run(text, at + 1, text.size) }
}

pub proof fn short_is_clear(text: [u8], places: Int) {
  require is_numeral(text), is_short(text, places), places is 0 | 2, scaled(text, places) != 0
  claim is_clear(text, '.') and is_clear(text, ',') and fits(text)
  claim every top: Int {
    every bottom: Int {
      if means(text, top, bottom) { top * Int(10).power(places) == scaled(text, places) * bottom }
    }
  }

  short_by_digits(text, places)
  prove whole_size(text) == first_mark(text)
  prove decimal_places(text) is 0 | 1 | 2
  prove digits_value(text) <= scaled(text, places) < 10_000_000
}
