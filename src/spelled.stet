// Writes a title's counts in words, such as "six cans" and "case of twelve", in digits. The rules
// then read that title, so they can't treat a word and its digits differently.
import ./codes
import ./glances
import ./scan { Scan }
import ./title { Span, Title, Word }
import ./units { Amount }
import ./words { before_dozen, number_words, pack_counts }

data NumberWord { span: Span, number: Amount }

// A count such as "twenty four cans", which isn't read.
pub data LongerNumber { span: Span }

// Where one count ends in the text with digits, and in the title.
data Shift { in_text: Size, in_title: Size }

// The title starts this far into the text, so that a glance has room to look back.
pub const margin = glances.reach_back

pub type InDigits { pub readonly text: List<u8>, shifts: List<Shift> }

// Returns where a position of the text is in the title.
pub fn InDigits.position_in_title(self, at: Size) -> Size {
  shift = @shifts[@shifts.partition_point(shift => shift.in_text <= at) - 1]
  shift.in_title + (at - shift.in_text)
}

// Returns none if the title has no count in words.
pub fn in_digits<S: Scan>(title: Title<S>) -> InDigits? {
  counts = find_counts(title).readable
  if counts.is_empty() { return none }

  var text = List<u8>(), shifts: List<Shift> = [Shift { in_text: margin, in_title: title.start }]
  var copied = title.start
  text.reserve(margin + title.end - title.start)
  text.grow_to(margin, '\t')
  for count in counts {
    text.extend(title.original[copied..count.span.start])
    text.extend_number(count.number, 10)
    copied = count.span.end
    shifts.push(Shift { in_text: text.size, in_title: copied })
  }

  text.extend(title.original[copied..title.end])
  InDigits { text, shifts }
}

// Returns the first count in words that an x comes before and that isn't read, as in "330ml x six".
// A title with a longer number goes to review for that.
pub fn unread_count<S: Scan>(title: Title<S>) -> Span? {
  counts = find_counts(title) catch _ { return none }
  counts.first_unread
}

data Counts { readable: List<NumberWord> = [], first_unread: Span? = none }

fn find_counts<S: Scan>(title: Title<S>) -> Counts {
  var counts = Counts {}, from = title.start, code_end = title.start
  var cue = title.scan.next_cue(from), at = title.scan.next_number_word(from)
  while at < title.end {
    if cue < at {
      // A code of one word, as in "Model six pack", is left to the rules for its digits.
      code = codes.after_label(title, cue)
      code_end = code?.end else code_end
      from = if code?.last_part != code?.start { code_end } else { cue + 1 }
      cue = title.scan.next_cue(max(code_end, cue + 1))
    } else if word_at(title, at) is some(word) {
      whole = Span { start: number_start(title, word, code_end), end: number_end(title, word) }
      if phrase_around(title, whole) is some(span) {
        if not is_whole_count(title, word, whole) { fail LongerNumber { span } }
        counts.readable.push(word)
      } else if word.number > 1 and is_factor(title, whole, code_end) {
        counts.first_unread = counts.first_unread else whole
      }

      from = whole.end
    } else {
      from = at + 1
    }

    if at < from { at = title.scan.next_number_word(from) }
  }

  counts
}

// A number word, with its first three letters as a number, which is quicker to compare.
data Name { prefix: u32, text: Str, number: Amount }

fn prefix_of(bytes: u32) -> u32 { bytes & 0xff_ffff }

// The longer of two that start alike comes first.
const names_by_initial = List.filled_by(32, initial => {
  number_words.reversed().filter(entry => entry.0[0] & 31 == initial).map(((text, number)) => {
    Name { prefix: prefix_of(u32.wrap(text.bytes.load_le64_padded())), text, number }
  })
})

// Returns the longest number word that starts at `start`.
inline fn name_at<S: Scan>(title: Title<S>, start: Size) -> read Name? {
  text = title.scan.folded_text()[start..]
  prefix = prefix_of(text.load_le32(0))
  names_by_initial[prefix & 31].first_where(name => {
    name.prefix == prefix and text.starts_with(name.text)
  })
}

// Reads "six", and the start of "sixpack", "sixx2" or "twentyfour", but not "tennis" or "Thousand
// Island".
fn word_at<S: Scan>(title: Title<S>, start: Size) -> NumberWord? {
  name = try name_at(title, start)
  span = Span { start, end: start + name.text.size }
  if name.number == 1000 and title.is_any(title.word_after(span.end).span(), ["island"]) {
    return none
  }

  rest = title.slice(span.end, title.scan.word_end(span.end))
  is_number = rest.is_empty()
    or rest.starts_with("pack")
    or (rest is ['x'] and title.is_numeral_at(title.skip_spaces(span.end + 1)))
    or name_at(title, span.end)?.text.size == rest.size

  if is_number { NumberWord { span, number: name.number } } else { none }
}

// Whether the word at a cue may be a count, either to `in_digits` or to the rules for "twin pack".
// They also find one that runs into "pack" or an x.
pub simd fn may_be_count<S: Scan>(title: Title<S>, start: Size) -> Bool {
  text = title.scan.folded_text()[start..]
  size = if name_at(title, start) is some(name) {
    name.text.size
  } else {
    (pack_counts.first_where(word => text.starts_with(word)) else return false).size
  }

  not text[size].is_letter() or text[size] is 'p' | 'x' or name_at(title, start + size) is not none
}

// Whether one word below a hundred is all of the number, and no digits run into it.
fn is_whole_count<S: Scan>(title: Title<S>, word: NumberWord, whole: Span) -> Bool {
  whole == word.span
    and word.number < 100
    and not title.byte_before(whole.start).is_digit()
    and not title.byte(whole.end).is_digit()
}

// Returns where the number starts, in "half a dozen" or "2 dozen". Before `floor` is a model
// number.
fn number_start<S: Scan>(title: Title<S>, word: NumberWord, floor: Size) -> Size {
  if word.number < 100 and not title.is_any(word.span, ["dozen"]) { return word.span.start }

  var before = title.word_before(word.span.start)
  if before.end <= floor { return word.span.start }
  for text in before_dozen {
    if title.slice(floor, before.end).ends_with(text) {
      start = before.end - text.size
      if title.scan.word_start(start) == start { return start }
    }
  }

  // "1/2 a dozen" has a numeral too. In "a dozen eggs" the word stands alone.
  if title.is_any(before.span(), ["a"]) { before = title.word_before(before.start) }
  if before.start < before.end or before.end <= floor { return word.span.start }
  if not title.byte_before(before.end).is_digit() { return word.span.start }
  title.numeral_start(before.end)
}

// Returns where the number ends, in "twenty-one", "hundred and ten" or "two and a half".
fn number_end<S: Scan>(title: Title<S>, first: NumberWord) -> Size {
  var last = first
  loop {
    var next = word_beside(title, last.span)
    if title.is_any(next.span(), ["and"]) {
      half = title.word_after(title.word_after(next.end).end)
      if title.is_any(half.span(), ["half"]) { return half.end }
      if last.number >= 100 { next = title.word_after(next.end) }
    }

    word = word_at(title, next.start) else return last.span.end
    if not continues(title, last, word) { return last.span.end }
    last = word
  }
}

// "Pack of two Five Spice" has a count and a name, but "two six packs" is more than six.
fn continues<S: Scan>(title: Title<S>, last: NumberWord, next: NumberWord) -> Bool {
  (last.number >= 20 and next.number < 10)
    or last.number >= 100
    or next.number >= 20
    or title.is_any(next.span, ["dozen"])
    or (next.number > 1 and word_beside(title, next.span).is_pack_word())
}

fn word_beside<S: Scan>(title: Title<S>, number: Span) -> Word {
  title.word_after(title.skip_hyphens(number.end))
}

// Returns the number with the words that make it a count, or none if it's a name.
fn phrase_around<S: Scan>(title: Title<S>, number: Span) -> Span? {
  after = word_beside(title, number)
  if after.is_pack_word() { return Span { ..number, end: after.end } }

  before = title.word_before(number.start)
  has_article = title.is_any(before.span(), ["a"])
  of = if has_article { title.word_before(before.start) } else { before }
  if of.meaning != :of { return none }

  holder = title.word_before(of.start)
  is_count = match holder.meaning {
    :pack | :case | :container => true

    // "2 jars of Five Spice" has a name where "2 boxes of six" has a count.
    :containers(_) | :pieces(_) =>
      after.is_empty() or after.meaning == :times or is_uncounted_packs(title, holder)
    else => false
  }

  if not is_count { return none }

  span = Span { ..number, start: holder.start }
  if has_article { fail LongerNumber { span } }  // "case of a hundred"
  span
}

// Whether it follows an x that isn't in a model number, and isn't the length of "x six inches".
fn is_factor<S: Scan>(title: Title<S>, number: Span, code_end: Size) -> Bool {
  (before, after) = (title.word_before(number.start), word_beside(title, number))
  has_x = before.meaning == :times or title.byte_before(before.end) == '*'
  is_measure = after.meaning == :other_unit and not title.is_any(after.span(), ["in"])
  has_x and before.start >= code_end and not is_measure
}

// A number after these is never a name, so "packs of two assorted" goes as its digits do.
fn is_uncounted_packs<S: Scan>(title: Title<S>, holder: Word) -> Bool {
  var before = title.word_before(holder.start)
  if before.meaning == :modifier { before = title.word_before(before.start) }

  is_counted = title.byte_before(before.end).is_digit()
    or before.meaning is :double | :spelled(_)
    or word_at(title, before.start) is not none

  title.is_any(holder.span(), ["packs", "packets"]) and not is_counted
}
