// One title inside a scanned text, and the words around a position in it.
import ./cues
import ./glances { Glance }
import ./scan { Scan }
import ./spelled
import ./words { Meaning }

// Byte offsets in the scanned text. The end is just past the last byte.
pub data Span { start: Size, end: Size }

fn is_inside_char(text: [u8], at: Size) -> Bool { at < text.size and text[at] & 0xc0 == 0x80 }

// Widens a span of a title that's UTF-8. The x that "×" is folded to stands on its second byte.
pub fn Span.in_whole_chars(self, text: [u8]) -> Span {
  var start = @start, end = @end
  while is_inside_char(text, start) { start -= 1 }
  while is_inside_char(text, end) { end += 1 }
  Span { start, end }
}

// A word is empty, and unknown, if there's no letter where it was looked for.
pub data Word { start: Size, end: Size, meaning: Meaning }

pub fn Word.is_empty(self) -> Bool { @start == @end }
pub fn Word.span(self) -> Span { Span { start: @start, end: @end } }

pub fn Word.is_pack_word(self) -> Bool {
  @meaning is :pack | :case | :container | :containers(_) | :pieces(_)
}

// A tab, a carriage return or a newline is on each side, so no word or numeral crosses its ends.
// With `is_drink`, its ounces are assumed to be fluid ones.
pub data Title<S> { scan: read S, original: [u8], start: Size, end: Size, is_drink: Bool = false }

// How far the titles so far have got through a scan's lists of numerals and cues.
pub data Cursor {
  numeral_starts: [Size],
  glances: [Glance],
  cue_starts: [Size],
  numeral: Size = 0,
  cue: Size = 0,
}

pub inline fn Cursor.new<S: Scan>(scan: S) -> Cursor {
  numeral_starts = scan.numeral_starts()
  glances = scan.glances()[..numeral_starts.size]
  Cursor { numeral_starts, glances, cue_starts: scan.cue_starts() }
}

// Where a title's search for cues has to start, and whether it may have a count in words. If it
// doesn't, the search can end after `last`.
pub data Cues { first: Size, last: Size, has_words: Bool }

pub inline fn Title.cues<S: Scan>(self, edit cursor: Cursor) -> Cues {
  if not @scan.has_shortcuts() {
    return Cues { first: @scan.next_cue(@start), last: @end, has_words: true }
  }

  starts = cursor.cue_starts
  if starts[cursor.cue] >= @end { return Cues { first: @end, last: @end, has_words: false } }

  while starts[cursor.cue] < @start { cursor.cue += 1 }
  first = starts[cursor.cue]
  var has_words = false
  while starts[cursor.cue] < @end {
    at = starts[cursor.cue]
    has_words =
      has_words or (not cues.is_label(@scan.folded_text(), at) and spelled.may_be_count(self, at))
    cursor.cue += 1
  }

  // "Pack" only matters beside one of those words, and it may come before the first.
  Cues {
    first: if has_words { @scan.next_cue(@start) } else { first },
    last: starts[max(cursor.cue - 1, 0)],
    has_words,
  }
}

pub inline fn Title.byte<S: Scan>(self, at: Size) -> u8 { @scan.folded_text()[at] }

pub inline fn Title.byte_before<S: Scan>(self, at: Size) -> u8 {
  if at > @start { @byte(at - 1) } else { '\n' }
}

pub inline fn Title.slice<S: Scan>(self, start: Size, end: Size) -> [u8] {
  @scan.folded_text()[start..end]
}

pub inline fn Title.skip<S: Scan>(self, from: Size, skipped: u8) -> Size {
  var at = from
  while @byte(at) == skipped { at += 1 }
  at
}

pub inline fn Title.skip_spaces<S: Scan>(self, from: Size) -> Size { @skip(from, ' ') }

// Passes the point of an abbreviation that ends at `end`, if it has one.
pub inline fn Title.past_point<S: Scan>(self, end: Size) -> Size { end + Int(@byte(end) == '.') }

// These are folded to " - ". So is an em dash, which is no hyphen.
fn starts_with_wide_hyphen(text: [u8]) -> Bool {
  text is [0xe2, 0x80, 0x90..=0x93, ..] | [0xe2, 0x88, 0x92, ..]
}

pub fn Title.skip_hyphens<S: Scan>(self, from: Size) -> Size {
  var at = @skip(from, '-')
  while starts_with_wide_hyphen(@original[at..]) { at = @skip(at + 3, '-') }
  at
}

// Returns where a hyphen of any kind starts, if one ends at `at`.
pub fn Title.hyphen_before<S: Scan>(self, at: Size) -> Size? {
  if @byte_before(at) == '-' { return at - 1 }
  if at >= @start + 3 and starts_with_wide_hyphen(@original[at - 3..]) { at - 3 } else { none }
}

// Whether the span is one of these words, in any case.
pub inline fn Title.is_any<S: Scan>(self, span: Span, texts: [Str]) -> Bool {
  texts.any(text => @slice(span.start, span.end) == text.bytes)
}

fn is_gap(byte: u8) -> Bool { byte is ' ' | ',' | '.' | '-' | '/' | '(' | ')' | '[' | ']' }

// Returns where the spaces and punctuation before `at` start.
pub fn Title.gap_start<S: Scan>(self, at: Size) -> Size {
  var start = at
  while is_gap(@byte_before(start)) { start -= 1 }
  start
}

// Returns where the spaces and punctuation from `at` on end.
pub fn Title.gap_end<S: Scan>(self, at: Size) -> Size {
  var end = at
  while is_gap(@byte(end)) { end += 1 }
  end
}

pub inline fn Title.is_numeral_at<S: Scan>(self, at: Size) -> Bool {
  // The bytes are tested first, since the next numeral may be a whole long title away.
  at < @end and @byte(@past_point(at)).is_digit() and @scan.next_stop(at) == at
}

// Returns where the numeral that ends at `end` starts.
pub fn Title.numeral_start<S: Scan>(self, end: Size) -> Size {
  var start = end
  while @byte_before(start) is '0'..='9' | '.' | ',' | '/' { start -= 1 }
  @scan.next_stop(start)
}

// "½" is folded to ".5", and a numeral leaves out a point that follows a letter. What's left of it
// mustn't be read as 5.
pub inline fn Title.starts_inside_char<S: Scan>(self, numeral_start: Size) -> Bool {
  is_inside_char(@original, numeral_start)
}

inline fn Title.word<S: Scan>(self, start: Size, end: Size) -> Word {
  Word { start, end, meaning: @scan.meaning(start, end) }
}

// Returns the word that follows `at` after any spaces, or after a hyphen as in "12-pack".
pub fn Title.word_after<S: Scan>(self, at: Size) -> Word {
  start = @skip_spaces(if @byte(at) == '-' { at + 1 } else { at })
  end = @scan.word_end(start)
  if end == start { return Word { start, end, meaning: :unknown } }

  word = @word(start, end)

  // In "330mlx6", the x runs into the unit.
  if word.meaning == :unknown and end - start > 1 and @byte(end - 1) == 'x' {
    stem = @word(start, end - 1)
    if stem.meaning != :unknown and @is_numeral_at(@skip_spaces(end)) { return stem }
  }

  word
}

// Returns the word that comes before `at` and a hyphen, any spaces, or the marks of "No. 5" and
// "SKU: 5".
pub fn Title.word_before<S: Scan>(self, at: Size) -> Word {
  var end = at - Int(@byte_before(at) == '-')
  while @byte_before(end) is ' ' | '.' | ':' { end -= 1 }
  start = @scan.word_start(end)
  if start == end { Word { start, end, meaning: :unknown } } else { @word(start, end) }
}

// Returns the "box" of "per box" or "/box", if `link` is that "per" or the empty word at that
// slash. Each rule has its own place to look for the link, and its own words that may follow.
pub inline fn Title.word_after_per<S: Scan>(self, link: Word) -> Word? {
  is_slash = link.is_empty() and @byte(link.start) == '/'
  if is_slash or link.meaning == :per { @word_after(link.end + Int(is_slash)) } else { none }
}
