// Says what joins two neighboring phrases: something that multiplies them, a sign or a word alone,
// or a word that adds one product to another.
import masks
import ./phrases { Phrase }
import ./scan { Scan }
import ./terms { Term }
import ./title { Span, Title, Word }
import ./words { Meaning }

// What may multiply two phrases, and which of three rules heed it. Changing a cell changes answers.
// - `keeps_counts_apart`: equal counts on its two sides aren't one count stated twice.
// - `is_an_x`: it counts where NOTES.md says that an x joins a count to a size, which "of" doesn't.
// - `relates_sizes`: of two sizes, the one that it joins to a count is one item's.
//
// Inside a phrase a star is an x like any other, but between two only the last rule heeds it.
// That's a gap, which README.md lists.
table Multiplier     | keeps_counts_apart: Bool | is_an_x: Bool | relates_sizes: Bool {
  // twin pack x 2, or 330ml cans x 6
  x                  | true                     | true          | true
  // (100g) * 4 tins
  star               | false                    | false         | true
  // 2 boxes of twin packs
  of                 | true                     | false         | true
  // 2 pack, tubes of (2 ct)
  of_after_container | true                     | false         | false
  // case of 6 six packs
  plural             | true                     | false         | false
}

fn multiplier_between<S: Scan>(title: Title<S>, before: Span, after: Span) -> Multiplier? {
  first = word_past_gap(title, before.end)
  has_container = first.start < after.start and first.meaning is :container | :containers(_)
  word = if has_container { word_past_gap(title, first.end) } else { first }

  // The x may be in either phrase, as it is in "2x (twin pack)" and "(330ml) x6".
  if leads_to(title, word, :times, after) { return :x }
  if word.start == after.start
      and (title.word_before(before.end).meaning == :times
        or title.word_before(after.end).meaning == :times) {
    return :x
  }

  if leads_to(title, word, :of, after) {
    return if has_container { :of_after_container } else { :of }
  }

  sign = title.gap_end(before.end)
  if title.byte(sign) == '*' and title.gap_end(sign + 1) == after.start { return :star }

  is_plural_next = title.skip_spaces(before.end) == after.start
    and title.word_before(before.end).is_empty()
    and title.word_before(after.end).meaning is :containers(_)

  if is_plural_next { :plural } else { none }
}

inline fn word_past_gap<S: Scan>(title: Title<S>, at: Size) -> Word {
  title.word_after(title.gap_end(at))
}

// Whether the word has this meaning, and starts the phrase or has only punctuation before it.
inline fn leads_to<S: Scan>(title: Title<S>, word: Word, meaning: Meaning, phrase: Span) -> Bool {
  word.meaning == meaning and title.gap_end(word.end) >= phrase.start
}

// Whether the title multiplies two phrases that have equal counts.
pub fn are_factors<S: Scan>(title: Title<S>, before: Span, after: Span) -> Bool {
  multiplier_between(title, before, after)?.keeps_counts_apart == true
}

// Returns the index of the phrase whose count an x joins to the size at `at`. That's the same
// phrase in "6 x 330ml", and a neighbor in "330ml cans x 6" or "6 x (330ml)".
pub fn count_joined_by_x<S: Scan>(title: Title<S>, found: [Phrase], at: Size) -> Size? {
  if found[at].measure is none { return none }
  if found[at].count is some(count) {
    return if count.has_x { at } else { none }
  }

  joined_count(title, found, at, multiplier => multiplier.is_an_x)
}

// Whether an x, a star or "of" joins the size at `at` to a count in a phrase of its own.
pub fn is_joined_to_count<S: Scan>(title: Title<S>, found: [Phrase], at: Size) -> Bool {
  joined_count(title, found, at, multiplier => multiplier.relates_sizes) is not none
}

// Returns the index of a neighbor that's only a count, if a heeded multiplier is between the two.
inline fn joined_count<S: Scan>(
  title: Title<S>,
  found: [Phrase],
  at: Size,
  is_heeded: fn(Multiplier) -> Bool,
) -> Size? {
  size = found[at].span
  if at > 0
      and found[at - 1].measure is none
      and multiplier_between(title, found[at - 1].span, size) is some(multiplier)
      and is_heeded(multiplier) {
    return at - 1
  }

  next = try found.get(at + 1)
  if next.measure is not none { return none }
  if is_heeded(try multiplier_between(title, size, next.span)) { at + 1 } else { none }
}

// Whether there's only one of these signs and any spaces. The point of "oz." is part of its size.
pub fn is_sign_between<S: Scan>(title: Title<S>, before: Span, after: Span, signs: Str) -> Bool {
  sign = title.skip_spaces(title.past_point(before.end))
  signs.bytes.has(title.byte(sign)) and title.skip_spaces(sign + 1) == after.start
}

// Whether there's only "total" and punctuation. The word may start the second phrase.
pub fn is_total_between<S: Scan>(title: Title<S>, before: Span, after: Span) -> Bool {
  leads_to(title, word_past_gap(title, before.end), :total, after)
}

// Whether "and", "with", a plus sign or the like adds the second phrase's product to the first's.
// Unlike a multiplier, it may have other words around it.
pub inline fn joins_products<S: Scan>(title: Title<S>, before: Phrase, after: Phrase) -> Bool {
  // The mask never changes what the words of the gap say.
  claim result == has_joiner(
    title.slice(min(before.span.end, after.span.start), after.span.start),
    are_alike(before, after),
  )

  start = min(before.span.end, after.span.start)
  size = after.span.start - start

  // Every joiner has a plus sign, an ampersand or a letter, and the usual gap has none.
  if title.scan.has_shortcuts() {
    near = title.slice(start, start + 16)
    signs = masks.bitmask_x16(k => (near[k] == '+') | (near[k] == '&') | (near[k] -% 'a' < 26))
    if signs.trailing_zeros() >= size { return false }
  }

  has_joiner(title.slice(start, after.span.start), are_alike(before, after))
}

// "500g Salt & Vinegar, 6 pack" is one product.
inline fn are_alike(a: Phrase, b: Phrase) -> Bool {
  (a.measure is not none and b.measure is not none) or (a.count is not none and b.count is not none)
}

spec fn has_sign(text: [u8]) -> Bool {
  any byte in text { byte is '+' | '&' | 'a'..='z' }
}

fn has_joiner(gap: [u8], is_alike: Bool) -> Bool {
  claim if result { has_sign(gap) }

  if gap.has('+') { return true }

  var ends_with_joiner = false, start: Size = 0
  for end in 0..=gap.size {
    if end < gap.size and is_in_word(gap[end]) { continue }
    if start < end {
      ends_with_joiner = is_joiner(gap[start..end]) or is_short_with(gap, start)
    }

    if ends_with_joiner and is_alike { return true }
    start = end + 1
  }

  ends_with_joiner
}

fn is_in_word(byte: u8) -> Bool { byte is 'a'..='z' | '0'..='9' | '&' or byte > 127 }

fn is_joiner(word: [u8]) -> Bool {
  claim if result { has_sign(word) }

  word.has('&')
    or word == "and".bytes
    or word == "plus".bytes
    or word == "with".bytes
    or word == "or".bytes
}

// Whether the word at `start` is "w/", but not "w/o", "w/out" or the watts of "9 W/60 W".
fn is_short_with(gap: [u8], start: Size) -> Bool {
  claim if result { has_sign(gap) }

  rest = gap[start..].strip_prefix("w/") else return false
  word = rest[..rest.find_where(byte => not is_in_word(byte)) else rest.size]
  is_watts = word is ['0'..='9', ..] and gap[..start].trim_end() is [.., '0'..='9']
  not is_watts and word is not "o" | "out"
}

// Whether what a term took for watts may be the "w/" of "pack of 2 w/ aloe". One that touches its
// number, as in "60W/", isn't.
pub inline fn ends_in_with<S: Scan>(title: Title<S>, term: Term) -> Bool {
  if title.byte(term.end) != '/' { return false }

  word = title.word_after(term.numeral.end)
  word.start > term.numeral.end and is_short_with(title.slice(word.start, title.end), 0)
}
