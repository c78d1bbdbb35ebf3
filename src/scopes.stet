// Reads whether a phrase is about each item or the whole package.
import ./scan { Scan }
import ./terms
import ./title { Span, Title, Word }
import ./totals { Scope }

fn word_after_phrase<S: Scan>(title: Title<S>, phrase: Span) -> Word {
  title.word_after(title.past_point(phrase.end))
}

// Returns the scope, and the phrase's span widened to the words that give it.
pub fn read<S: Scan>(title: Title<S>, phrase: Span) -> (Scope, Span) {
  var after = word_after_phrase(title, phrase)
  if title.slice(after.start, after.end) == "in".bytes { after = title.word_after(after.end) }
  to_after = Span { ..phrase, end: after.end }

  match after.meaning {
    :each => return (:each_item, to_after)
    :containers(_) if title.word_after(after.end).meaning != :of =>
      return (:each_container, to_after)
    :total => {
      // If a number follows, the word belongs to that. If a word does, it may be a brand.
      next = title.word_after(title.skip(after.end, ':'))
      if not title.is_numeral_at(next.start) and next.meaning is not :weight | :of {
        return (if next.end > next.start { :maybe_whole } else { :whole_package }, to_after)
      }
    }
    else => {}
  }

  nearest = title.word_before(phrase.start)
  before = if nearest.meaning is :weight | :of { title.word_before(nearest.start) } else { nearest }
  if before.meaning != :total { return (:unstated, phrase) }

  // "Total: 2 l" and "total weight 2 kg" are clear, but "Colgate Total 75ml" isn't.
  is_clear = before != nearest or title.byte(before.end) == ':'
  (if is_clear { :whole_package } else { :maybe_whole }, Span { ..phrase, start: before.start })
}

// `read`, for a size. Its "total" may also be further off, past punctuation or "net weight".
// Without a word for the weight, that's only a reason for doubt.
pub fn read_for_size<S: Scan>(title: Title<S>, size: Span) -> (Scope, Span) {
  (scope, span) = read(title, size)
  if scope != :unstated { return (scope, span) }
  far_total_after(title, size) else far_total_before(title, size) else (:unstated, size)
}

// How many words may stand beside "total", as in "total net weight of".
const reach = 3

// What may stand between a total's words and its number. A comma or a closing bracket may not.
fn leads_on(byte: u8) -> Bool { byte is ' ' | '.' | ':' | '=' | '-' | '(' | '[' }

// Reads "2 kg total weight" and "2 kg (total)".
fn far_total_after<S: Scan>(title: Title<S>, size: Span) -> (Scope, Span)? {
  var last = title.word_after(title.gap_end(size.end))
  if last.meaning == :weight or title.is_any(last.span(), ["in"]) {
    last = title.word_after(last.end)
  }

  if last.meaning != :total { return none }

  var is_weight = false
  for _ in 0..reach {
    word = word_after_phrase(title, last.span())
    if word.meaning is not :weight | :of { break }
    (last, is_weight) = (word, is_weight or word.meaning == :weight)
  }

  // The words belong to a number that follows, though a count can't be a weight.
  var next = last.end
  while leads_on(title.byte(next)) { next += 1 }
  if title.is_numeral_at(next) {
    term = terms.read(title, next)
    if not is_weight or term.role is :size(_) or term.link(title) is not none { return none }
    if term.role is not :count(_) { return (:maybe_whole, Span { ..size, end: last.end }) }
  }

  is_last_word = title.word_after(title.skip(last.end, ':')).is_empty()
  if not is_weight and not is_last_word { return none }  // "75ml, Total Care"
  (
    if is_weight and is_last_word { :whole_package } else { :maybe_whole },
    Span { ..size, end: last.end },
  )
}

// Reads "Total Net Wt. 2 kg" and "Total - 2 kg".
fn far_total_before<S: Scan>(title: Title<S>, size: Span) -> (Scope, Span)? {
  var end = size.start
  while leads_on(title.byte_before(end)) { end -= 1 }

  var first = title.word_before(end), is_weight = false
  for _ in 0..reach {
    if first.meaning is not :weight | :of { break }
    (first, is_weight) = (title.word_before(first.start), is_weight or first.meaning == :weight)
  }

  if first.meaning != :total { return none }

  // A bare "total" may be in the last phrase's span, as in "2 kg total (4.4 lb)".
  if is_weight {
    (:whole_package, Span { ..size, start: first.start })
  } else {
    (:maybe_whole, size)
  }
}

// Whether the words around a size point to each item, in a way that `read` doesn't take as a scope.
// That's enough beside a multipack, but not beside pieces.
pub fn hints_at_each<S: Scan>(title: Title<S>, size: Span) -> Bool {
  // "each 34g", "each bar 34g" and "twin pack of 34g"
  nearest = title.word_before(size.start)
  is_hinted_before = match nearest.meaning {
    // "£2 each" is about the price.
    :each => not title.byte_before(title.word_before(nearest.start).end).is_digit()
    :container => title.word_before(nearest.start).meaning == :each
    :of => title.word_before(nearest.start).meaning is :pack | :containers(_)
    else => false
  }

  // "400g tins of beans", "34g x twin pack" and "34g (each)", but not "136g, each wrapped"
  after = title.word_after(title.gap_end(size.end))
  is_hinted_after = match after.meaning {
    :containers(_) => after == word_after_phrase(title, size)
    :times => title.word_after(after.end).meaning is :spelled(_) | :double
    :each => title.word_after(after.end).is_empty()
    else => false
  }

  is_hinted_before or is_hinted_after
}

// Whether "per" or a slash, and then a pack word, follow `end`.
pub fn is_per_pack_after<S: Scan>(title: Title<S>, end: Size) -> Bool {
  title.word_after_per(word_past_bracket(title, end)) is some(word) and word.is_pack_word()
}

fn word_past_bracket<S: Scan>(title: Title<S>, end: Size) -> Word {
  word = title.word_after(title.past_point(end))
  if title.byte(word.start) is '(' | '[' { title.word_after(word.start + 1) } else { word }
}

// Whether a count is of what's in every pack, as in "10 per box" or "12 pieces each". `size` is the
// next phrase, if that's only a size.
pub fn is_count_per_pack<S: Scan>(title: Title<S>, count: Span, size: Span?) -> Bool {
  // The phrase may hold the words itself, after its last digit.
  digits = title.slice(count.start, count.end).find_last_where(byte => byte.is_digit())
  if digits is some(last) and is_per_pack_after(title, count.start + last + 1) { return true }
  if is_per_pack_after(title, count.end) { return true }

  var next = word_past_bracket(title, count.end)
  if title.is_any(next.span(), ["in"]) { next = title.word_after(next.end) }
  if next.meaning == :each {
    follows_size = title.word_before(count.end).meaning is :unit(_)  // 6 x 330ml each
    return not follows_size and not (size is some(span) and is_each_of(title, next, span))
  }

  // "6 x 330ml cans/pack" and "10 ct masks per box", but not "12 cans Cherry / Pack of 12"
  (next.is_pack_word() or title.word_after(next.end).meaning == :per)
    and is_per_pack_after(title, next.end)
}

// As in "each 330ml" or "each can 330ml".
fn is_each_of<S: Scan>(title: Title<S>, each: Word, size: Span) -> Bool {
  nearest = title.word_before(size.start)
  each == if nearest.meaning == :container { title.word_before(nearest.start) } else { nearest }
}
