// Reads whether a phrase is about each item or the whole package.
import ./scan { Scan }
import ./title { Span, Title, Word }
import ./totals { Scope }

fn word_after_phrase<S: Scan>(title: Title<S>, phrase: Span) -> Word {
  title.word_after(phrase.end + Int(title.byte(phrase.end) == '.'))
}

// Returns the scope, and the phrase's span widened to the words that give it.
pub fn read<S: Scan>(title: Title<S>, phrase: Span) -> (Scope, Span) {
  var after = word_after_phrase(title, phrase)
  if title.slice(after.start, after.end) == "in".bytes { after = title.word_after(after.end) }
  to_after = Span { ..phrase, end: after.end }

  match after.meaning {
    :each => return (:each_item, to_after)
    :containers(_) if title.word_after(after.end).meaning != :of => return (:each_item, to_after)
    :total => {
      // If a number follows, the word belongs to that. If a word does, it may be a brand.
      next = title.word_after(title.skip(after.end, ':'))
      if not title.is_numeral_at(next.start) and next.meaning is not :weight | :of {
        return (if next.end > next.start { :maybe_whole } else { :whole_package }, to_after)
      }
    }
    else => {}
  }

  nearest = title.word_before(phrase.start)
  before = if nearest.meaning is :weight | :of { title.word_before(nearest.start) } else { nearest }
  if before.meaning != :total { return (:unstated, phrase) }

  // "Total: 2 l" and "total weight 2 kg" are clear, but "Colgate Total 75ml" isn't.
  is_clear = before != nearest or title.byte(before.end) == ':'
  (if is_clear { :whole_package } else { :maybe_whole }, Span { ..phrase, start: before.start })
}

// Whether the words around a size point to each item, in a way that `read` doesn't take as a scope.
// That's enough beside a multipack, but not beside pieces.
pub fn hints_at_each<S: Scan>(title: Title<S>, size: Span) -> Bool {
  // "each 34g", "each bar 34g" and "twin pack of 34g"
  nearest = title.word_before(size.start)
  is_hinted_before = match nearest.meaning {
    // "£2 each" is about the price.
    :each => not title.byte_before(title.word_before(nearest.start).end).is_digit()
    :container => title.word_before(nearest.start).meaning == :each
    :of => title.word_before(nearest.start).meaning is :pack | :containers(_)
    else => false
  }

  // "400g tins of beans", "34g x twin pack" and "34g (each)", but not "136g, each wrapped"
  after = title.word_after(title.gap_end(size.end))
  is_hinted_after = match after.meaning {
    :containers(_) => after == word_after_phrase(title, size)
    :times => title.word_after(after.end).meaning is :spelled(_) | :double
    :each => title.word_after(after.end).is_empty()
    else => false
  }

  is_hinted_before or is_hinted_after
}
