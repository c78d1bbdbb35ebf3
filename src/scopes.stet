// Reads whether a phrase is about each item or the whole package.
import ./scan { Scan }
import ./title { Span, Title }
import ./totals { Scope }

// Returns the scope, and the phrase's span widened to the words that give it.
pub fn read<S: Scan>(title: Title<S>, phrase: Span) -> (Scope, Span) {
  var after = title.word_after(phrase.end + Int(title.byte(phrase.end) == '.'))
  if title.slice(after.start, after.end) == "in".bytes { after = title.word_after(after.end) }
  to_after = Span { ..phrase, end: after.end }

  match after.meaning {
    :each => return (:each_item, to_after)
    :containers if title.word_after(after.end).meaning != :of => return (:each_item, to_after)
    :total => {
      // If a number follows, the word belongs to that. If a word does, it may be a brand.
      next = title.word_after(title.skip(after.end, ':'))
      if not title.is_numeral_at(next.start) and next.meaning is not :weight | :of {
        return (if next.end > next.start { :maybe_whole } else { :whole_package }, to_after)
      }
    }
    else => {}
  }

  nearest = title.word_before(phrase.start)
  before = if nearest.meaning is :weight | :of { title.word_before(nearest.start) } else { nearest }
  if before.meaning != :total { return (:unstated, phrase) }

  // "Total: 2 l" and "total weight 2 kg" are clear, but "Colgate Total 75ml" isn't.
  is_clear = before != nearest or title.byte(before.end) == ':'
  (if is_clear { :whole_package } else { :maybe_whole }, Span { ..phrase, start: before.start })
}
