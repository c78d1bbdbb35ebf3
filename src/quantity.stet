// Decides one title's total, or why it needs review.
import ./counts { Count }
import ./doubts { Doubt }
import ./numbers { Number }
import ./phrases { Phrase }
import ./review { Reason }
import ./scan { Scan }
import ./scopes
import ./spelled
import ./title { Cues, Cursor, Span, Title }
import ./totals { Measure, Total }
import ./units { Amount, Unit }
import ./combining

pub type Outcome = total(Total) | review(Reason)

// `items` is the number that the counts give, if the outcome is `each_or_total` and no other reason
// fits the title.
pub data Decision { outcome: Outcome, items: Amount? = none }

// It's used for one title after another, to save allocations.
pub type Judge { reader: phrases.Reader, scratch: combining.Scratch, finds_items: Bool }

// Only prices need a decision's `items`, so they take no time unless they're asked for.
pub fn Judge.new(finds_items: Bool = false) -> Judge {
  Judge { reader: phrases.Reader.new(), scratch: combining.Scratch.new(), finds_items }
}

// The phrases that the last decision rests on.
pub fn Judge.evidence(self) -> [Phrase] { @reader.found }

// `spare` is overwritten, if the title has to be scanned again with its counts in digits.
pub inline fn Judge.decide<S: Scan>(
  edit self,
  title: Title<S>,
  edit cursor: Cursor,
  edit spare: S,
) -> Decision {
  cues = title.cues(edit cursor)
  if cues.has_words
      and @decide_in_digits(title, cues, cursor.numeral, edit spare) is some(decision) {
    return decision
  }

  @decide_as_written(title, cues, edit cursor)
}

// Revises the decision that `decide` just gave, with the title's ounces read as fluid ones. Beside
// a weight in another unit they're left alone, or "12 oz (340 g)" would conflict with itself. It
// needs a cursor of its own, since `decide`'s has passed the title.
pub simd fn Judge.as_drink<S: Scan>(
  edit self,
  title: Title<S>,
  decision: Decision,
  edit cursor: Cursor,
  edit spare: S,
) -> Decision {
  has_ounces = @reader.found.any(phrase => phrase.measure?.unit == :ounce)
  has_other_weight = @reader.found.any(phrase => {
    phrase.measure is some(size) and size.unit.kind == :weight and size.unit != :ounce
  })

  // A title in review may have ounces that the reader dropped when it gave up.
  if has_other_weight or (decision.outcome is :total(_) and not has_ounces) { return decision }
  @decide(Title { ..title, is_drink: true }, edit cursor, edit spare)
}

// Returns none if the title has no count in words.
simd fn Judge.decide_in_digits<S: Scan>(
  edit self,
  title: Title<S>,
  cues: Cues,
  first_numeral: Size,
  edit spare: S,
) -> Decision? {
  var cursor = Cursor { ..Cursor.new(title.scan), numeral: first_numeral }
  respelled = spelled.in_digits(title) catch longer {
    // The reader may have a loose number of its own to show, such as the 2 of "2 dozen eggs".
    var span = longer.span
    @reader.read(title, cues, edit cursor) catch doubt {
      if doubt.reason == :loose_number { span = doubt.span }
    }

    return @refuse(Doubt { reason: :loose_number, span })
  }

  digits = try respelled
  spare.replace_text(digits.text)
  rewritten = Title {
    scan: spare,
    original: digits.text,
    start: spelled.margin,
    end: digits.text.size,
    is_drink: title.is_drink,
  }

  var fresh = Cursor.new(spare)
  decision = @decide_as_written(rewritten, rewritten.cues(edit fresh), edit fresh)
  for edit phrase in @reader.found {
    phrase.span = Span {
      start: digits.position_in_title(phrase.span.start),
      end: digits.position_in_title(phrase.span.end),
    }
  }

  decision
}

inline fn Judge.decide_as_written<S: Scan>(
  edit self,
  title: Title<S>,
  cues: Cues,
  edit cursor: Cursor,
) -> Decision {
  @reader.read(title, cues, edit cursor) catch doubt { return @refuse(doubt) }
  total = combining.combine(title, edit @reader.found, edit @scratch) catch reason {
    if not @finds_items or reason != :each_or_total { return Decision { outcome: :review(reason) } }

    items = combining.items_in_review(title, @reader.found, edit @scratch)
    return Decision { outcome: :review(reason), items }
  }

  Decision { outcome: :total(total) }
}

fn Judge.refuse(edit self, doubt: Doubt) -> Decision {
  @reader.found.clear()
  @reader.found.push(Phrase { span: doubt.span })
  Decision { outcome: :review(doubt.reason) }
}
