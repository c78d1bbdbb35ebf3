// Reads what comes before a number, which can make it a count, or no quantity at all.
import ./counts { Level }
import ./scan { Scan }
import ./title { Title, Word }

// What a lead makes of its number.
pub type Effect =
  | plain
  | model         // a model number, a code or a price
  | label         // a word such as "size", which may or may not name the number
  | maybe_times   // X100, or the two of "Two 16 oz bottles"
  | limit         // "up to 20 kg" and "per 100g" aren't the contents
  | count(Level)  // pack of 6, or x12

// `start` is where the lead's words start.
pub data Lead { start: Size, effect: Effect }

// `code_end` is where the last labeled model number ended. Its words say nothing about this number.
pub fn read<S: Scan>(title: Title<S>, at: Size, code_end: Size) -> Lead {
  if title.byte_before(at) is '#' | '$' or is_in_code(title, at) {
    return Lead { start: at, effect: :model }
  }

  word = title.word_before(at)
  if word.start < code_end { return Lead { start: at, effect: :plain } }

  if word.meaning == :of {
    holder = title.word_before(word.start)
    match holder.meaning {
      :pack | :case => return Lead { start: holder.start, effect: :count(:outer) }
      :container => return Lead { start: holder.start, effect: :count(:piece) }
      else => {}
    }
  }

  effect: Effect = match word.meaning {
    :model_label => :model
    :limit | :per => :limit
    :quantity => :count(:outer)
    :times => effect_of_x(title, word)
    :spelled(_) => :maybe_times
    :label => if is_numbered_code(title, word, at) { :model } else { :label }
    :other_unit if title.slice(word.start, word.end) == "in".bytes => :label  // 2 in 1
    :to if title.word_before(word.start).meaning == :up => :limit
    else => if word.end == at and word.start < at {
      effect_of_touching(title, word)
    } else {
      :plain
    }
  }

  Lead { start: if effect is :count(_) | :maybe_times { word.start } else { at }, effect }
}

// Returns the "packs" of "packs of 2", or whichever word is in its place.
pub fn holder_before<S: Scan>(title: Title<S>, at: Size) -> Word? {
  of = title.word_before(at)
  if of.meaning == :of { title.word_before(of.start) } else { none }
}

// As in "2 packs of 6", or "boxes of 6". Where the word is singular, its effect is a count.
pub fn is_after_packs_of<S: Scan>(title: Title<S>, at: Size) -> Bool {
  holder_before(title, at)?.meaning is some(:containers(_) | :pieces(_))
}

// "Part Number 500L" has a code, but "Number: 6 cans" may have a count.
fn is_numbered_code<S: Scan>(title: Title<S>, label: Word, at: Size) -> Bool {
  title.is_any(label.span(), ["number"])
    and title.word_after(title.scan.numeral_end(at)).meaning is :unit(_)
}

// Letters that touch a number make a code, as in B12, unless they're a pack word and an x.
fn effect_of_touching<S: Scan>(title: Title<S>, letters: Word) -> Effect {
  stem = title.word_after(letters.start)
  is_times = stem.end < letters.end
    and stem.meaning is :pack | :case | :container | :containers(_) | :pieces(_) | :spelled(_)

  if is_times { :maybe_times } else { :model }
}

// "Cola x12" is a count, but "Nikon X100" and "M8 x 40" needn't be.
fn effect_of_x<S: Scan>(title: Title<S>, x: Word) -> Effect {
  before = title.word_before(x.start)
  if before.meaning == :model_label { return :model }

  is_after_code = before.start == before.end and title.byte_before(before.start).is_digit()
  if is_after_code or title.original[x.start] == 'X' { :maybe_times } else { :count(:outer) }
}

// Returns the few capitals that a hyphen ties to the number, as in XR-500L but not Oil-500ml.
fn capitals_before<S: Scan>(title: Title<S>, at: Size) -> Word? {
  hyphen = try title.hyphen_before(at)
  word = title.word_before(hyphen)
  if word.end < hyphen or word.is_empty() { return none }

  letters = title.original[word.start..word.end]
  if letters.size <= 3 and letters.all(letter => letter is 'A'..='Z') { word } else { none }
}

pub fn is_in_code<S: Scan>(title: Title<S>, at: Size) -> Bool {
  capitals_before(title, at)?.meaning == :unknown
}

// Whether a hyphen ties the number to what may be the start of a code, though it needn't be:
// GM-500G, or the 500G of AB12-500G. `floor` is where the last quantity or labeled code ended.
pub fn may_end_code<S: Scan>(title: Title<S>, at: Size, floor: Size) -> Bool {
  if capitals_before(title, at) is some(word) {
    // In "30 CM-500G", the capitals have a number of their own.
    return floor <= word.start
      and word.end - word.start <= 2
      and word.meaning is not :of | :weight | :each | :to | :up
      and not title.byte_before(title.word_before(word.start).end).is_digit()
  }

  var start = at
  while title.hyphen_before(start) is some(hyphen) and title.byte_before(hyphen).is_digit() {
    start = title.numeral_start(hyphen)
  }

  floor <= start < at and read(title, start, floor).effect == :model
}
