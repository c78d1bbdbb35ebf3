// Looks once at the 64 bytes around each numeral, ahead of the rules. There's almost no branch
// here, so the processor works on several numerals at a time.
import hint
import masks
import ./facts { Facts, allowed }
import ./words { EntryId }

// The sizes count from the numeral's start. With no facts, it says nothing but where that is.
pub data Glance {
  start: Size,
  facts: Facts = 0,
  word: EntryId = words.unknown_word,  // the word after the numeral, or "floz" for "fl. oz"
  whole_size: u8 = 0,                  // its digits before any mark
  numeral_size: u8 = 0,
  term_size: u8 = 0,  // the numeral and the word
}

// How many of the 64 bytes come before the numeral.
pub const reach_back = 24
const numeral_bit: u64 = 1 << reach_back
const window_size = 64 + 8

const first_of_two = facts.set_of([:first_of_two])
const fluid_ounce = words.entry_of("floz".bytes.load_le64_padded())

// Moves a single bit up past a run of `over`, by the carry of a sum. It's lost at the window's end.
inline fn past(bit: u64, over: u64) -> u64 { (bit +% over) & ~over }

inline fn entry_at(window: [u8], start: Size, end: Size) -> EntryId {
  words.entry_of(words.key_of(window.load_le64(start), end - start))
}

// Returns the entry for two words that are one unit or pack word, or else the first one's.
fn joined(first: EntryId, second: EntryId, has_point: Bool) -> EntryId {
  match (words.meaning_of_entry(first), words.meaning_of_entry(second)) {
    (:fluid, :unit(:ounce)) => fluid_ounce
    (:modifier | :double, :containers(_) | :pieces) if not has_point => second
    else => first
  }
}

inline fn glance_at(window: [u8], start: Size) -> Glance {
  require window.size == window_size

  digits = masks.bitmask_x64(k => window[k] -% '0' < 10)
  letters = masks.bitmask_x64(k => (window[k] -% 'a' < 26) | (window[k] >= 128))
  spaces = masks.bitmask_x64(k => window[k] == ' ')
  hyphens = masks.bitmask_x64(k => window[k] == '-')
  punctuation = masks.bitmask_x64(k => window[k] -% ',' < 4)  // , - . and /
  gaps = spaces | punctuation | masks.bitmask_x64(k => window[k] == ':')
  commas = masks.bitmask_x64(k => window[k] == ',')

  before_end = (~(gaps & ~commas) & (numeral_bit - 1)).bit_width()
  before_start = (~letters & ((u64(1) << before_end) - 1)).bit_width()
  before = entry_at(window, before_start, before_end)

  numeral_end = past(numeral_bit, digits | (punctuation & ~hyphens & (digits >> 1)))
  word_start = past(numeral_end +% (numeral_end & hyphens), spaces)
  var word_end = past(word_start, letters)
  var word = entry_at(window, word_start.trailing_zeros(), word_end.trailing_zeros())

  var next_start = past(word_end, gaps & ~commas), next_end = past(next_start, letters)
  var next = entry_at(window, next_start.trailing_zeros(), next_end.trailing_zeros())

  if allowed.word[word] & first_of_two != 0 {
    has_point = window[word_end.trailing_zeros()] == '.'
    both = joined(word, next, has_point)
    if both != word and past(word_end <<% Int(has_point), spaces) == next_start {
      (word, word_end) = (both, next_end)
      next_start = past(word_end, gaps & ~commas)
      next_end = past(next_start, letters)
      next = entry_at(window, next_start.trailing_zeros(), next_end.trailing_zeros())
    }
  }

  // A word or a numeral that touches an edge may go on past it.
  if before_start == 0 or next_end.trailing_zeros() >= 63 { return Glance { start } }

  Glance {
    start,
    facts: allowed.before[before]
      & allowed.byte_before[window[reach_back - 1]]
      & allowed.byte_after[window[numeral_end.trailing_zeros()]]
      & allowed.word[word]
      & allowed.word_last_byte[window[word_end.trailing_zeros() - 1]]
      & allowed.byte_after_word[window[word_end.trailing_zeros()]]
      & allowed.next[next]
      & allowed.next_first_byte[window[next_start.trailing_zeros()]]
      & allowed.next_last_byte[window[next_end.trailing_zeros() - 1]],
    word,
    whole_size: u8((~digits >> reach_back).trailing_zeros()),
    numeral_size: u8(numeral_end.trailing_zeros() - reach_back),
    term_size: u8(word_end.trailing_zeros() - reach_back),
  }
}

pub simd fn take_all(folded: [u8], starts: [Size], edit glances: [Glance]) {
  require glances.size == starts.size

  hint.no_inline()

  for index, start in starts {
    from = start - reach_back
    glances[index] = if from >= 0 and from + window_size <= folded.size {
      glance_at(folded[from..from + window_size], start)
    } else {
      Glance { start }
    }
  }
}
