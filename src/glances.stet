// Looks once at the 64 bytes around each numeral, ahead of the rules. Nothing here branches, so
// it's done for several numerals at a time, one in each lane of a vector.
import cpu/simd
import cpu/simd512
import ./findings { Finding, Group, group_size }
import ./numbers
import ./scan { Block }
import ./words { Class }

// Its parts are packed by hand, so that one store writes a vector of glances. One that's all zeros
// shows nothing.
pub type Glance = u64

const class_shift = 16
const size_shift = 24
const number_shift = 32

pub inline fn shows(glance: Glance, finding: Finding) -> Bool {
  glance & (u64(1) << Int(finding)) != 0
}

// The word after the numeral.
pub inline fn class_of(glance: Glance) -> Class {
  Int((glance >> class_shift) & (words.class_count - 1))
}

// The numeral's size in bytes, with the word's if that's a unit, a pack word or part of a code.
pub inline fn size_of(glance: Glance) -> Size { Int((glance >> size_shift) & 0xff) }

// The number in hundredths if a unit follows it, or else a whole number. It's 0 if the rules have
// to read it.
pub inline fn number_of(glance: Glance) -> Size { Int(glance >> number_shift) }

pub const lanes = 8
type Lane = Int where 0 <= it < lanes
type Row = [u64; lanes]

// Where each lane's window starts in the text.
type Starts = [Size; lanes]

// How many of the 64 bytes come before the numeral, and how many from it on may be loaded.
pub const reach_back = 24
const reach_ahead = 64
const numeral_bit: u64 = 1 << reach_back

// A vector instruction or a few, for each step of `f`.
inline fn row(f: fn(Lane) -> u64) -> Row {
  var out: Row = [0; lanes]
  for k in 0..lanes { out[k] = f(k) }
  out
}

// Moves a place up past a run of `over`, by the carry of a sum. It's lost at the window's end.
inline fn past(place: u64, over: u64) -> u64 { (place +% over) & ~over }

inline fn distance(from: u64, to: u64) -> Size { (to -% from).count_ones() }

// Moves a place as `Title.word_after` does. It's lost if that goes past the bytes at hand.
inline fn past_hyphen_and_spaces(place: u64, bytes: u64) -> u64 {
  spaced = if bytes & 0xff == '-' { bytes ^ ('-' ^ ' ') } else { bytes }
  skipped = (spaced ^ 0x2020_2020_2020_2020).trailing_zeros() >> 3
  if skipped < 8 { place <<% skipped } else { 0 }
}

inline fn mask_in(blocks: [Block], from: Starts, mask_of: fn(Block) -> u64) -> Row {
  require every k in 0..lanes { (from[k] >> 6) + 1 < blocks.size }

  low = row(k => mask_of(blocks[from[k] >> 6]))
  high = row(k => mask_of(blocks[(from[k] >> 6) + 1]))
  row(k => (low[k] >> (from[k] & 63)) | (high[k] <<% 1 <<% (63 - (from[k] & 63))))
}

// Returns the eight bytes from each place on. It takes as long as fifty other steps.
inline fn bytes_at(folded: [u8], from: Starts, places: Row) -> Row {
  require every k in 0..lanes { from[k] + reach_back + reach_ahead <= folded.size }

  row(k => folded.load_le64(from[k] + places[k].trailing_zeros()))
}

inline fn classes(bytes: Row, starts: Row, ends: Row) -> Row {
  keys = row(k => words.key_of(bytes[k], distance(starts[k], ends[k])))
  row(k => u64(words.class_of(keys[k])))
}

// Returns the bytes from a short word's last one on.
inline fn from_last(bytes: Row, starts: Row, ends: Row) -> Row {
  row(k => bytes[k] >> (8 * ((distance(starts[k], ends[k]) + 7) & 7)))
}

inline fn put_low_bytes(edit column: [u8], values: Row) {
  require column.size == lanes

  for k in 0..lanes { column[k] = u8.wrap(values[k]) }
}

const fl_oz = "fl oz".bytes.load_le64_padded()
const fl_point_oz = "fl. oz".bytes.load_le64_padded()

// Returns the places of the gap in "fl oz" or "fl. oz", which are looked up as one word.
inline fn gap_in_fluid_ounces(start: u64, bytes: u64) -> u64 {
  with_point = if words.key_of(bytes, 6) == fl_point_oz { (start <<% 2) | (start <<% 3) } else { 0 }
  if words.key_of(bytes, 5) == fl_oz { start <<% 2 } else { with_point }
}

// Fills in `group` from member `first` on, and returns the rest of what their glances need.
inline fn look(folded: [u8], blocks: [Block], from: Starts, edit group: Group, first: Size) -> Row {
  require first + lanes <= group_size
  require every k in 0..lanes {
    from[k] + reach_back + reach_ahead <= folded.size and (from[k] >> 6) + 1 < blocks.size
  }

  end = first + lanes
  letters = mask_in(blocks, from, block => block.letters)
  gaps = mask_in(blocks, from, block => block.gaps)
  numerals = mask_in(blocks, from, block => block.numerals)

  before_end = row(k => u64(1) << (~gaps[k] & (numeral_bit - 1)).bit_width())
  before_start =
    row(k => u64(1) << (~letters[k] & (before_end[k] -% 1) & (numeral_bit - 1)).bit_width())
  before = classes(bytes_at(folded, from, before_start), before_start, before_end)
  put_low_bytes(edit group.before[first..end], before)

  numeral = bytes_at(folded, from, [numeral_bit >> 1; lanes])
  numeral_end = row(k => past(numeral_bit, numerals[k]))
  after = bytes_at(folded, from, numeral_end)
  put_low_bytes(edit group.byte_before[first..end], numeral)
  put_low_bytes(edit group.byte_after[first..end], after)

  word_start = row(k => past_hyphen_and_spaces(numeral_end[k], after[k]))
  word_bytes = bytes_at(folded, from, word_start)
  inner_gap = row(k => gap_in_fluid_ounces(word_start[k], word_bytes[k]))
  word_end = row(k => past(word_start[k], letters[k] | inner_gap[k]))
  word = classes(word_bytes, word_start, word_end)
  word_edge = from_last(word_bytes, word_start, word_end)
  put_low_bytes(edit group.word[first..end], word)
  put_low_bytes(edit group.word_first[first..end], word_bytes)
  put_low_bytes(edit group.word_last[first..end], word_edge)
  put_low_bytes(edit group.after_word[first..end], row(k => word_edge[k] >> 8))

  next_start = row(k => past(word_end[k], gaps[k]))
  next_end = row(k => past(next_start[k], letters[k]))
  next_bytes = bytes_at(folded, from, next_start)
  put_low_bytes(edit group.next[first..end], classes(next_bytes, next_start, next_end))
  put_low_bytes(edit group.next_first[first..end], next_bytes)
  put_low_bytes(edit group.next_last[first..end], from_last(next_bytes, next_start, next_end))

  number = row(k => {
    numbers.short(numeral[k] >> 8, distance(numeral_bit, numeral_end[k]), is_unit(word[k]))
  })

  row(k => {
    packed = u64(distance(numeral_bit, numeral_end[k]))
      | (word[k] <<% class_shift)
      | (u64(distance(numeral_bit, word_end[k])) << size_shift)
      | (number[k] <<% number_shift)

    // A word or a gap that touches an edge may go on past it, and "fl ozone" is two words.
    is_whole = before_start[k] > 1 and next_end[k] != 0 and (inner_gap[k] == 0 or is_unit(word[k]))
    if is_whole { packed } else { 0 }
  })
}

const unit_classes = words.classes_where(meaning => meaning is :unit(_))

inline fn is_unit(class: u64) -> Bool { (unit_classes >> Int(class & 63)) & 1 != 0 }

// `looked` has the numeral's own size where the findings will go, and is 0 if it can't be used.
inline fn with_findings(looked: u64, shown: u64) -> Glance {
  has_word = shows(shown, :size) or shows(shown, :count) or not shows(shown, :factor)
  sized = if has_word {
    looked
  } else {
    (looked & ~(0xff << size_shift)) | ((looked & 0xff) << size_shift)
  }

  if looked == 0 { 0 } else { (sized & ~0xff) | shown }
}

// Any Size will do as a start, so the last vector can be filled up with leftovers. One with no
// whole window, such as the text's first numeral, gets a glance that shows nothing.
pub simd fn take_all(folded: [u8], blocks: [Block], starts: [Size], edit glances: [Glance]) {
  require glances.size == starts.size, folded.size >= 128, 64 * blocks.size >= folded.size

  simd512.enable()
  simd.enable_gathers()

  last_window = folded.size - reach_back - reach_ahead
  var group = Group {}, low: [u8; group_size] = [0; group_size], high = copy low
  for group_start in 0..starts.size by group_size {
    members = min(group_size, starts.size - group_start)
    some_starts = starts[group_start..group_start + members]
    edit some_glances = glances[group_start..group_start + members]
    for first in 0..members - lanes + 1 by lanes {
      var from: Starts = [0; lanes]
      for k in 0..lanes {
        from[k] = max(0, min(some_starts[first + k] - reach_back, last_window))
      }

      looked = look(folded, blocks, from, edit group, first)
      for k in 0..lanes {
        is_inside = from[k] + reach_back == some_starts[first + k]
        some_glances[first + k] = if is_inside { looked[k] } else { 0 }
      }
    }

    for k in 0..group_size { (low[k], high[k]) = group.findings(k) }
    for first in 0..members - lanes + 1 by lanes {
      shown = row(k => u64(low[first + k]) | (u64(high[first + k]) << 8))
      for k in 0..lanes {
        some_glances[first + k] = with_findings(some_glances[first + k], shown[k])
      }
    }
  }
}
