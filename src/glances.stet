// Looks once at the 64 bytes around each numeral, ahead of the rules. Nothing here branches, so
// it's done for several numerals at a time, one in each lane of a vector.
import hint
import cpu/simd
import cpu/simd512
import ./numbers
import ./scan { Block }
import ./words { Class, classes_where }

// What a glance may show. Each is sure to be so if its bit is set, but may be so without that.
pub type Fact =
  | lone_size      // 500g, with nothing beside it that makes it more or less than a size
  | lone_count     // 6 cans
  | unscoped       // No word beside it can say "each" or "total".
  | no_quantity    // 40mm, 40% or 500XL
  | in_word        // B12 or #12
  | after_hyphen   // XR-500, or Oil-500
  | after_of       // Pack of 6
  | nutrient_next  // 20g protein
  | plain_lead     // What comes before says nothing about the number.
  | size           // These last ones are for the terms of "2 x 6 cans x 330ml".
  | count
  | factor  // It has no unit or symbol, unless that makes it a size or a count.
  | last_term

// Its parts are packed by hand, so that one store writes a vector of glances. One that's all zeros
// shows nothing.
pub type Glance = u64

const class_shift = 16
const size_shift = 24
const number_shift = 32

pub inline fn shows(glance: Glance, fact: Fact) -> Bool { glance & (u64(1) << Int(fact)) != 0 }

// The word after the numeral.
pub inline fn class_of(glance: Glance) -> Class {
  Int((glance >> class_shift) & (words.class_count - 1))
}

// The numeral's size in bytes, with the word's if that's a unit, a pack word or part of a code.
pub inline fn size_of(glance: Glance) -> Size { Int((glance >> size_shift) & 0xff) }

// A size's number in hundredths, or else a whole number. It's 0 if the rules have to read it.
pub inline fn number_of(glance: Glance) -> Size { Int(glance >> number_shift) }

// A word in a window. `class` has one bit set, as `start` and `end` do for their places.
type Seen { bytes: u64, key: u64, class: u64, start: u64, end: u64 }

inline fn Seen.is_any(self, classes: u64) -> Bool { @class & classes != 0 }

// Returns the byte this far from the word's start, or 0 if that wasn't loaded.
inline fn Seen.byte(self, offset: Size) -> u64 {
  if offset < 8 { (@bytes >> (8 * (offset & 7))) & 0xff } else { 0 }
}

// Whether it may be a known word and an x, as in "330mlx6".
inline fn Seen.may_end_in_times(self, gaps: u64, numerals: u64) -> Bool {
  last = @byte(distance(@start, @end >> 1))
  is_numeral_next = past(@end, gaps) & ~numerals == 0
  @is_any(unknown) & (@start != @end) & is_numeral_next & ((last == 'x') | (last == 0))
}

const unknown = u64(1) << words.unknown_class
const long = u64(1) << words.long_class
const units = classes_where(meaning => meaning is :unit(_))
const other_units = classes_where(meaning => meaning == :other_unit)
const pounds = classes_where(meaning => meaning == :unit(:pound))
const small_weights = classes_where(meaning => meaning is :unit(:gram | :milligram))
const packs = classes_where(meaning => meaning == :pack)
const pack_words = classes_where(meaning => meaning is :pack | :containers(_) | :pieces)
const ofs = classes_where(meaning => meaning == :of)
const nutrients = classes_where(meaning => meaning == :nutrient)
const links = long | classes_where(meaning => meaning is :times | :of)
const scopes_before = long | classes_where(meaning => meaning is :total | :weight | :of)
const scopes_after = long | classes_where(meaning => meaning is :each | :containers(_) | :total)

const leads = long | classes_where(meaning => {
  meaning is :of | :model_label | :limit | :per | :quantity | :times | :spelled(_) | :label | :to
})

const key_of_in = "in".bytes.load_le64_padded()

inline fn bit(fact: Fact, holds: Bool) -> u64 {
  if holds { u64(1) << Int(fact) } else { 0 }
}

// The masks of a window, and the bytes on each side of its numeral.
type Window {
  letters: u64,
  gaps: u64,
  numerals: u64,
  numeral_end: u64,
  byte_before: u64,
  byte_after: u64,
}

// In "Rice 500g, Organic", `before` is "rice", `word` is "g" and `next` is empty. `before` and
// `next` are found across more kinds of gap than the rules would cross, so the rules see either the
// same word or none.
inline fn facts(window: Window, before: Seen, word: Seen, next: Seen) -> u64 {
  is_no_lead = not before.is_any(leads) and before.key != key_of_in
  is_attached = window.letters & (numeral_bit >> 1) != 0 or window.byte_before -% '#' < 2
  is_hyphenated = window.byte_before == '-'
  is_plain = is_no_lead and not is_attached and not is_hyphenated
  is_unscoped =
    not before.is_any(scopes_before) and not next.is_any(scopes_after) and next.key != key_of_in

  is_word_sure = not word.may_end_in_times(window.gaps, window.numerals)
  is_no_pack = is_word_sure and not word.is_any(packs | long)
  is_unlinked = not next.is_any(links)
    and next.byte(0) != '*'
    and not next.may_end_in_times(window.gaps, window.numerals)

  is_size = word.is_any(units) and word.end & window.numerals == 0
  is_count = word.is_any(pack_words)
  is_touching = window.numeral_end & window.letters != 0
  is_code = word.is_any(unknown) and is_touching
  is_other = word.is_any(other_units) or window.byte_after == '%' or is_code

  // "24s" is a count. A symbol or a fraction may belong to a number that has no word after it.
  is_plural = word.key == 's'
  is_symbol = word.byte(0) -% '"' < 6 or word.byte(0) -% '.' < 12  // " # $ % & ' . / and digits
  is_bare = word.is_any(unknown) and is_word_sure and not is_touching and not is_symbol

  // As in "5mg/ml" and "1 lb 8 oz".
  after_word = word.byte(distance(word.start, word.end))
  may_be_rate = (after_word == '/' or after_word == 0) and next.is_any(units | other_units)
  may_go_on = may_be_rate or (word.is_any(pounds) and next.start & window.numerals != 0)
  is_nutrient = word.is_any(small_weights) and next.is_any(nutrients)

  is_lone = is_plain and is_unlinked
  bit(:lone_size, is_lone and is_size and not may_go_on and not is_nutrient)
    | bit(:lone_count, is_lone and is_count)
    | bit(:unscoped, is_unscoped)
    | bit(:no_quantity, is_lone and is_other and is_word_sure and not is_plural)
    | bit(:in_word, is_attached and is_no_lead and not before.is_any(packs) and is_no_pack)
    | bit(:after_hyphen, is_hyphenated and before.is_any(unknown) and is_no_pack)
    | bit(
      :after_of,
      before.is_any(ofs)
        and is_bare
        and is_unlinked
        and not next.is_any(scopes_after)
        and next.key != key_of_in,
    )
    | bit(:nutrient_next, is_plain and is_size and is_nutrient)
    | bit(:plain_lead, is_plain)
    | bit(:size, is_size)
    | bit(:count, is_count)
    | bit(:factor, not is_other)
    | bit(:last_term, is_unlinked and not may_go_on and (is_size or is_count or is_bare))
}

pub const lanes = 8
type Lane = Int where 0 <= it < lanes
type Row = [u64; lanes]

// Where each lane's window starts in the text.
type Starts = [Size; lanes]

// How many of the 64 bytes come before the numeral, and how many from it on may be loaded.
pub const reach_back = 24
const reach_ahead = 64
const numeral_bit: u64 = 1 << reach_back

// A vector instruction or a few, for each step of `f`.
inline fn row(f: fn(Lane) -> u64) -> Row {
  var out: Row = [0; lanes]
  for k in 0..lanes { out[k] = f(k) }
  out
}

// Moves a place up past a run of `over`, by the carry of a sum. It's lost at the window's end.
inline fn past(place: u64, over: u64) -> u64 { (place +% over) & ~over }

inline fn distance(from: u64, to: u64) -> Size { (to -% from).count_ones() }

// Moves a place as `Title.word_after` does. It's lost if that goes past the bytes at hand.
inline fn past_hyphen_and_spaces(place: u64, bytes: u64) -> u64 {
  spaced = if bytes & 0xff == '-' { bytes ^ ('-' ^ ' ') } else { bytes }
  skipped = (spaced ^ 0x2020_2020_2020_2020).trailing_zeros() >> 3
  if skipped < 8 { place <<% skipped } else { 0 }
}

inline fn mask_in(blocks: [Block], from: Starts, mask_of: fn(Block) -> u64) -> Row {
  require every k in 0..lanes { (from[k] >> 6) + 1 < blocks.size }

  low = row(k => mask_of(blocks[from[k] >> 6]))
  high = row(k => mask_of(blocks[(from[k] >> 6) + 1]))
  row(k => (low[k] >> (from[k] & 63)) | (high[k] <<% 1 <<% (63 - (from[k] & 63))))
}

// Returns the eight bytes from each place on. It takes as long as fifty other steps.
inline fn bytes_at(folded: [u8], from: Starts, places: Row) -> Row {
  require every k in 0..lanes { from[k] + reach_back + reach_ahead <= folded.size }

  row(k => folded.load_le64(from[k] + places[k].trailing_zeros()))
}

type SeenRow { bytes: Row, keys: Row, classes: Row, starts: Row, ends: Row }

inline fn look_up(bytes: Row, starts: Row, ends: Row) -> SeenRow {
  keys = row(k => words.key_of(bytes[k], distance(starts[k], ends[k])))
  classes = row(k => u64(1) << words.class_of(keys[k]))
  SeenRow { bytes, keys, classes, starts, ends }
}

inline fn SeenRow.lane(self, k: Lane) -> Seen {
  Seen { bytes: @bytes[k], key: @keys[k], class: @classes[k], start: @starts[k], end: @ends[k] }
}

const fl_oz = "fl oz".bytes.load_le64_padded()
const fl_point_oz = "fl. oz".bytes.load_le64_padded()

// Returns the places of the gap in "fl oz" or "fl. oz", which are looked up as one word.
inline fn gap_in_fluid_ounces(start: u64, bytes: u64) -> u64 {
  with_point = if words.key_of(bytes, 6) == fl_point_oz { (start <<% 2) | (start <<% 3) } else { 0 }
  if words.key_of(bytes, 5) == fl_oz { start <<% 2 } else { with_point }
}

inline fn glance_row(folded: [u8], blocks: [Block], from: Starts) -> Row {
  require every k in 0..lanes {
    from[k] + reach_back + reach_ahead <= folded.size and (from[k] >> 6) + 1 < blocks.size
  }

  letters = mask_in(blocks, from, block => block.letters)
  gaps = mask_in(blocks, from, block => block.gaps)
  numerals = mask_in(blocks, from, block => block.numerals)

  before_end = row(k => u64(1) << (~gaps[k] & (numeral_bit - 1)).bit_width())
  before_start =
    row(k => u64(1) << (~letters[k] & (before_end[k] -% 1) & (numeral_bit - 1)).bit_width())
  before = look_up(bytes_at(folded, from, before_start), before_start, before_end)

  numeral = bytes_at(folded, from, [numeral_bit >> 1; lanes])
  numeral_end = row(k => past(numeral_bit, numerals[k]))
  after = bytes_at(folded, from, numeral_end)

  word_start = row(k => past_hyphen_and_spaces(numeral_end[k], after[k]))
  word_bytes = bytes_at(folded, from, word_start)
  inner_gap = row(k => gap_in_fluid_ounces(word_start[k], word_bytes[k]))
  word_end = row(k => past(word_start[k], letters[k] | inner_gap[k]))
  word = look_up(word_bytes, word_start, word_end)

  next_start = row(k => past(word_end[k], gaps[k]))
  next_end = row(k => past(next_start[k], letters[k]))
  next = look_up(bytes_at(folded, from, next_start), next_start, next_end)

  shown = row(k => {
    window = Window {
      letters: letters[k],
      gaps: gaps[k],
      numerals: numerals[k],
      numeral_end: numeral_end[k],
      byte_before: numeral[k] & 0xff,
      byte_after: after[k] & 0xff,
    }

    facts(window, before.lane(k), word.lane(k), next.lane(k))
  })

  number = row(k => {
    numbers.short(numeral[k] >> 8, distance(numeral_bit, numeral_end[k]), shows(shown[k], :size))
  })

  row(k => {
    has_word = shows(shown[k], :size) or shows(shown[k], :count) or not shows(shown[k], :factor)
    size = distance(numeral_bit, if has_word { word_end[k] } else { numeral_end[k] })
    packed = shown[k]
      | (u64(word.classes[k].trailing_zeros()) << class_shift)
      | (u64(size) << size_shift)
      | (number[k] <<% number_shift)

    // A word or a gap that touches an edge may go on past it, and "fl ozone" is two words.
    is_whole = (before_start[k] > 1) & (next_end[k] != 0)
    if is_whole & ((inner_gap[k] == 0) | (word.classes[k] & units != 0)) { packed } else { 0 }
  })
}

// Any Size will do as a start, so the last vector can be filled up with leftovers. One with no
// whole window, such as the text's first numeral, gets a glance that shows nothing.
pub simd fn take_all(folded: [u8], blocks: [Block], starts: [Size], edit glances: [Glance]) {
  require glances.size == starts.size, folded.size >= 128, 64 * blocks.size >= folded.size

  hint.no_inline()
  simd512.enable()
  simd.enable_gathers()

  last_window = folded.size - reach_back - reach_ahead
  for index in 0..starts.size - lanes + 1 by lanes {
    var from: Starts = [0; lanes]
    for k in 0..lanes {
      from[k] = max(0, min(starts[index + k] - reach_back, last_window))
    }

    seen = glance_row(folded, blocks, from)
    for k in 0..lanes {
      glances[index + k] = if from[k] + reach_back == starts[index + k] { seen[k] } else { 0 }
    }
  }
}
