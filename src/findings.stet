// Says which shortcuts fit a numeral, from the words and bytes around it. Each of those is one byte
// here, so that a vector holds 64 numerals.
import ./loose
import ./words { Meaning, class_count }

// What a glance may show. Each is sure to be so if its bit is set, but may be so without that.
pub type Finding =
  | lone_size       // 500g, with nothing beside it that makes it more or less than a size
  | lone_count      // 6 cans
  | unscoped        // No word beside it can say "each" or "total".
  | no_quantity     // 40mm, 40% or 500XL
  | in_word         // B12 or #12
  | after_hyphen    // XR-500, or Oil-500
  | after_of        // Pack of 6
  | maybe_nutrient  // 20g protein, or Protein: 20g
  | plain_lead      // What comes before says nothing about the number.
  | size            // These last ones are for the terms of "2 x 6 cans x 330ml".
  | count
  | factor  // It has no unit or symbol, unless that makes it a size or a count.
  | last_term

pub const group_size = 64
pub type Member = Int where 0 <= it < group_size
type Column = [u8; group_size]

// In "Rice 500g; Organic", `before` is "rice", `word` is "g" and `next` is empty. Those three are
// classes. `before` and `next` are found across every kind of gap that the rules would cross, so
// the rules see either the same word or none. An empty word's first byte is the one in its place.
pub data Group {
  before: Column = [0; group_size],
  byte_before: Column = [0; group_size],
  byte_after: Column = [0; group_size],
  word: Column = [0; group_size],
  word_first: Column = [0; group_size],
  word_last: Column = [0; group_size],   // any byte, if the word is empty or long
  after_word: Column = [0; group_size],  // the same, or 0 if the word has eight letters
  next: Column = [0; group_size],
  next_first: Column = [0; group_size],
  next_last: Column = [0; group_size],
}

// What matters about a word, in each of its three places.
type Before = lead | scope | pack | of | nutrient | unknown
type After = unit | other_unit | pound | small_weight | pack | pack_word | unknown
type Next = link | scope | rate | nutrient | unknown

// A long word may be anything.
fn is_before(role: Before, class: words.Class) -> Bool {
  (meaning, is_long) = (words.meanings[class], class == words.long_class)
  match role {
    :lead => is_long or class == words.in_class or is_lead(meaning)
    :scope => is_long or meaning is :total | :weight | :of
    :pack => meaning == :pack
    :of => meaning == :of
    :nutrient => meaning == :nutrient
    :unknown => class == words.unknown_class
  }
}

// Whether leads.stet looks any further at the word.
fn is_lead(meaning: Meaning) -> Bool {
  meaning is :of | :model_label | :limit | :per | :quantity | :times | :spelled(_) | :label | :to
}

fn is_after(role: After, class: words.Class) -> Bool {
  meaning = words.meanings[class]
  match role {
    :unit => meaning is :unit(_)
    :other_unit => meaning == :other_unit
    :pound => meaning == :unit(:pound)
    :small_weight => meaning is :unit(:gram | :milligram)
    :pack => meaning == :pack or class == words.long_class
    :pack_word => meaning is :pack | :containers(_) | :pieces(_)
    :unknown => class == words.unknown_class
  }
}

// A word may only lead to the nutrient, as in "4g net carbs".
fn is_next(role: Next, class: words.Class) -> Bool {
  (meaning, is_long) = (words.meanings[class], class == words.long_class)
  match role {
    :link => is_long or meaning is :times | :of
    :scope =>
      is_long or class == words.in_class or meaning is :each | :containers(_) | :total | :weight
    :rate => meaning is :unit(_) | :fluid | :other_unit | :per
    :nutrient => class == words.kind_class or meaning is :nutrient | :total | :weight
    :unknown => class == words.unknown_class
  }
}

// Returns, for each class, a bit for each role that it has.
fn roles_by_class<R: Any>(roles: [R], has_role: fn(R, words.Class) -> Bool) -> [u8; class_count] {
  var bits: [u8; class_count] = [0; class_count]
  for class in 0..class_count {
    for index, role in roles { bits[class] |= u8(has_role(role, class)) << index }
  }

  bits
}

const roles_before = roles_by_class(Before.all, is_before)
const roles_after = roles_by_class(After.all, is_after)
const roles_next = roles_by_class(Next.all, is_next)

inline fn as_before(roles: u8, role: Before) -> Bool { roles & (u8(1) << Int(role)) != 0 }
inline fn as_after(roles: u8, role: After) -> Bool { roles & (u8(1) << Int(role)) != 0 }
inline fn as_next(roles: u8, role: Next) -> Bool { roles & (u8(1) << Int(role)) != 0 }

inline fn is_letter(byte: u8) -> Bool { byte -% 'a' < 26 or byte > 127 }
inline fn is_digit(byte: u8) -> Bool { byte -% '0' < 10 }

// Goes by a word's first and last letters.
inline fn may_be_time(first: u8, last: u8) -> Bool {
  ((first == 'h') & ((last == 'h') | (last == 'r')))
    | ((first == 'm') & ((last == 'n') | (last == 'e')))
}

expect words.times_of_rates.all(word => may_be_time(word[0], word[word.size - 1]))

// The finding's bit in its byte of the two.
inline fn bit(finding: Finding, holds: Bool) -> u8 {
  if holds { u8(1) << (Int(finding) & 7) } else { 0 }
}

// Returns a bit for each finding that holds, as the low byte and the high one.
pub inline fn Group.findings(self, k: Member) -> (u8, u8) {
  before = roles_before[@before[k] & 63]
  word = roles_after[@word[k] & 63]
  next = roles_next[@next[k] & 63]

  is_attached = is_letter(@byte_before[k]) or @byte_before[k] -% '#' < 2  // or a dollar sign
  is_hyphenated = @byte_before[k] == '-'
  may_be_split = loose.may_split(@byte_before[k])  // 1·5 kg
  is_plain = not (as_before(before, :lead) or is_attached or is_hyphenated or may_be_split)

  // An unknown word may be a known one and an x, as in "330mlx6".
  is_word_sure = not (as_after(word, :unknown) and @word_last[k] == 'x')
  is_next_sure = not (as_next(next, :unknown) and @next_last[k] == 'x')
  is_no_pack = is_word_sure and not as_after(word, :pack)
  is_unlinked = is_next_sure and not as_next(next, :link) and @next_first[k] != '*'

  is_size = as_after(word, :unit) and @after_word[k] != 0 and not is_digit(@after_word[k])
  is_count = as_after(word, :pack_word)
  is_touching = is_letter(@byte_after[k])
  is_code = as_after(word, :unknown) and is_touching
  is_other = as_after(word, :other_unit) or @byte_after[k] == '%' or is_code

  // A symbol or a fraction may belong to a number with no word: " # $ % & ' . / or a digit.
  is_symbol = @word_first[k] -% '"' < 6 or @word_first[k] -% '.' < 12
  is_bare = as_after(word, :unknown) and is_word_sure and not is_touching and not is_symbol
  is_plural = @word_first[k] == 's' and @word_last[k] == 's'    // 24s
  may_be_free = @word_first[k] == 'f' and @word_last[k] == 'e'  // +1free

  may_be_rate = as_next(next, :rate) or may_be_time(@next_first[k], @next_last[k])  // 500L/h
  goes_on = may_be_rate or (as_after(word, :pound) and is_digit(@next_first[k]))    // 1 lb 8 oz
  is_nutrient =
    as_after(word, :small_weight) and (as_next(next, :nutrient) or as_before(before, :nutrient))

  is_lone = is_plain and is_unlinked
  may_multiply = @byte_before[k] == 'x'  // cansx6
  is_in_word =
    is_attached and not (as_before(before, :lead) or as_before(before, :pack) or may_multiply)
  low = bit(:lone_size, is_lone and is_size and not goes_on and not is_nutrient)
    | bit(:lone_count, is_lone and is_count)
    | bit(:unscoped, not (as_before(before, :scope) or as_next(next, :scope)))
    | bit(:no_quantity, is_lone and is_other and is_word_sure and not (is_plural or may_be_free))
    | bit(:in_word, is_in_word and is_no_pack)
    | bit(:after_hyphen, is_hyphenated and as_before(before, :unknown) and is_no_pack)
    | bit(
      :after_of,
      as_before(before, :of) and is_bare and is_unlinked and not as_next(next, :scope),
    )
    | bit(:maybe_nutrient, is_plain and is_size and is_nutrient)

  high = bit(:plain_lead, is_plain)
    | bit(:size, is_size)
    | bit(:count, is_count)
    | bit(:factor, not is_other)
    | bit(:last_term, is_unlinked and not goes_on and (is_size or is_count or is_bare))

  (low, high)
}

expect Int(Finding.plain_lead) == 8
