// What the words and bytes around a numeral show about it. A fact is a test of each of a few
// places, so looking every place up in a table, and keeping the bits that they share, tests all
// facts at once.
import ./words { Entry, entry_count }

// In "Rice 500g, Organic", `before` is "rice", `word` is "g" and `next` is "organic". `before` and
// `next` are found across more kinds of gap than the rules would cross, so the rules see either the
// same word or none. Each is unknown if there's no word there.
type Place =
  | before(Entry)
  | byte_before(u8)
  | byte_after(u8)
  | word(Entry)
  | word_last_byte(u8)
  | byte_after_word(u8)
  | next(Entry)
  | next_first_byte(u8)
  | next_last_byte(u8)

pub type Fact =
  | plain_lead         // What comes before says nothing about the number.
  | quiet_before       // Nor can it give a scope, as "total" does.
  | after_of           // Pack of 6
  | in_word            // B12 or #12
  | after_hyphen       // XR-500, or Oil-500
  | size               // 500g
  | count              // 6 cans
  | other_unit         // 40mm
  | percent            // 40%
  | code               // 500XL
  | bare               // The number has no unit, pack word, symbol or fraction.
  | first_of_two       // 12 fl oz, or 80 tea bags
  | unlinked           // No x, star or "of" follows the word.
  | quiet_after        // Nor does a word that can give a scope.
  | rate               // 5mg/ml
  | more_after_pounds  // 1 lb 8 oz
  | nutrient_next      // 20g protein
  | x_ends_word        // 330mlx6
  | x_ends_next

fn is_letter(byte: u8) -> Bool { byte.is_letter() or byte > 127 }
fn is_unknown(entry: Entry) -> Bool { entry.key == 0 }
fn is_in(entry: Entry) -> Bool { entry.key == "in".bytes.load_le64_padded() }

// Whether leads.stet passes over the word.
fn is_no_lead(entry: Entry) -> Bool {
  is_lead = entry.meaning is :of
    | :model_label
    | :limit
    | :per
    | :quantity
    | :times
    | :spelled(_)
    | :label
    | :to

  not (is_lead or is_in(entry) or entry.is_long)
}

// Whether what's at this place lets the fact hold.
fn allows(fact: Fact, place: Place) -> Bool {
  match (fact, place) {
    (:plain_lead, :before(entry)) => is_no_lead(entry)
    (:plain_lead, :byte_before(byte)) => not is_letter(byte) and byte is not '#' | '$' | '-'

    (:quiet_before, :before(entry)) =>
      entry.meaning is not :total | :weight | :of and not entry.is_long

    (:after_of, :before(entry)) => entry.meaning == :of

    (:in_word, :before(entry)) => is_no_lead(entry) and entry.meaning != :pack
    (:in_word, :byte_before(byte)) => is_letter(byte) or byte is '#' | '$'
    (:after_hyphen, :before(entry)) => is_unknown(entry)
    (:after_hyphen, :byte_before(byte)) => byte == '-'
    (:in_word | :after_hyphen, :word(entry)) => entry.meaning != :pack and not entry.is_long

    (:size, :word(entry)) => entry.meaning is :unit(_)
    (:size, :byte_after_word(byte)) => not byte.is_digit()

    (:count, :word(entry)) => entry.meaning is :pack | :containers(_) | :pieces
    (:other_unit, :word(entry)) => entry.meaning == :other_unit
    (:percent, :byte_after(byte)) => byte == '%'

    (:code, :byte_after(byte)) => is_letter(byte)
    (:code, :word(entry)) => is_unknown(entry)
    (:code, :word_last_byte(byte)) => byte != 's'  // 24s

    (:bare, :byte_after(byte)) => not is_letter(byte)
    (:bare, :word(entry)) => is_unknown(entry)
    (:bare, :byte_after_word(byte)) => byte is not '0'..='9' | '.' | '/' | '%' | '"' | '\'' | '$'

    (:first_of_two, :word(entry)) => entry.meaning is :fluid | :modifier | :double

    (:unlinked, :next(entry)) => entry.meaning is not :times | :of and not entry.is_long
    (:unlinked, :next_first_byte(byte)) => byte != '*'

    (:quiet_after, :next(entry)) =>
      entry.meaning is not :each | :containers(_) | :total and not (is_in(entry) or entry.is_long)

    (:rate, :byte_after_word(byte)) => byte == '/'
    (:rate, :next(entry)) => entry.meaning is :unit(_) | :other_unit

    (:more_after_pounds, :word(entry)) => entry.meaning == :unit(:pound)
    (:more_after_pounds, :next_first_byte(byte)) => byte.is_digit()

    (:nutrient_next, :word(entry)) => entry.meaning is :unit(:gram | :milligram)
    (:nutrient_next, :next(entry)) => entry.meaning == :nutrient

    (:x_ends_word, :word(entry)) | (:x_ends_next, :next(entry)) => is_unknown(entry)
    (:x_ends_word, :word_last_byte(byte)) | (:x_ends_next, :next_last_byte(byte)) => byte == 'x'

    else => true
  }
}

// A bit for each fact that holds.
pub type Facts = u32

pub fn set_of(listed: [Fact]) -> Facts {
  var set: Facts = 0
  for fact in listed { set |= u32(1) << Int(fact) }
  set
}

// The facts that each word or byte allows, at each place.
pub data Allowed {
  before: [Facts; entry_count],
  byte_before: [Facts; 256],
  byte_after: [Facts; 256],
  word: [Facts; entry_count],
  word_last_byte: [Facts; 256],
  byte_after_word: [Facts; 256],
  next: [Facts; entry_count],
  next_first_byte: [Facts; 256],
  next_last_byte: [Facts; 256],
}

fn allowed_at(place: Place) -> Facts { set_of(Fact.all.filter(fact => allows(fact, place))) }

fn by_entry(place_of: fn(Entry) -> Place) -> [Facts; entry_count] {
  var sets: [Facts; entry_count] = [0; entry_count]
  for id, entry in words.entries { sets[id] = allowed_at(place_of(entry)) }
  sets
}

fn by_byte(place_of: fn(u8) -> Place) -> [Facts; 256] {
  var sets: [Facts; 256] = [0; 256]
  for byte, edit set in sets { set = allowed_at(place_of(u8(byte))) }
  sets
}

pub const allowed = Allowed {
  before: by_entry(entry => :before(entry)),
  byte_before: by_byte(byte => :byte_before(byte)),
  byte_after: by_byte(byte => :byte_after(byte)),
  word: by_entry(entry => :word(entry)),
  word_last_byte: by_byte(byte => :word_last_byte(byte)),
  byte_after_word: by_byte(byte => :byte_after_word(byte)),
  next: by_entry(entry => :next(entry)),
  next_first_byte: by_byte(byte => :next_first_byte(byte)),
  next_last_byte: by_byte(byte => :next_last_byte(byte)),
}
