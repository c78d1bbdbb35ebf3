// Finds the words that can matter with no numeral beside them: model labels, and counts in words.
// A vector test picks out candidates, and a table then drops most of the false ones.
import masks

// How those words start. The vector test takes any mix of one group's letters, so the groups are
// chosen to spell few other words.
const groups: List<Str> = [
  "thre thir thou",
  "two ten twe twi",
  "four five fift fort",
  "six sku",
  "seve eigh elev",
  "nine hund mode",
  "doze doub trio trip",
  "duo mpn",
]

// Returns, for a letter's low four bits, a bit for each group that has it at this offset. A word
// that ends sooner allows any letter.
fn groups_by_letter(offset: Size) -> [u8; 16] {
  var found: [u8; 16] = [0; 16]
  for group, line in groups {
    for word in line.words() {
      for letter in 0..16 {
        if offset >= word.size or word[offset] & 15 == letter { found[letter] |= u8(1) << group }
      }
    }
  }

  found
}

const first_letters = groups_by_letter(0)
const second_letters = groups_by_letter(1)
const third_letters = groups_by_letter(2)
const fourth_letters = groups_by_letter(3)

// Finds where four letters all fit one group. Four shuffles cost far less than comparing with each
// word.
pub inline fn candidates(bytes: [u8]) -> u64 {
  masks.bitmask_x64(k => {
    fitting = first_letters[bytes[k] & 15]
      & second_letters[bytes[k + 1] & 15]
      & third_letters[bytes[k + 2] & 15]
      & fourth_letters[bytes[k + 3] & 15]

    fitting != 0
  })
}

const slot_bits = 8

inline fn slot_of(three_letters: u32) -> Size {
  Int((three_letters *% 0x1e37_79b1) >> (32 - slot_bits))
}

fn build_prefixes() -> [u32; 1 << slot_bits] {
  var slots: [u32; 1 << slot_bits] = [0; 1 << slot_bits]
  for line in groups {
    for word in line.words() {
      prefix = u32(word.bytes[..3].load_le64_padded())
      if slots[slot_of(prefix)] != 0 and slots[slot_of(prefix)] != prefix {
        panic("{word} needs another multiplier in slot_of")
      }

      slots[slot_of(prefix)] = prefix
    }
  }

  slots
}

const prefixes = build_prefixes()

// Whether a "#" is at `at`, or the first three letters of one of the words.
pub inline fn is_likely(folded: [u8], at: Size) -> Bool {
  prefix = folded.load_le32(at) & 0xff_ffff
  (prefixes[slot_of(prefix)] == prefix) | (prefix & 0xff == '#')
}

// Whether a cue can only be a model label, if it's anything. One letter tells, since no count in
// words starts with an m or has a k second.
pub inline fn is_label(folded: [u8], at: Size) -> Bool {
  is_model_or_mpn = folded[at] == 'm'
  is_sku = folded[at + 1] == 'k'
  (folded[at] == '#') | is_model_or_mpn | is_sku
}

// Whether a cue is the "pack" that `Scan.next_cue` also stops at. No other cue starts with a p.
pub inline fn is_pack(folded: [u8], at: Size) -> Bool { folded[at] == 'p' }
