// Finds numerals and words with bit masks, which have one bit for each byte of the text.
import masks
import ./fold { block_size }
import ./words

// What the rules may ask about a text. The tests answer the same questions with plain loops.
// Positions run up to the original text's size, where there's always a newline.
pub trait Scan {
  of(text: [u8]) -> Self
  folded_text(self) -> [u8]

  // The first position from here on where a numeral starts or a line ends.
  next_stop(self, from: Size) -> Size

  // A numeral is digits, with any `.`, `,` or `/` between two of them, and the point of `.5`.
  numeral_end(self, from: Size) -> Size

  // The first position from here on where "pack", "model", "sku", "mpn" or "#" starts, or a line
  // ends. "Twin pack" has no digits, and a model number needn't start with one.
  next_cue(self, from: Size) -> Size

  // The first position from here on where a word starts as "two" to "thousand" do, or a line ends.
  // It may follow an x that starts the word, as in "2×six". The masks also stop at a few other
  // words.
  next_number_word(self, from: Size) -> Size

  word_end(self, from: Size) -> Size
  word_start(self, end: Size) -> Size
}

type Block { stops: u64, cues: u64, number_words: u64, numerals: u64, letters: u64 }
pub type Masks { folded: List<u8>, blocks: List<Block> }

pub fn Masks.new(text: [u8]) -> Masks {
  folded = fold.fold(text)
  blocks = classify(folded)
  Masks { folded, blocks }
}

// Returns a bit for each position in a block where `text` starts.
inline fn starts_of(bytes: [u8], text: Str) -> u64 {
  var found = u64.max_value()
  for offset in 0..text.size {
    found &= masks.bitmask_x64(k => bytes[k + offset] == text[offset])
  }

  found
}

// Returns, for each letter, a bit for each of these groups of words that has it at this offset. A
// word that ends sooner allows any letter.
fn groups_by_letter(offset: Size) -> [u8; 32] {
  var groups: [u8; 32] = [0; 32]
  for (word, number) in words.number_words {
    if number == 1 { continue }
    group = ["th", "t", "f", "s", "e", "n", "d", "h"].find_where(start => word.starts_with(start))
      else panic("no group for {word}")

    for letter in 0..32 {
      if offset >= word.size or word[offset] & 31 == letter { groups[letter] |= u8(1) << group }
    }
  }

  groups
}

const first_letters = groups_by_letter(0)
const second_letters = groups_by_letter(1)
const third_letters = groups_by_letter(2)
const fourth_letters = groups_by_letter(3)

// Finds where four letters all fit one group, which few words but the numbers do. Four shuffles
// cost far less than comparing with each word.
inline fn number_word_candidates(bytes: [u8]) -> u64 {
  masks.bitmask_x64(k => {
    groups = first_letters[bytes[k] & 31]
      & second_letters[bytes[k + 1] & 31]
      & third_letters[bytes[k + 2] & 31]
      & fourth_letters[bytes[k + 3] & 31]

    groups != 0
  })
}

simd fn classify(folded: [u8]) -> List<Block> {
  var blocks = List<Block>()
  blocks.reserve(folded.size / block_size)

  // Each of these is the last bit of a mask of the block before.
  var digit_carry: u64 = 0, word_carry: u64 = 0, numeral_carry: u64 = 0
  var letter_carry: u64 = 0, x_carry: u64 = 0
  for at in 0..folded.size - block_size by block_size {
    bytes = folded[at..at + block_size + 4]
    digits = masks.bitmask_x64(k => bytes[k] -% '0' < 10)
    letters = masks.bitmask_x64(k => (bytes[k] -% 'a' < 26) | (bytes[k] >= 128))
    points = masks.bitmask_x64(k => bytes[k] == '.')
    marks = masks.bitmask_x64(k => (bytes[k] == ',') | (bytes[k] == '/')) | points
    newlines = masks.bitmask_x64(k => bytes[k] == '\n')

    before_digit = masks.bitmask_x64(k => bytes[k + 1] -% '0' < 10)
    after_digit = (digits <<% 1) | digit_carry
    after_word = ((letters | points) <<% 1) | word_carry  // The points of "No.5" and "...5"
    numerals = digits | (before_digit & ((marks & after_digit) | (points & ~after_word)))
    starts = numerals & ~((numerals <<% 1) | numeral_carry)

    cues = starts_of(bytes, "pack")
      | starts_of(bytes, "model")
      | starts_of(bytes, "sku")
      | starts_of(bytes, "mpn")
      | starts_of(bytes, "#")

    word_starts = letters & ~((letters <<% 1) | letter_carry)
    leading_xs = word_starts & starts_of(bytes, "x")
    number_words = number_word_candidates(bytes) & (word_starts | (leading_xs <<% 1) | x_carry)
    blocks.push(Block {
      stops: starts | newlines,
      cues: cues | newlines,
      number_words: number_words | newlines,
      numerals,
      letters,
    })

    (letter_carry, x_carry) = (letters >> 63, leading_xs >> 63)
    (digit_carry, word_carry, numeral_carry) =
      (digits >> 63, (letters | points) >> 63, numerals >> 63)
  }

  // The last block is all newlines.
  all = u64.max_value()
  blocks.push(Block { stops: all, cues: all, number_words: all, numerals: 0, letters: 0 })
  blocks
}

// Returns the first position from `from` on whose bit is set. The last block ends every search.
inline fn Masks.first_set(self, from: Size, mask: fn(Block) -> u64) -> Size {
  var index = from / block_size
  near = mask(@blocks[index]) >> (from % block_size)
  if near != 0 { return from + near.trailing_zeros() }

  loop {
    index += 1
    bits = mask(@blocks[index])
    if bits != 0 { return index * block_size + bits.trailing_zeros() }
  }
}

pub Masks is Scan {
  fn of(text: [u8]) -> Masks { Masks.new(text) }
  fn folded_text(self) -> [u8] { @folded }
  fn next_stop(self, from: Size) -> Size { @first_set(from, block => block.stops) }
  fn next_cue(self, from: Size) -> Size { @first_set(from, block => block.cues) }
  fn next_number_word(self, from: Size) -> Size { @first_set(from, block => block.number_words) }
  fn numeral_end(self, from: Size) -> Size { @first_set(from, block => ~block.numerals) }
  fn word_end(self, from: Size) -> Size { @first_set(from, block => ~block.letters) }

  fn word_start(self, end: Size) -> Size {
    var index = end / block_size
    var others = ~@blocks[index].letters & ((u64(1) << (end % block_size)) - 1)
    while others == 0 and index > 0 {
      index -= 1
      others = ~@blocks[index].letters
    }

    index * block_size + others.bit_width()
  }
}
