// Finds numerals and words with bit masks, which have one bit for each byte of the text.
import masks
import ./cues
import ./fold { Folded, block_size }
import ./glances { Glance }
import ./positions { Positions }
import ./words { Meaning }

// What the rules may ask about a text. The tests answer the same questions with plain loops.
// Positions run up to the original text's size, where there's always a newline.
pub trait Scan {
  replace_text(edit self, text: [u8])
  folded_text(self) -> [u8]

  // If not, every title is read by the rules alone, and the cues and glances aren't used.
  has_shortcuts(self) -> Bool

  // Where each numeral starts, in order, and then `positions.past_all`.
  numeral_starts(self) -> [Size]

  // A glance at each of those numerals.
  glances(self) -> [Glance]

  // Where each model label and each word that may be a count starts, and then `positions.past_all`.
  // It may list other words too, but none that starts with a p, as `cues.is_pack` needs.
  cue_starts(self) -> [Size]

  // The first position from here on where a numeral starts or a line ends.
  next_stop(self, from: Size) -> Size

  // A numeral is digits, with any `.`, `,` or `/` between two of them, and the point of `.5`.
  numeral_end(self, from: Size) -> Size

  // The first position from here on where "pack", "model", "sku", "mpn" or "#" starts, or a line
  // ends. "Twin pack" has no digits, and a model number needn't start with one.
  next_cue(self, from: Size) -> Size

  // The first position from here on where a word starts as "two" to "thousand" do, or a line ends.
  // It may follow an x that starts the word, as in "2×six". The masks also stop at a few other
  // words.
  next_number_word(self, from: Size) -> Size

  word_end(self, from: Size) -> Size
  word_start(self, end: Size) -> Size
  meaning(self, start: Size, end: Size) -> Meaning
}

pub data Block {
  newlines: u64 = 0,
  starts: u64 = 0,  // of numerals
  cues: u64 = 0,
  numerals: u64 = 0,
  letters: u64 = 0,
  gaps: u64 = 0,     // spaces, and the marks that the rules may cross on their way to a word
  skipped: u64 = 0,  // each line's first field, if that is no part of its title
}

// It's used for one text after another, to save allocations.
pub type Masks {
  folded: Folded = Folded.new(),
  blocks: List<Block> = [],
  newlines: Positions = Positions.new(),
  numerals: Positions = Positions.new(),
  cues: Positions = Positions.new(),
  seen: List<Glance> = [],  // one for each of `numerals`, and then room for more
}

pub fn Masks.empty() -> Masks { Masks {} }

pub fn Masks.new(text: [u8]) -> Masks {
  var scan = Masks {}
  scan.scan(text, false)
  scan
}

pub fn Masks.is_utf8(self) -> Bool { @folded.is_utf8 }

// Where each line ends, and then some places past the text.
pub fn Masks.line_ends(self) -> [Size] { @newlines.all() }

// With `skips_first_field`, what comes before a line's first tab is left out of the lists. That's
// an id or a price.
pub simd fn Masks.scan(edit self, text: [u8], skips_first_field: Bool) {
  @folded.fold(text)

  // The last block is all newlines.
  last = @folded.bytes.size / block_size - 1
  padding = Block { newlines: u64.max_value() }
  @blocks.grow_to(last + 1, padding)
  @blocks[last] = padding
  classify(@folded.bytes, skips_first_field, edit @blocks[..last])

  blocks = @blocks[..last]
  @newlines.list(blocks, 2, block => block.newlines)
  @numerals.list(blocks, 4, block => block.starts & ~block.skipped)
  @cues.list(blocks, 2, block => block.cues & ~block.skipped)
  @cues.retain(at => cues.is_likely(@folded.bytes, at))
  @cues.finish()
  @numerals.finish()

  starts = @numerals.padded(glances.lanes)
  @seen.grow_to(starts.size, 0)
  glances.take_all(@folded.bytes, @blocks, starts, edit @seen[..starts.size])
}

// Moves a mask on by one byte. `before` is the same mask of the block before.
inline fn shifted(mask: u64, before: u64) -> u64 { (mask <<% 1) | (before >> 63) }

// A space, a bracket, or one of , - . / : =
inline fn is_gap(byte: u8) -> Bool {
  is_bracket = (byte -% '(' < 2) | (byte == '[') | (byte == ']')
  is_bracket | (byte == ' ') | (byte -% ',' < 4) | (byte == ':') | (byte == '=')
}

simd fn classify(folded: [u8], skips_first_field: Bool, edit blocks: [Block]) {
  var last_digits: u64 = 0, last_words: u64 = 0, last_numerals: u64 = 0
  var last_letters: u64 = 0, last_xs: u64 = 0, last_open_fields = u64.max_value()
  for index, edit block in blocks {
    at = index * block_size
    bytes = folded[at..at + block_size + 4]
    digits = masks.bitmask_x64(k => bytes[k] -% '0' < 10)
    letters = masks.bitmask_x64(k => (bytes[k] -% 'a' < 26) | (bytes[k] >= 128))
    points = masks.bitmask_x64(k => bytes[k] == '.')
    marks = masks.bitmask_x64(k => (bytes[k] == ',') | (bytes[k] == '/')) | points
    newlines = masks.bitmask_x64(k => bytes[k] == '\n')
    gaps = masks.bitmask_x64(k => is_gap(bytes[k]))

    before_digit = masks.bitmask_x64(k => bytes[k + 1] -% '0' < 10)
    after_digit = shifted(digits, last_digits)
    after_word = shifted(letters | points, last_words)  // The points of "No.5" and "...5"
    numerals = digits | (before_digit & ((marks & after_digit) | (points & ~after_word)))
    starts = numerals & ~shifted(numerals, last_numerals)

    word_starts = letters & ~shifted(letters, last_letters)
    xs = word_starts & masks.bitmask_x64(k => bytes[k] == 'x')
    cue_starts = (cues.candidates(bytes) & (word_starts | shifted(xs, last_xs)))
      | masks.bitmask_x64(k => bytes[k] == '#')

    var skipped: u64 = 0
    if skips_first_field {
      // Adding one at a line's start carries through its first field, and clears those bits.
      others = ~(newlines | masks.bitmask_x64(k => bytes[k] == '\t'))
      skipped = others & ~(others +% shifted(newlines, last_open_fields))
      last_open_fields = skipped | newlines
    }

    block = Block { newlines, starts, cues: cue_starts, numerals, letters, gaps, skipped }
    (last_digits, last_words, last_numerals) = (digits, letters | points, numerals)
    (last_letters, last_xs) = (letters, xs)
  }
}

// Returns the first position from `from` on whose bit is set. The last block ends every search.
inline fn Masks.first_set(self, from: Size, mask: fn(Block) -> u64) -> Size {
  var index = from / block_size
  near = mask(@blocks[index]) >> (from % block_size)
  if near != 0 { return from + near.trailing_zeros() }

  loop {
    index += 1
    bits = mask(@blocks[index])
    if bits != 0 { return index * block_size + bits.trailing_zeros() }
  }
}

inline fn starts_with_cue(text: [u8]) -> Bool {
  text is ['\n' | '#', ..]
    | ['p', 'a', 'c', 'k', ..]
    | ['m', 'o', 'd', 'e', 'l', ..]
    | ['s', 'k', 'u', ..]
    | ['m', 'p', 'n', ..]
}

pub Masks is Scan {
  fn replace_text(edit self, text: [u8]) { @scan(text, false) }
  fn has_shortcuts(self) -> Bool { true }
  fn folded_text(self) -> [u8] { @folded.bytes }
  fn numeral_starts(self) -> [Size] { @numerals.all() }
  fn glances(self) -> [Glance] { @seen }
  fn cue_starts(self) -> [Size] { @cues.all() }

  fn next_stop(self, from: Size) -> Size {
    @first_set(from, block => block.starts | block.newlines)
  }

  fn next_number_word(self, from: Size) -> Size {
    @first_set(from, block => block.cues | block.newlines)
  }

  fn numeral_end(self, from: Size) -> Size { @first_set(from, block => ~block.numerals) }
  fn word_end(self, from: Size) -> Size { @first_set(from, block => ~block.letters) }

  inline fn meaning(self, start: Size, end: Size) -> Meaning {
    words.look_up(@folded.bytes[start..], end - start)
  }

  // Few titles ask, so this has no mask of its own.
  fn next_cue(self, from: Size) -> Size {
    var at = from
    loop {
      bytes = @folded.bytes[at..at + 24]
      var found = u64(masks.bitmask_x16(k => {
        (first, third) = (bytes[k], bytes[k + 2])
        ((first == 'p') & (third == 'c'))
          | ((first == 'm') & ((third == 'd') | (bytes[k + 1] == 'p')))
          | ((first == 's') & (bytes[k + 1] == 'k'))
          | (first == '#')
          | (first == '\n')
      }))

      while found != 0 {
        offset = masks.first_set_bit(found)
        if starts_with_cue(bytes[offset..]) { return at + offset }
        found = masks.clear_first_set_bit(found)
      }

      at += 16
    }
  }

  fn word_start(self, end: Size) -> Size {
    var index = end / block_size
    var others = ~@blocks[index].letters & ((u64(1) << (end % block_size)) - 1)
    while others == 0 and index > 0 {
      index -= 1
      others = ~@blocks[index].letters
    }

    index * block_size + others.bit_width()
  }
}
