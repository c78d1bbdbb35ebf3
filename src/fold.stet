// Makes a copy of the text that's simpler to scan. Every byte keeps its offset, so a span of the
// copy is a span of the original.
import masks

pub const block_size = 64

pub type Folded {
  // The text in lower case, with symbols outside ASCII replaced, so that any byte above 127 that's
  // left is part of a letter. It's padded with newlines to whole blocks, and then one more.
  pub readonly bytes: List<u8> = [],
  pub readonly is_utf8: Bool = true,
  wide_blocks: List<Size> = [],  // room for where the blocks that aren't all ASCII start
}

pub fn Folded.new() -> Folded { Folded {} }

// Replaces what was folded before, and reuses its memory.
pub simd fn Folded.fold(edit self, text: [u8]) {
  whole = text.size - text.size % block_size
  @bytes.grow_to(whole + 2 * block_size, '\n')
  @bytes.truncate(whole + 2 * block_size)
  @wide_blocks.grow_to(whole / block_size + 1, 0)

  var wide_count: Size = 0
  for at in 0..whole by block_size {
    @wide_blocks[wide_count] = at
    wide_count += Int(lower(text[at..at + block_size], edit @bytes[at..at + block_size]))
  }

  var last: [u8; block_size] = ['\n'; block_size]
  last[..text.size - whole].copy_from(text[whole..])
  @wide_blocks[wide_count] = whole
  wide_count += Int(lower(last, edit @bytes[whole..whole + block_size]))
  @bytes[whole + block_size..].fill('\n')

  // The text is UTF-8 if its characters account for every byte above 127.
  var unexplained = 0
  for at in @wide_blocks[..wide_count] {
    block = if at < whole { text[at..at + block_size] } else { last[..] }
    unexplained += masks.bitmask_x64(k => block[k] >= 0x80).count_ones()
    var leads = masks.bitmask_x64(k => block[k] >= 0xc0)
    while leads != 0 {
      unexplained -= replace_symbol(edit @bytes, at + masks.first_set_bit(leads))
      leads = masks.clear_first_set_bit(leads)
    }
  }

  @is_utf8 = unexplained == 0
}

// Copies a block in lower case, and returns whether it has a byte above 127.
inline fn lower(from: [u8], edit to: [u8]) -> Bool {
  require from.size == block_size, to.size == block_size

  for k in 0..block_size {
    to[k] = if from[k] -% 'A' < 26 { from[k] | 32 } else { from[k] }
  }

  masks.bitmask_x64(k => from[k] >= 0x80) != 0
}

// Returns the character's size, or 0 if it isn't UTF-8.
fn replace_symbol(edit folded: [u8], at: Size) -> Size {
  (char, size) = folded.decode_char(at) else return 0
  if stand_in(char) is some(text) { folded[at..at + size].copy_from(text.bytes[..size]) }
  size
}

// Returns ASCII that's at least as long as the character, or none for a letter. Accented letters
// have to stay letters, or "60 gélules" would be 60 grams.
pub fn stand_in(char: Char) -> Str? {
  match Int(char) {
    0xa0 | 0x2000..=0x200b | 0x202f | 0x3000 => "   "
    0xd7 | 0x2715 | 0x2716 => " x "
    0x2010..=0x2015 | 0x2212 | 0xff5e => " - "
    0xa2..=0xa5 | 0x20a0..=0x20bf => "$$$"
    0xb0 | 0x2019 | 0x201d | 0x2032 | 0x2033 => `"""`  // degrees, feet and inches
    0x2116 | 0xff03 => " # "
    0xff1a => " : "
    0xff06 => " & "
    0xff0b => " + "
    0xbd => ".5"
    0xbc | 0xbe | 0x2044 | 0x2150..=0x215e => "/00"  // Other fractions make a number unreadable.
    0xc0..=0x7ff | 0x1e00..=0x1eff => none
    else => "????"
  }
}
