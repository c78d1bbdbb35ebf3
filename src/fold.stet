// Makes a copy of the text that's simpler to scan. Every byte keeps its offset, so a span of the
// copy is a span of the original.
import masks

pub const block_size = 64

// Returns the text in lower case, with symbols outside ASCII replaced, so that any byte above 127
// that's left is part of a letter. It's padded with newlines to whole blocks, and then one more.
pub simd fn fold(text: [u8]) -> List<u8> {
  var folded = List<u8>()
  folded.reserve(text.size + 2 * block_size)
  folded.extend(text)
  folded.grow_to(text.size.round_up(block_size) + block_size, '\n')

  for at in 0..text.size by block_size {
    edit block = folded[at..at + block_size]
    for k in 0..block_size {
      block[k] = if block[k] -% 'A' < 26 { block[k] | 32 } else { block[k] }
    }

    var leads = masks.bitmask_x64(k => block[k] >= 0xc0)
    while leads != 0 {
      replace_symbol(edit folded, at + masks.first_set_bit(leads))
      leads = masks.clear_first_set_bit(leads)
    }
  }

  folded
}

fn replace_symbol(edit folded: [u8], at: Size) {
  (char, size) = folded.decode_char(at) else return
  text = stand_in(char) else return
  folded[at..at + size].copy_from(text.bytes[..size])
}

// Returns ASCII that's at least as long as the character, or none for a letter. Accented letters
// have to stay letters, or "60 gélules" would be 60 grams.
pub fn stand_in(char: Char) -> Str? {
  match Int(char) {
    0xa0 | 0x2000..=0x200b | 0x202f | 0x3000 => "   "
    0xd7 | 0x2715 | 0x2716 => " x "
    0x2010..=0x2015 | 0x2212 | 0xff5e => " - "
    0xa2..=0xa5 | 0x20a0..=0x20bf => "$$$"
    0xb0 | 0x2019 | 0x201d | 0x2032 | 0x2033 => `"""`  // degrees, feet and inches
    0xff0b => " + "
    0xbd => ".5"
    0xbc | 0xbe | 0x2044 | 0x2150..=0x215e => "/00"  // Other fractions make a number unreadable.
    0xc0..=0x7ff | 0x1e00..=0x1eff => none
    else => "????"
  }
}
