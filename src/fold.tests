import ./plain { PlainScan }

fn expect_plain(folded: Folded, text: [u8]) {
  expect folded.bytes[..text.size] == PlainScan.new(text).folded_text()[..text.size]
  expect folded.is_utf8 == (text.utf8() is not none)

  padding = folded.bytes[text.size..]
  expect padding.size > block_size and padding.all(byte => byte == '\n')
}

test "every character up to the emoji is folded as it is plainly" {
  var folded = Folded.new()
  for first in 0..0x2_0000 by 1024 {
    var text = ""
    for code in first..first + 1024 { text.push_char(Char.of(u32(code)) else continue) }
    folded.fold(text)
    expect_plain(folded, text)
  }
}

const broken_chars: List<List<u8>> = [
  [0x80],
  [0xc3],
  [0xe2, 0x80],
  [0xc3, 0x97, 0x97],
  [0xe2, 0xc3, 0x97],
  [0xc0, 0xb1],              // too long a form of 1
  [0xed, 0xa0, 0x80],        // a surrogate
  [0xf4, 0x90, 0x80, 0x80],  // past the last character
]

test "a broken character is noticed at the edge of a block, and forgotten by the next text" {
  broken = each(broken_chars)
  var folded = Folded.new()
  for lead in 60..=64 {
    for text in [
      concat(["A".repeat(lead), broken]),
      concat([broken, "×".repeat(lead)]),
      concat(["É".repeat(lead)]),
    ] {
      folded.fold(text)
      expect_plain(folded, text)
    }
  }
}
