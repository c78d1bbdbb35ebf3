import ./plain { PlainScan }

fn expect_same_as_plain(text: [u8]) {
  (fast, slow) = (Masks.new(text), PlainScan.new(text))
  expect fast.folded_text()[..text.size + 1] == slow.folded_text()[..text.size + 1]
  for at in 0..=text.size {
    expect fast.next_stop(at) == slow.next_stop(at)
    expect fast.next_cue(at) == slow.next_cue(at)
    expect at <= fast.next_number_word(at) <= slow.next_number_word(at)
    expect fast.numeral_end(at) == slow.numeral_end(at)
    expect fast.word_end(at) == slow.word_end(at)
    expect fast.word_start(at) == slow.word_start(at)
  }
}

// Returns the numerals of the first line.
fn numerals(text: Str) -> Text {
  scan = Masks.new(text)
  var found = List<Text>(), at = scan.next_stop(0)
  while scan.folded_text()[at] != '\n' {
    end = scan.numeral_end(at)
    found.push(scan.folded_text()[at..end].utf8_lossy())
    at = scan.next_stop(end)
  }

  found.join(" ")
}

test numerals {
  "2 x 6 cans, 330ml, model 500" => "2 6 330 500"
  "1.5l, 1,234.5g, 1/2 lb."      => "1.5 1,234.5 1/2"
  ".5oz No.5 ...5 5. 5, /5"      => ".5 5 5 5 5 5"
  "6×1½ l"                       => "6 1.5"
}

test "folding keeps letters and offsets" {
  expect Masks.new("6×33CL Gélules™").folded_text().starts_with("6 x33cl gélules???\n")
}

test "any bytes scan as they do plainly" (text: List<u8>) { expect_same_as_plain(text) }

test "every byte is classed as it is plainly" {
  expect_same_as_plain(List
    .filled_by(256, byte => u8(byte))
    .flat_map(byte => ['1', byte, '1', ' ', byte, '.', '1']))
}

const parts: List<Text> = ["7", ".", ",", "a", " ", "\n", "é", "×", "–", "Pack"]

test "any three parts scan as they do plainly, across the edge of a block" {
  three = "{each(parts)}{each(parts)}{each(parts)}"
  for lead in 60..=64 { expect_same_as_plain(" ".repeat(lead) + three) }
}

test "the words that have a mask scan as they do plainly, across the edge of a block" {
  word = each("pack", "Model", "SKU", "mpn", "#", "six", "Forty", "eleven")
  for lead in 58..=64 {
    expect_same_as_plain(" ".repeat(lead) + "x{word} ax{word}")
    expect_same_as_plain(
      " ".repeat(lead) + "{word} a{word} x{word} {word.first_bytes(word.size - 1)}"
    )
  }
}

test "runs that fill whole blocks scan as they do plainly" {
  expect_same_as_plain(each("a", "7", "7.", " ", "é").repeat(each(0, 63, 64, 65, 128, 200)))
}
