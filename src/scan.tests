import ./plain { PlainScan }
import ./samples
import ./words

fn expect_same_as_plain(text: [u8]) { expect_plain_scan(Masks.new(text), text) }

fn expect_plain_scan(fast: Masks, text: [u8]) {
  slow = PlainScan.new(text)
  expect fast.folded_text()[..text.size + 1] == slow.folded_text()[..text.size + 1]
  expect fast.is_utf8() == (text.utf8() is not none)
  expect fast.numeral_starts() == slow.numeral_starts()
  for at in 0..=text.size {
    expect fast.line_ends().has(at) == (slow.folded_text()[at] == '\n')
    expect fast.next_stop(at) == slow.next_stop(at)
    expect fast.next_cue(at) == slow.next_cue(at)
    expect at <= fast.next_number_word(at) <= slow.next_number_word(at)
    expect fast.numeral_end(at) == slow.numeral_end(at)
    expect fast.word_end(at) == slow.word_end(at)
    expect fast.word_start(at) == slow.word_start(at)
  }
}

// Returns the numerals of the first line.
fn numerals(text: Str) -> Text {
  scan = Masks.new(text)
  var found = List<Text>(), at = scan.next_stop(0)
  while scan.folded_text()[at] != '\n' {
    end = scan.numeral_end(at)
    found.push(scan.folded_text()[at..end].utf8_lossy())
    at = scan.next_stop(end)
  }

  found.join(" ")
}

test numerals {
  "2 x 6 cans, 330ml, model 500" => "2 6 330 500"
  "1.5l, 1,234.5g, 1/2 lb."      => "1.5 1,234.5 1/2"
  ".5oz No.5 ...5 5. 5, /5"      => ".5 5 5 5 5 5"
  "6×1½ l"                       => "6 1.5"
}

test "folding keeps letters and offsets" {
  expect Masks.new("6×33CL Gélules™").folded_text().starts_with("6 x33cl gélules???\n")
}

test "any bytes scan as they do plainly" (text: List<u8>) { expect_same_as_plain(text) }

test "every byte is classed as it is plainly" {
  expect_same_as_plain(List
    .filled_by(256, byte => u8(byte))
    .flat_map(byte => ['1', byte, '1', ' ', byte, '.', '1']))
}

const parts: List<Text> = ["7", ".", ",", "a", " ", "\n", "é", "×", "–", "Pack"]

test "any three parts scan as they do plainly, across the edge of a block" {
  three = "{each(parts)}{each(parts)}{each(parts)}"
  for lead in 60..=64 { expect_same_as_plain(" ".repeat(lead) + three) }
}

test "the words that have a mask scan as they do plainly, across the edge of a block" {
  word = each("pack", "Model", "SKU", "mpn", "#", "six", "Forty", "eleven")
  for lead in 58..=64 {
    expect_same_as_plain(" ".repeat(lead) + "x{word} ax{word}")
    expect_same_as_plain(
      " ".repeat(lead) + "{word} a{word} x{word} {word.first_bytes(word.size - 1)}"
    )
  }
}

test "runs that fill whole blocks scan as they do plainly" {
  expect_same_as_plain(each("a", "7", "7.", " ", "é").repeat(each(0, 63, 64, 65, 128, 200)))
}

test "every label and every word that may be a count is listed as a cue" {
  var names = words.number_words.filter(entry => entry.1 > 1).map(entry => entry.0)
  for (meaning, line) in words.vocabulary {
    if meaning is :spelled(_) | :double { names.extend(line.words().list()) }
  }

  labels: List<Str> = ["model", "sku", "mpn", "#"]
  ending = each("", " ", "pack", "5")
  for name in names + labels {
    scan = Masks.new("a {name}{ending}")
    expect scan.cue_starts().has(2)
    expect cues.is_label(scan.folded_text(), 2) == labels.has(name)
    expect not cues.is_pack(scan.folded_text(), 2)
  }
}

test "an id's numerals aren't listed, however long it is, and nor are the last text's" {
  id = "7 ".repeat(each(0, 1, 31, 32, 33, 70))
  var scan = Masks.new("1 ".repeat(200))
  scan.scan("{id}\t5\t6\n{id}\n\n{id}\t8", true)
  expect scan.numeral_starts() == [id.size + 1, id.size + 3, 3 * id.size + 8, positions.past_all]
}

test "masks that have scanned other texts are as good as new" (seed: u64, sizes: List<u8>) {
  var reused = Masks.empty()
  reused.scan(concat(["#1 six é\t2\n".repeat(40), [0xff]]), true)
  for index, size in sizes.first_items(4) {
    titles = samples.catalog(seed +% u64(index), 10, false)
    text = titles.bytes.first_items(size)
    reused.replace_text(text)
    expect_plain_scan(reused, text)

    fresh = Masks.new(text)
    count = fresh.numeral_starts().size
    expect reused.line_ends() == fresh.line_ends()
    expect reused.cue_starts() == fresh.cue_starts()
    expect reused.glances()[..count] == fresh.glances()[..count]
  }
}
