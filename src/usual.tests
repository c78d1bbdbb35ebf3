import ./answers { answer, further_in }
import ./scan { Masks }

// Whether a shortcut deals with the phrase's first numeral.
fn is_shortcut(phrase: Str) -> Bool {
  line = "Acme {phrase}"
  text = further_in(line)
  scan = Masks.new(text)
  title = Title { scan, original: text, start: text.size - line.size, end: text.size }
  index = scan.numeral_starts().partition_point(at => at < title.start)
  start = scan.numeral_starts()[index]
  var found = List<Phrase>()

  // As in Reader.read, only a numeral in the title is offered to a shortcut.
  start < title.end
    and read(title, index, scan.glances()[index], start, title.start, edit found) is not none
}

// Shortcuts that always gave up would agree with the plain scan too.
test "the everyday phrases are read by the shortcuts" {
  sizes = "500g|16.9 fl oz|12 Fl. Oz|1,5 L|34g each|Sugar 500g|12oz cans"
  counts = "6 cans|12-pack|100 Count|Pack of 6|box of 12|6 x 330ml|330ml*6|2 × 6 cans"
  others = "B12|#12|XR-500|40mm|40%|500XL|20g protein|0g sugar"
  for phrase in "{sizes}|{counts}|{others}".split('|') { expect is_shortcut(phrase) }
}

// `answer` compares the shortcuts with the plain scan. Drawn titles seldom put two rare words
// beside one phrase, so these try every meaning in every place.
const shapes: List<Str> = [
  "50g", "2 lb", "6 cans", "6", "pack of 6", "6 x 50g", "2 x 1 pack", "50g x 6", "B6", "XR-6",
]

fn word_of_each_class() -> List<Str> {
  words.vocabulary.map(entry => entry.1.cut(' ').0) + ["", "cola", "in", "whey", "millilitres"]
}

test "a shortcut agrees with the rules, whichever words are beside it" {
  (shape, link) = (each(shapes), each("", "of ", "weight ", "in ", "(", ", "))
  for word in word_of_each_class() {
    _ = answer("4 tins {word} {link}{shape}")
    _ = answer("4 tins, {shape} {link}{word}")
    _ = answer("{word} {link}{shape}, 25g")
  }
}

test "a shortcut agrees with the rules, whichever byte is put in it" {
  shape = each(shapes)
  at = each(0..=shape.size)
  for byte in 32..128 { _ = answer("{shape[..at]}{Char(u8(byte))}{shape[at..]} 25g") }
}
