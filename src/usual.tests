import ./scan { Masks }

// Whether a shortcut deals with the phrase's first numeral.
fn is_shortcut(phrase: Str) -> Bool {
  text = "Acme Organic Premium Brand {phrase}"
  scan = Masks.new(text)
  title = Title { scan, original: text, start: 0, end: text.size }
  var found = List<Phrase>()
  read(title, 0, scan.glances()[0], scan.numeral_starts()[0], 0, edit found) is not none
}

// Shortcuts that always gave up would agree with the plain scan too.
test "the everyday phrases are read by the shortcuts" {
  sizes = "500g|16.9 fl oz|12 Fl. Oz|1,5 L|34g each|12oz cans"
  counts = "6 cans|12-pack|100 Count|Pack of 6|box of 12|6 x 330ml|330ml*6|2 × 6 cans"
  others = "B12|#12|XR-500|40mm|40%|500XL|20g protein|0g sugar"
  for phrase in "{sizes}|{counts}|{others}".split('|') { expect is_shortcut(phrase) }
}
