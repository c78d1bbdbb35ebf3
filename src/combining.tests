import ./answers { verdict }
import ./phrases { Reader }
import ./samples
import ./scan { Masks }
import ./title { Cursor }

test "up to two phrases are combined as any number would be" (seed: u64) {
  var scratch = Scratch.new()
  for text in samples.catalog(seed, 60, false).lines() {
    scan = Masks.new(text)
    title = Title { scan, original: text, start: 0, end: text.size }
    var reader = Reader.new(), cursor = Cursor.new(scan)
    reader.read(title, title.cues(edit cursor), edit cursor) catch _ { continue }

    expected = by_lists(title, reader.found, Scratch.new())
    outcome = Outcome.total(combine(title, edit reader.found, edit scratch)) catch reason {
      :review(reason)
    }

    expect (outcome, reader.found) == expected
  }
}

test "one box's size isn't multiplied by the pieces in it" {
  expect verdict("Tea 80 bags, 1 x 250g") == "each_or_total"
  expect verdict("Tea 250g x 1, 80 bags total") == "each_or_total"
}
