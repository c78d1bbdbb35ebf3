import ./plain
import ./samples

fn rows_in_chunks(text: [u8], sizes: [u8], has_ids: Bool) -> List<u8> {
  settings = Settings { has_ids }
  var batcher = Batcher.new(settings), out = List<u8>(), rest = text
  for size in sizes.map(size => Int(size)) + [text.size] {
    chunk = rest.first_items(size)
    if batcher.add(copy chunk) is some(batch) { out.extend(rows.rows(batch, settings)) }
    rest = rest[chunk.size..]
  }

  if batcher.finish() is some(batch) { out.extend(rows.rows(batch, settings)) }
  expect batcher.finish() is none
  out
}

test "the rows are the same wherever the input is cut" (seed: u64, sizes: List<u8>, has_ids: Bool) {
  text = samples.catalog(seed, 12, has_ids) + each("", "Rice 500g")
  expect rows_in_chunks(text, sizes, has_ids)
    == plain.plain_rows(Batch { head: text.bytes }, Settings { has_ids })
}

test "a byte-order mark is dropped only at the start, even if it's cut in two" {
  (text, has_ids) = (each("", "\n", "1g", "1g\n\u{feff}2g\n\u{feff}3g"), each(false, true))
  expect rows_in_chunks("\u{feff}{text}", [each(0, 1, 2, 3), 3, 6], has_ids)
    == plain.plain_rows(Batch { head: text.bytes }, Settings { has_ids })
}
