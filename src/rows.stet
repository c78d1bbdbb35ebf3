// Turns a batch of input lines into rows of output, one for each.
import masks
import ./bases { Bases }
import ./output { LineNumber, Output }
import ./quantity { Decision, Judge }
import ./quotes
import ./scan { Masks, Scan }
import ./title { Cursor, Title }

pub const header = "id\ttotal\tunit\treadable\treview\tspans\n"
pub const priced_header = "id\ttotal\tunit\treadable\treview\tspans\tunit_price\tper\tprice_note\n"

// Whole lines of input, in two parts so that neither has to be copied: `head`, and then `body` from
// `body_start` on.
pub data Batch { head: List<u8>, body: List<u8> = [], body_start: Size = 0, first_line: Size = 1 }

// What the command's options say about every line.
pub data Settings {
  has_ids: Bool = false,  // It starts with an id and a tab.
  // A price and a tab come just before its title, and its row has a unit price.
  bases: Bases? = none,
  are_drinks: Bool = false,  // Its ounces are assumed to be fluid ones.
}

// About how much is scanned at a time. With its masks and lists, it fits the fastest cache.
const piece_bytes = 8192

// What lasts from one piece of a batch to the next. `spare` is the judge's room for a second scan.
type Writer { out: Output, line_number: LineNumber, judge: Judge, spare: Masks }

// The tests pass a small `piece_size`, so that a few titles make many pieces.
pub fn rows(
  batch: Batch,
  settings: Settings = Settings {},
  piece_size: Size = piece_bytes,
) -> List<u8> {
  has_prices = settings.bases is not none
  var scan = Masks.empty()
  var writer = Writer {
    out: Output.new(),
    line_number: LineNumber.new(batch.first_line),
    judge: Judge.new(finds_items: has_prices),
    spare: Masks.empty(),
  }

  writer.out.reserve(batch.head.size + batch.body.size + 2 * piece_bytes)
  for lines in [batch.head[..], batch.body[batch.body_start..]] {
    var rest = lines
    while not rest.is_empty() {
      least = min(piece_size, rest.size)
      size = min(least + rest[least..].find_or_end('\n') + 1, rest.size)
      scan.scan(rest[..size], skips_first_field: settings.has_ids or has_prices)
      writer.add_rows(rest[..size], scan, settings)
      rest = rest[size..]
    }
  }

  (take writer.out).into_bytes()
}

// The loop is built twice, so that rows without prices or drinks spend no time on them.
simd fn Writer.add_rows(edit self, text: [u8], scan: Masks, settings: Settings) {
  if settings.bases is none and not settings.are_drinks {
    @add_each_row(text, scan, Settings { has_ids: settings.has_ids })
  } else {
    @add_each_row(text, scan, settings)
  }
}

inline fn Writer.add_each_row(edit self, text: [u8], scan: Masks, settings: Settings) {
  @out.make_room(min(text.size, piece_bytes) + 1024)
  var at: Size = 0, cursor = Cursor.new(scan), drink_cursor = Cursor.new(scan)
  for line_end in scan.line_ends() {
    if at >= text.size { break }
    end = line_end - Int(line_end > at and text[line_end - 1] == '\r')

    var start = at
    if settings.has_ids {
      size = field_size(scan.folded_text()[at..], end - at)
      @out.add_id(text[at..], size)
      start += size + 1
    } else {
      @out.add_line_number(edit @line_number)
    }

    var price = text[..0]
    if settings.bases is not none and start <= end {
      price = text[start..start + field_size(scan.folded_text()[start..], end - start)]
      start += price.size + 1
    }

    var decision = Decision { outcome: :review(:no_title) }
    if start > end {
      @out.add_columns(decision.outcome, text, start, [])
    } else if not scan.is_utf8() and text[start..end].utf8() is none {
      decision = Decision { outcome: :review(:not_utf8) }
      @out.add_columns(decision.outcome, text, start, [])
    } else {
      title = Title { scan, original: text, start, end }
      decision = @judge.decide(title, edit cursor, edit @spare)
      if settings.are_drinks {
        decision = @judge.as_drink(title, decision, edit drink_cursor, edit @spare)
      }

      @out.add_columns(decision.outcome, text, start, @judge.evidence())
    }

    if settings.bases is some(per) {
      @out.add_quote(quotes.quote(price, decision.outcome, decision.items, per))
    }

    at = line_end + 1
  }
}

// Returns where the next tab is in a line, or else its size. The text is padded past its end.
inline fn field_size(padded: [u8], line_size: Size) -> Size {
  near = padded[..32]
  tabs = masks.bitmask_x32(k => near[k] == '\t')
  if tabs != 0 {
    min(tabs.trailing_zeros(), line_size)
  } else {
    padded[..line_size].find_or_end('\t')
  }
}
