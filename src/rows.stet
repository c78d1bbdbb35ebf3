// Turns a batch of input lines into rows of output, one for each.
import ./output { LineNumber, Output }
import ./quantity { Judge }
import ./scan { Masks }
import ./title { Title }

pub const header = "id\ttotal\tunit\treadable\treview\tspans\n"

// Whole lines of input. With `has_ids`, each starts with an id and a tab.
pub data Batch { lines: List<u8>, first_line: Size, has_ids: Bool }

pub simd fn rows(batch: Batch) -> List<u8> {
  text = batch.lines[..]
  scan = Masks.new(text)
  is_all_utf8 = text.utf8() is not none
  var out = Output.new(), judge = Judge.new(), at: Size = 0
  var line_number = LineNumber.new(batch.first_line)

  while at < text.size {
    line_end = at + text[at..].find_or_end('\n')
    end = line_end - Int(line_end > at and text[line_end - 1] == '\r')

    var start = at
    if batch.has_ids {
      start += text[at..end].find_or_end('\t') + 1
      out.add_part(text, at, start - 1)
    } else {
      out.add_line_number(edit line_number)
    }

    if start > end {
      out.add_reason(:no_title)
      out.add_byte('\n')
    } else if not is_all_utf8 and text[start..end].utf8() is none {
      out.add_reason(:not_utf8)
      out.add_byte('\n')
    } else {
      title = Title { scan, original: text, start, end }
      match judge.decide(title) {
        :total(total) => out.add_total(total)
        :review(reason) => out.add_reason(reason)
      }

      for phrase in judge.evidence() { out.add_span(text, start, title.whole_chars(phrase.span)) }
      if judge.evidence().is_empty() { out.add_byte('\n') } else { out.end_spans() }
    }

    at = line_end + 1
  }

  out.into_bytes()
}
