// Turns a batch of input lines into rows of output, one for each.
import ./quantity { Judge, Outcome }
import ./scan { Masks, Scan }
import ./title { Title }
import ./totals { Total }

pub const header = "id\ttotal\tunit\treadable\treview\tspans\n"

// Whole lines of input. With `has_ids`, each starts with an id and a tab.
pub data Batch { lines: List<u8>, first_line: Size, has_ids: Bool }

pub fn rows(batch: Batch) -> List<u8> { rows_by(Masks.new(batch.lines), batch) }

fn rows_by<S: Scan>(scan: S, batch: Batch) -> List<u8> {
  text = batch.lines[..]
  is_all_utf8 = text.utf8() is not none
  var out = List<u8>(), judge = Judge.new(), line_number = batch.first_line, at: Size = 0
  out.reserve(text.size)

  while at < text.size {
    line_end = at + text[at..].find_or_end('\n')
    end = line_end - Int(line_end > at and text[line_end - 1] == '\r')

    var start = at
    if batch.has_ids {
      start += text[at..end].find_or_end('\t') + 1
      out.extend(text[at..start - 1])
    } else {
      out.extend_number(line_number, 10)
    }

    if start > end {
      add_outcome(edit out, :review(:no_title))
    } else if not is_all_utf8 and text[start..end].utf8() is none {
      add_outcome(edit out, :review(:not_utf8))
    } else {
      title = Title { scan, original: text, start, end }
      add_outcome(edit out, judge.decide(title))
      add_spans(edit out, title, judge)
    }

    out.push('\n')
    (at, line_number) = (line_end + 1, line_number + 1)
  }

  out
}

// Adds the columns between the id and the spans.
fn add_outcome(edit out: List<u8>, outcome: Outcome) {
  match outcome {
    :total(total) => {
      out.push('\t')
      add_total(edit out, total)
      out.push('\t')
    }
    :review(reason) => {
      out.extend("\t\t\t\t")
      out.extend(reason.name)
    }
  }

  out.push('\t')
}

// Adds the total, its unit, and the same digits with the point moved, such as "340.1942775 g".
fn add_total(edit out: List<u8>, total: Total) {
  start = out.size
  out.extend_number(total.amount, 10)
  end = out.size
  out.push('\t')
  out.extend(total.kind.smallest)
  out.push('\t')

  point = end - total.kind.places
  var last = end
  while last > point and out[last - 1] == '0' { last -= 1 }

  if point <= start { out.push('0') }
  for at in start..point { out.push(out[at]) }
  if last > point { out.push('.') }
  for at in point..last {
    out.push(if at < start { '0' } else { out[at] })
  }

  out.push(' ')
  out.extend(total.kind.everyday)
}

// Adds each phrase as START-END=TEXT, with semicolons between them.
fn add_spans<S: Scan>(edit out: List<u8>, title: Title<S>, judge: Judge) {
  for index, phrase in judge.evidence() {
    if index > 0 { out.push(';') }
    span = title.whole_chars(phrase.span)
    out.extend_number(span.start - title.start, 10)
    out.push('-')
    out.extend_number(span.end - title.start, 10)
    out.push('=')
    out.extend(title.original[span.start..span.end])
  }
}
