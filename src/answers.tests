// Runs one example title in each way that it can be read.
import ./plain { plain_rows }
import ./rows { Batch, Settings }
import ./totals { Total }
import ./units { Amount, Kind }

const zeros = "0".repeat(38)

// No shortcut reads a numeral near the start of a text, so this puts a long number before a title.
// That's a line of its own after a newline, and an id after a tab.
pub fn further_in(title: Str, after: Str = "\n") -> Text { "{zeros}1{after}{title}" }

// Returns a title's readable total or its reason, and then its spans.
pub fn answer(title: Str, is_drink: Bool = false) -> Text {
  (alone, settings) = (Batch { head: title.bytes }, Settings { are_drinks: is_drink })
  row = rows.rows(alone, settings).into_text() else panic("the row isn't UTF-8")
  expect plain_rows(alone, settings).utf8_lossy() == row

  with_id = Batch { head: further_in(title, "\t").bytes }
  expect rows.rows(with_id, Settings { ..settings, has_ids: true }).utf8_lossy() == zeros + row

  // The line before it is number 0, so that its row is the same.
  second = Batch { head: further_in(title).bytes, first_line: 0 }
  expect rows.rows(second, settings).utf8_lossy().cut('\n').1 == row

  [_, _, _, readable, reason, spans] = row.trim_suffix("\n").split('\t').list() else panic("{row}")
  "{readable}{reason} {spans}".trim()
}

// Checks the answer for a title whose supporting phrases are written in brackets.
pub fn expect_answer(marked: Str, expected: Str, is_drink: Bool = false) {
  var title = "", spans = List<Text>()
  for index, part in marked.split_in(ascii_set("[]")).list() {
    if index % 2 == 1 { spans.push("{title.size}-{title.size + part.size}={part}") }
    title.add(part)
  }

  expect answer(title, is_drink) == "{expected} {spans.join(";")}".trim()
}

// Returns just the readable total or the reason.
pub fn verdict(title: Str) -> Text {
  answer(title).cut('=').0.trim_end_chars(ascii_set(" 0123456789-"))
}

// A failure shows the title, which `expect verdict(title) == expected` wouldn't.
pub fn expect_verdict(title: Str, expected: Str) {
  expect (title, verdict(title)) == (title, expected)
}

pub fn expect_no_total(title: Str) {
  found = verdict(title)
  if found[0].is_digit() { expect (title, found) == (title, "a reason for review") }
}

// Returns the verdict for this many of a kind's smallest unit.
pub fn readable(amount: Amount, kind: Kind) -> Text {
  plain.total_columns(Total { amount, kind }).cut_last('\t').1 else never
}

pub fn expect_well_formed_row(line: Str) {
  row = rows.rows(Batch { head: line.bytes }).into_text() else panic("the row isn't UTF-8")
  [_, total, _, _, reason, spans] = row.trim_suffix("\n").split('\t').list() else panic("{row}")
  expect total.is_empty() != reason.is_empty()
  expect total.is_empty() or not spans.is_empty()
  for span in spans.split(';').filter(span => not span.is_empty()) {
    [start, end, ..] =
      span.split_in(ascii_set("-=")).map(part => part.to_int() else -1) else panic("{span}")
    expect line.is_boundary(start) and line.is_boundary(end)
    expect span == "{start}-{end}={line[start..end]}"
  }
}
