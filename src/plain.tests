// The plain scan, which looks at one byte at a time, and the rows that the rules make from it. The
// fast code has to agree with both. It takes none of the shortcuts, and has its own table of
// symbols and its own way to look up a word. Keep those apart from the fast ones.
import ./glances { Glance }
import ./positions
import ./quantity { Judge }
import ./rows { Batch, Settings }
import ./scan { Scan }
import ./title { Cursor, Title }
import ./totals { Total }
import ./words { Meaning }

// What each symbol is read as. Only as many bytes are used as the symbol has.
const symbols: List<(Str, Str)> = [
  ("\u{a0}\u{202f}\u{3000}\u{2000}\u{2001}\u{2002}\u{2003}\u{2004}", "   "),
  ("\u{2005}\u{2006}\u{2007}\u{2008}\u{2009}\u{200a}\u{200b}", "   "),
  ("×✕✖", " x "),
  ("‐‑‒–—―−～", " - "),
  ("¢£¤¥₠₡₢₣₤₥₦₧₨₩₪₫€₭₮₯₰₱₲₳₴₵₶₷₸₹₺₻₼₽₾₿", "$$$"),
  ("°’”\u{2032}\u{2033}", `"""`),
  ("№＃", " # "),
  ("：", " : "),
  ("＆", " & "),
  ("＋", " + "),
  ("½", ".5"),
  ("¼¾\u{2044}⅐⅑⅒⅓⅔⅕⅖⅗⅘⅙⅚⅛⅜⅝⅞", "/00"),
]

fn stand_in(char: Char) -> Str? {
  if symbols.first_where(entry => entry.0.contains("{char}")) is some((_, ascii)) { return ascii }

  is_letter = (char.utf8_size() == 2 and char >= 'À') or char is 'Ḁ'..='ỿ'
  if is_letter { none } else { "????" }
}

fn list_meanings() -> Map<List<u8>, Meaning> {
  var listed = Map<List<u8>, Meaning>()
  for (meaning, line) in words.vocabulary {
    for word in line.words() { listed[copy word.bytes] = meaning }
  }

  listed
}

const meanings = list_meanings()

pub fn plain_meaning(word: [u8]) -> Meaning { meanings.get(word) else :unknown }

pub type PlainScan { folded: List<u8>, numerals: List<Size> = [], seen: List<Glance> = [] }

pub fn PlainScan.new(text: [u8]) -> PlainScan {
  var folded = List<u8>()
  while folded.size < text.size {
    if text.decode_char(folded.size) is some((char, size))
        and size > 1
        and stand_in(char) is some(ascii) {
      folded.extend(ascii.bytes[..size])
    } else {
      folded.push(text[folded.size].lower_ascii())
    }
  }

  folded.grow_by(64, '\n')
  var scan = PlainScan { folded }
  for at in 0..text.size {
    if scan.is_numeral(at) and not scan.is_numeral(at - 1) { scan.numerals.push(at) }
  }

  scan.numerals.push(positions.past_all)
  scan.seen = List.filled(scan.numerals.size, 0)
  scan
}

fn PlainScan.byte(self, at: Int) -> u8 {
  if at < 0 { '\n' } else { @folded[at] }
}

fn PlainScan.is_letter(self, at: Int) -> Bool { @byte(at).is_letter() or @byte(at) > 127 }

fn PlainScan.is_numeral(self, at: Int) -> Bool {
  if @byte(at).is_digit() { return true }
  if not @byte(at + 1).is_digit() { return false }
  if @byte(at - 1).is_digit() { return @byte(at) is '.' | ',' | '/' }
  @byte(at) == '.' and @byte(at - 1) != '.' and not @is_letter(at - 1)
}

fn PlainScan.next_of(self, from: Size, texts: [Str]) -> Size {
  var at = from
  while @byte(at) != '\n' and not texts.any(text => @folded[at..].starts_with(text)) { at += 1 }
  at
}

pub PlainScan is Scan {
  fn replace_text(edit self, text: [u8]) { self = PlainScan.new(text) }
  fn has_shortcuts(self) -> Bool { false }
  fn folded_text(self) -> [u8] { @folded }
  fn numeral_starts(self) -> [Size] { @numerals }
  fn glances(self) -> [Glance] { @seen }
  fn cue_starts(self) -> [Size] { [] }
  fn meaning(self, start: Size, end: Size) -> Meaning { plain_meaning(@folded[start..end]) }

  fn next_stop(self, from: Size) -> Size {
    var at = from
    while @byte(at) != '\n' and (not @is_numeral(at) or @is_numeral(at - 1)) { at += 1 }
    at
  }

  fn next_cue(self, from: Size) -> Size { @next_of(from, ["pack", "model", "sku", "mpn", "#"]) }

  fn next_number_word(self, from: Size) -> Size {
    names = words.number_words.filter(entry => entry.1 > 1).map(entry => entry.0)
    var at = @next_of(from, names)
    while @byte(at) != '\n'
        and @is_letter(at - 1)
        and (@byte(at - 1) != 'x' or @is_letter(at - 2)) {
      at = @next_of(at + 1, names)
    }

    at
  }

  fn numeral_end(self, from: Size) -> Size {
    var at = from
    while @is_numeral(at) { at += 1 }
    at
  }

  fn word_end(self, from: Size) -> Size {
    var at = from
    while @is_letter(at) { at += 1 }
    at
  }

  fn word_start(self, end: Size) -> Size {
    var at = end
    while @is_letter(at - 1) { at -= 1 }
    at
  }
}

pub fn total_columns(total: Total) -> Text {
  one = Int(10).pow(total.kind.places)
  decimals = "{total.amount / one}.{(total.amount % one).zero_pad(total.kind.places)}"
  readable = decimals.trim_end_chars("0").trim_suffix(".")
  "{total.amount}\t{total.kind.smallest}\t{readable} {total.kind.everyday}"
}

// Returns the columns after the id.
fn columns(bytes: [u8], is_drink: Bool) -> Text {
  text = bytes.utf8() else return "\t\t\tnot_utf8\t"
  scan = PlainScan.new(text)
  title = Title { scan, original: text, start: 0, end: text.size }
  var judge = Judge.new(), cursor = Cursor.new(scan), spare = PlainScan.new("")
  var decided = judge.decide(title, edit cursor, edit spare)
  if is_drink {
    cursor = Cursor.new(scan)
    decided = judge.as_drink(title, decided, edit cursor, edit spare)
  }

  outcome = match decided.outcome {
    :total(total) => "{total_columns(total)}\t"
    :review(reason) => "\t\t\t{reason.name}"
  }

  spans = judge.evidence().map(phrase => {
    span = phrase.span.in_whole_chars(text)
    "{span.start}-{span.end}={text[span.start..span.end]}"
  })

  "{outcome}\t{spans.join(";")}"
}

// The model of priced rows is in priced_rows.tests.
pub fn plain_rows(batch: Batch, settings: Settings = Settings {}) -> List<u8> {
  require settings.bases is none

  var out = List<u8>()
  for index, with_ending in concat([batch.head, batch.body[batch.body_start..]])
      .split_inclusive('\n') {
    without_newline = with_ending.strip_suffix("\n") else with_ending
    line = without_newline.strip_suffix("\r") else without_newline
    if settings.has_ids {
      (id, title) = line.cut('\t')
      out.extend(id)
      out.extend(
        if title is some(bytes) {
          "\t{columns(bytes, settings.are_drinks)}\n"
        } else {
          "\t\t\t\tno_title\t\n"
        }
      )
    } else {
      out.extend("{batch.first_line + index}\t{columns(line, settings.are_drinks)}\n")
    }
  }

  out
}
