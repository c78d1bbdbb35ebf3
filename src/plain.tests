// The plain scan, which looks at one byte at a time. The masks have to agree with it.
import ./fold
import ./scan { Scan }
import ./words

pub type PlainScan { folded: List<u8> }

pub fn PlainScan.new(text: [u8]) -> PlainScan {
  var folded = List<u8>()
  while folded.size < text.size {
    if text.decode_char(folded.size) is some((char, size))
        and size > 1
        and fold.stand_in(char) is some(ascii) {
      folded.extend(ascii.bytes[..size])
    } else {
      folded.push(text[folded.size].lower_ascii())
    }
  }

  folded.grow_by(64, '\n')
  PlainScan { folded }
}

fn PlainScan.byte(self, at: Int) -> u8 {
  if at < 0 { '\n' } else { @folded[at] }
}

fn PlainScan.is_letter(self, at: Int) -> Bool { @byte(at).is_letter() or @byte(at) > 127 }

fn PlainScan.is_numeral(self, at: Int) -> Bool {
  if @byte(at).is_digit() { return true }
  if not @byte(at + 1).is_digit() { return false }
  if @byte(at - 1).is_digit() { return @byte(at) is '.' | ',' | '/' }
  @byte(at) == '.' and @byte(at - 1) != '.' and not @is_letter(at - 1)
}

fn PlainScan.next_of(self, from: Size, texts: [Str]) -> Size {
  var at = from
  while @byte(at) != '\n' and not texts.any(text => @folded[at..].starts_with(text)) { at += 1 }
  at
}

pub PlainScan is Scan {
  fn of(text: [u8]) -> PlainScan { PlainScan.new(text) }
  fn folded_text(self) -> [u8] { @folded }

  fn next_stop(self, from: Size) -> Size {
    var at = from
    while @byte(at) != '\n' and (not @is_numeral(at) or @is_numeral(at - 1)) { at += 1 }
    at
  }

  fn next_cue(self, from: Size) -> Size { @next_of(from, ["pack", "model", "sku", "mpn", "#"]) }

  fn next_number_word(self, from: Size) -> Size {
    names = words.number_words.filter(entry => entry.1 > 1).map(entry => entry.0)
    var at = @next_of(from, names)
    while @byte(at) != '\n'
        and @is_letter(at - 1)
        and (@byte(at - 1) != 'x' or @is_letter(at - 2)) {
      at = @next_of(at + 1, names)
    }

    at
  }

  fn numeral_end(self, from: Size) -> Size {
    var at = from
    while @is_numeral(at) { at += 1 }
    at
  }

  fn word_end(self, from: Size) -> Size {
    var at = from
    while @is_letter(at) { at += 1 }
    at
  }

  fn word_start(self, end: Size) -> Size {
    var at = end
    while @is_letter(at - 1) { at -= 1 }
    at
  }
}
