// Finds the whole of a labeled model number, such as the 123-456G of "SKU 123-456G".
import ./scan { Scan }
import ./title { Span, Title }

// A code's parts are words and numerals. `last_part` is where the last one starts.
pub data Code { start: Size, last_part: Size, end: Size }

// Returns the code that follows, if "model", "SKU", "MPN" or "#" starts at `label`.
pub fn after_label<S: Scan>(title: Title<S>, label: Size) -> Code? {
  var code = code_at(title, try past_label(title, label))
  if title.byte(code.start) == 'n'
      and title.is_any(Span { start: code.start, end: code.end }, ["number", "no", "nr"]) {
    code = code_at(title, past_marks(title, code.end, may_end_a_name: false))
  }

  // A word that the rules know is no code by itself, as in "Scale Model Twin Pack".
  is_one_word = title.scan.word_end(code.start) == code.end
  if code.start == code.end or (is_one_word and title.word_after(code.start).meaning != :unknown) {
    return none
  }

  code
}

fn past_label<S: Scan>(title: Title<S>, start: Size) -> Size? {
  if title.byte(start) == '#' {
    is_pounds = title.byte_before(start).is_digit()  // "Flour 5# 2.27 kg"
    return if is_pounds { start + 1 } else { past_marks(title, start + 1, may_end_a_name: true) }
  }

  // Looking for the ends of a word at each "sku" inside it would take quadratic time.
  before = title.byte_before(start)
  if before.is_letter() or before > 127 { return none }

  end = title.scan.word_end(start)
  match title.slice(start, end) {
    "model" => past_marks(title, end, may_end_a_name: true)
    "sku" | "mpn" => past_marks(title, end, may_end_a_name: false)
    else => none
  }
}

// If the label may end a name, a dash or a slash after a space only separates the parts of a title,
// as in "New Model - 500ml".
fn past_marks<S: Scan>(title: Title<S>, from: Size, may_end_a_name: Bool) -> Size {
  var at = from
  loop {
    may_join = not may_end_a_name or title.byte(at - 1) != ' '
    if may_join and title.skip_hyphens(at) > at {
      at = title.skip_hyphens(at)
    } else if title.byte(at) is ' ' | ':' | '.' | '=' | '_'
        or (may_join and title.byte(at) == '/') {
      at += 1
    } else {
      return at
    }
  }
}

fn code_at<S: Scan>(title: Title<S>, start: Size) -> Code {
  var code = Code { start, last_part: start, end: start }, part = start
  loop {
    end = max(title.scan.word_end(part), title.scan.numeral_end(part))
    if end == part { return code }
    code = Code { start, last_part: part, end }
    part = if title.byte(end) is '/' | '_' | '.' { end + 1 } else { title.skip_hyphens(end) }
  }
}
