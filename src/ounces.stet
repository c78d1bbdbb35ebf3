// Says whether a number of ounces is read as a weight or as fluid ounces. Any that are left as a
// weight may still turn out to be fluid ones, beside a volume. combining.stet sees to that.
import ./scan { Scan }
import ./title { Span, Title }
import ./units { Unit }

// Returns the unit of the size whose numeral starts at `start`.
pub inline fn unit_to_read<S: Scan>(title: Title<S>, start: Size, written: Unit) -> Unit {
  // No other unit is ever changed, and nor is anything in a title that isn't a drink's.
  claim if result != written {
    title.is_drink and written == :ounce and result == :fluid_ounce
  }

  is_fluid = title.is_drink and written == :ounce and not is_after_weight(title, start)
  if is_fluid { :fluid_ounce } else { written }
}

// As in "Net Wt. 12 oz". The table gives "net" and "volume" the same meaning, so it's no help.
pub fn is_after_weight<S: Scan>(title: Title<S>, at: Size) -> Bool {
  var end = at
  while end > title.start and is_space_or_punctuation(title.byte(end - 1)) { end -= 1 }
  title.is_any(Span { start: title.scan.word_start(end), end }, ["wt", "weight"])
}

// Once it's folded, any byte above 127 is part of a letter.
fn is_space_or_punctuation(byte: u8) -> Bool {
  byte <= 127 and not byte.is_letter() and not byte.is_digit()
}
