// Tells a rate, such as "500L/h" or "80 g/m2", from the contents.
import ./scan { Scan }
import ./terms
import ./title { Title, Word }
import ./words

// Whether the size that ends at `end` is a rate, as in "500L/h" or "5mg per ml".
pub fn is_rate<S: Scan>(title: Title<S>, end: Size) -> Bool {
  base = title.word_after_per(title.word_after(title.past_point(end))) else return false
  if title.byte(base.end) is '0'..='9' | '&' | '\'' | '"' { return false }  // H2O, H&M or L'Oréal

  base.meaning is :unit(_)
    or (base.meaning == :fluid and terms.fluid_ounces_end(title, base) is not none)
    or title.is_any(base.span(), words.times_of_rates)
}

// With no space before its slash, a rate may be per any unit, as in "5mg/ml" or "80 g/m2".
pub inline fn is_per_any_unit<S: Scan>(title: Title<S>, unit: Word) -> Bool {
  title.byte(unit.end) == '/' and title.word_after(unit.end + 1).meaning is :unit(_) | :other_unit
}
