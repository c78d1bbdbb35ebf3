// Tells a nutrition fact, such as "20g protein" or "Protein: 20g", from the contents.
import ./numbers
import ./scan { Scan }
import ./terms { Term }
import ./title { Span, Title, Word }
import ./words

// "20g protein" and "Protein: 20g" are nutrition, but "500g sugar" and "Sugar: 50g x 6" are
// products.
pub fn is_fact<S: Scan>(title: Title<S>, term: Term) -> Bool {
  term.role is :size(:gram | :milligram)
    and (term.role == :size(:milligram) or is_below_100(title, term.numeral))
    and is_of_nutrient(title, Span { ..term.numeral, end: term.end })
    and term.link(title) is none
}

// Whether the words beside a weight say that it's a nutrient's.
fn is_of_nutrient<S: Scan>(title: Title<S>, weight: Span) -> Bool {
  nutrient = nutrient_after(title, weight.end) else return is_after_nutrient(title, weight.start)
  not is_free_of(title, nutrient)
}

// Returns where the words of a nutrition fact end, if "5g Dietary Fiber" or "Dietary Fiber: 5g"
// starts at `at`.
pub fn past_nutrient<S: Scan>(title: Title<S>, at: Size) -> Size? {
  if title.is_numeral_at(at) {
    term = terms.with_any_part(title, at)
    return if is_fact(title, term) { nutrient_after(title, term.end)?.end } else { none }
  }

  nutrient = try nutrient_after(title, at)
  weight = title.skip_spaces(title.skip(title.skip_spaces(nutrient.end), ':'))
  is_weight_of_fact = title.is_numeral_at(weight)
    and is_after_nutrient(title, weight)
    and is_fact(title, terms.with_any_part(title, weight))

  if is_weight_of_fact { nutrient.end } else { none }
}

fn is_below_100<S: Scan>(title: Title<S>, numeral: Span) -> Bool {
  digits = title.slice(numeral.start, numeral.end)
  if digits is ['0'] { return true }

  // A numeral that can't be read is reported when it's read as a size.
  number = numbers.parse(digits, :thousands) catch _ { return false }
  number.top / number.bottom < 100
}

// Returns the "protein" of "20g protein" or "20g of plant protein".
fn nutrient_after<S: Scan>(title: Title<S>, at: Size) -> Word? {
  var word = title.word_after(at)
  if word.meaning == :of { word = title.word_after(word.end) }
  if title.is_any(word.span(), words.kinds_of_nutrient) { word = title.word_after(word.end) }
  if word.meaning == :nutrient { word } else { none }
}

// As in "Protein: 20g".
fn is_after_nutrient<S: Scan>(title: Title<S>, at: Size) -> Bool {
  word = title.word_before(at)
  word.meaning == :nutrient and title.slice(word.end, at).trim() is ":"
}

// "Sugar free" and "fat-free" describe the product, and state no amount.
pub fn is_free_of<S: Scan>(title: Title<S>, nutrient: Word) -> Bool {
  title.is_any(nutrient.span(), ["sugar", "fat", "caffeine"])
    and title.is_any(title.word_after(title.skip_hyphens(nutrient.end)).span(), ["free"])
}
