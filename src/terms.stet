// Reads one number, with the words after it that say what it's a number of.
import ./counts { Count, Level }
import ./numbers { Number }
import ./numerals
import ./nutrition
import ./rates
import ./review { Reason }
import ./scan { Scan }
import ./title { Span, Title, Word }
import ./totals { Measure }
import ./units { Amount, Unit }

// What the words after a numeral make of it.
pub type Role =
  | bare
  | count(Level)
  | size(Unit)
  | other  // a length, a percentage, or the start of a code such as 500XL

// `end` is the end of the words. The numeral isn't read yet, since most of those that are no
// quantity needn't be valid numbers. `part` is the half of "1 1/2 lb" or "1 lb 8 oz".
pub data Term {
  numeral: Span,
  end: Size,
  role: Role,
  part: Number? = none,
  is_multipack: Bool = false,
  names_pieces: Bool = false,
}

// `is_multiplied` says that a count and an x come before it, so that it's no nutrition fact.
pub fn read<S: Scan>(title: Title<S>, start: Size, is_multiplied: Bool = false) -> Term {
  term = with_any_part(title, start)
  if not is_multiplied and nutrition.is_fact(title, term) {
    Term { ..term, role: :other }
  } else {
    term
  }
}

// Reads a term without asking whether it's a nutrition fact.
pub fn with_any_part<S: Scan>(title: Title<S>, start: Size) -> Term {
  numeral = numeral_at(title, start)
  if with_fraction(title, numeral) is some(mixed) { return mixed }

  term = simple(title, numeral)
  if term.role == :size(:pound) { with_ounces(title, term) else term } else { term }
}

fn numeral_at<S: Scan>(title: Title<S>, start: Size) -> Span {
  Span { start, end: title.scan.numeral_end(start) }
}

// Reads "1 1/2 lb", "1-1/2 lb" or "1 ½ lb".
fn with_fraction<S: Scan>(title: Title<S>, whole: Span) -> Term? {
  start = whole.end + 1
  if title.byte(whole.end) is not ' ' | '-' or not title.is_numeral_at(start) { return none }

  fraction = numeral_at(title, start)
  is_half_sign = title.original[start..fraction.end] == "½".bytes
  if not is_half_sign and title.byte(start + 1) != '/' { return none }

  part = numbers.parse(title.slice(start, fraction.end), :decimals) catch _ { return none }
  term = simple(title, fraction)
  if term.role is :count(_) { none } else { Term { ..term, numeral: whole, part } }
}

// Reads "1 lb 8 oz". In "1 lb 16 oz" and "0.5 lb 8 oz", the ounces restate the pounds.
fn with_ounces<S: Scan>(title: Title<S>, pounds: Term) -> Term? {
  start = title.skip_spaces(title.past_point(pounds.end))
  is_whole = title.slice(pounds.numeral.start, pounds.numeral.end).all(byte => byte.is_digit())
  if not is_whole or not title.is_numeral_at(start) { return none }

  term = simple(title, numeral_at(title, start))
  is_in_rate =
    title.word_after(term.numeral.end).meaning == :unit(:ounce) and rates.is_rate(title, term.end)
  if term.role != :size(:ounce) and not is_in_rate { return none }

  // Ounces that can't be read here are reported when they're read as a term of their own.
  ounces = numbers.parse(title.slice(start, term.numeral.end), :decimals) catch _ { return none }
  bottom = ounces.bottom.checked_mul(16) else return none
  if ounces.top >= bottom { return none }
  if is_in_rate {
    return Term { numeral: pounds.numeral, end: term.end, role: :other }
  }

  Term { ..pounds, end: term.end, part: Number { ..ounces, bottom } }
}

fn simple<S: Scan>(title: Title<S>, numeral: Span) -> Term {
  word = past_modifier(title, title.word_after(numeral.end))
  (role, end): (Role, Size) = match word.meaning {
    :unit(unit) => {
      is_other = is_lookalike(title, numeral, word) or rates.is_rate(title, word.end)
      (if is_other { :other } else { :size(unit) }, word.end)
    }
    :fluid => match fluid_ounces_end(title, word) {
      some(unit_end) =>
        (if rates.is_rate(title, unit_end) { :other } else { :size(:fluid_ounce) }, unit_end)
      none => (:other, word.end)
    }
    :other_unit => (:other, word.end)
    :pack => if starts_next_count(title, word) {
      (:bare, numeral.end)
    } else {
      (:count(:container), word.end)
    }
    :containers(_) => (:count(:container), word.end)
    :pieces(_) => (:count(:piece), word.end)
    :times => (:bare, numeral.end)
    else => {
      // As in "100/box" or "24 per case".
      if title.word_after_per(word) is some(holder)
          and holder.meaning is :pack | :case | :container {
        return Term { numeral, end: holder.end, role: :count(:piece) }
      }

      is_code = word.start == numeral.end and word.end > word.start and not may_count(title, word)
      is_other = is_code or has_symbol_after(title, numeral.end)
      (if is_other { :other } else { :bare }, if is_code { word.end } else { numeral.end })
    }
  }

  is_multipack = role is :count(_) and word.meaning.is_multipack()
  Term { numeral, end, role, is_multipack, names_pieces: word.meaning == :pieces(:named) }
}

// Returns the pack word of "80 tea bags".
fn past_modifier<S: Scan>(title: Title<S>, word: Word) -> Word {
  if word.meaning is not :modifier | :double { return word }
  next = title.word_after(word.end)
  if next.meaning is not :containers(_) | :pieces(_) { return word }

  is_thousands =
    title.is_any(word.span(), ["k"]) and not title.is_any(next.span(), ["cups", "pods"])
  if is_thousands { word } else { next }  // "10k pcs", but "12 K-Cups"
}

// Whether a word that touches a number may make it a count, as in "24btl" or "10k pcs".
fn may_count<S: Scan>(title: Title<S>, word: Word) -> Bool {
  match word.meaning {
    :case | :container | :each | :spelled(_) => true
    :modifier => title.word_after(word.end).meaning is :containers(_) | :pieces(_)
    else => false
  }
}

// Whether it's the milligrams of "500mg tablets" or "Tablets 500mg".
pub fn Term.is_beside_pieces<S: Scan>(self, title: Title<S>) -> Bool {
  @role == :size(:milligram)
    and (title.word_after(@end).meaning is :pieces(_)
      or title.word_before(@numeral.start).meaning is :pieces(_))
}

// In "Acme 500 pack of 2", the pack belongs to the 2. In "6 pack of 330ml", it belongs to the 6.
pub fn starts_next_count<S: Scan>(title: Title<S>, pack: Word) -> Bool {
  of = title.word_after(pack.end)
  next = title.skip_spaces(of.end)
  of.meaning == :of
    and title.is_numeral_at(next)
    and title.word_after(title.scan.numeral_end(next)).meaning is not :unit(_) | :fluid
}

// Whether a unit's name is being used for something that isn't the contents.
fn is_lookalike<S: Scan>(title: Title<S>, numeral: Span, unit: Word) -> Bool {
  if title.byte(unit.end).is_digit() { return unit.meaning != :unit(:pound) }  // a code: 2L3
  if title.byte(unit.end) == '/' { return rates.is_per_any_unit(title, unit) }

  is_network(title.original[numeral.start..unit.end])
}

pub fn is_network(written: [u8]) -> Bool { written is ['2'..='5', 'G'] | ['2', '.', '4', 'G'] }

// Whether a percent sign, a mark for feet or inches, or a currency sign belongs to the numeral.
fn has_symbol_after<S: Scan>(title: Title<S>, end: Size) -> Bool {
  at = title.skip_spaces(end)
  match title.byte(at) {
    '%' => true
    '"' | '\'' => at == end
    '$' => not title.is_numeral_at(title.skip(at, '$'))
    else => false
  }
}

// Returns where "fl oz" or "fl. oz" ends.
pub fn fluid_ounces_end<S: Scan>(title: Title<S>, fluid: Word) -> Size? {
  ounce = title.word_after(title.past_point(fluid.end))
  if ounce.meaning == :unit(:ounce) { ounce.end } else { none }
}

// `start` is where the number after the link starts. `is_times` tells an x or a star from an "of".
pub data Link { start: Size, is_times: Bool }

// Returns the link to the next number, if one multiplies this number by it.
pub fn Term.link<S: Scan>(self, title: Title<S>) -> Link? {
  at = title.skip_spaces(title.past_point(@end))
  link_size = match title.byte(at) {
    'x' | '*' => 1
    'o' if @role is :count(_) and title.byte(at + 1) == 'f' => 2
    else => return none
  }

  next = title.skip_spaces(at + link_size)
  if title.is_numeral_at(next) {
    Link { start: next, is_times: title.byte(at) != 'o' }
  } else {
    none
  }
}

pub fn Term.whole_number<S: Scan>(self, title: Title<S>) -> Amount {
  claim if succeeds {
    numerals.means(title.slice(@numeral.start, @numeral.end), result, 1) and @part is none
  }

  claim if succeeds {
    result == numerals.whole_value(title.slice(@numeral.start, @numeral.end))
  }

  if title.starts_inside_char(@numeral.start) { fail Reason.unclear_number }

  number = numbers.parse(title.slice(@numeral.start, @numeral.end), :thousands)
  if number.bottom != 1 or @part is not none { fail Reason.unclear_number }
  number.top
}

pub fn Term.measure<S: Scan>(self, title: Title<S>, unit: Unit) -> Measure {
  // The amount is exactly the numeral's number of units, with any part of one more.
  spec written = title.slice(@numeral.start, @numeral.end)
  claim if succeeds { result.unit == unit }
  claim if succeeds and @part is none { numerals.means(written, result.amount, unit.amount) }
  claim if succeeds and @part is some(part) {
    numerals.means(
      written,
      result.amount * part.bottom - part.top * unit.amount,
      unit.amount * part.bottom,
    )
  }

  if title.starts_inside_char(@numeral.start) { fail Reason.unclear_number }

  if may_be_decimals(title, @numeral) { fail Reason.unclear_number }

  is_small = unit is :milligram | :gram | :milliliter
  numeral = title.slice(@numeral.start, @numeral.end)
  var number = numbers.parse(numeral, if is_small { :thousands } else { :decimals })
  if @part is some(part) {
    if number.bottom != 1 { fail Reason.unclear_number }
    number = numbers.mixed(number.top, part)
  }

  Measure { amount: number.times(unit.amount), unit, scope: :unstated }
}

// The point of "2x.5l" or "Cola.33l" follows a letter, so it isn't in the numeral. That of
// "Net Wt.16 oz" or "Choc.200g" only ends a word.
fn may_be_decimals<S: Scan>(title: Title<S>, numeral: Span) -> Bool {
  if title.byte_before(numeral.start) != '.' { return false }

  word = title.word_before(numeral.start)
  is_joined = not word.is_empty() and word.end + 1 == numeral.start
  word.meaning == :times
    or (is_joined and numeral.end - numeral.start <= 2 and not title.is_any(word.span(), ["wt"]))
}
