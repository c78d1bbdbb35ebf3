// Spots numbers that the rules can't place, but that may well be part of the quantity. Passing
// over the 12 of "12 Cola cans 330ml" would give a total that's twelve times too small.
import ./leads { Lead }
import ./phrases { Phrase }
import ./scan { Scan }
import ./scopes
import ./terms { Term }
import ./title { Span, Title, Word }
import ./words

pub type Risk =
  | harmless
  | beside_a_size  // 2 x 12 may count the cans, but 8x10 beside a count is just the frame's shape.
  | always

// How many words after a number are searched for a pack word.
const reach = 3

// `chain` is the terms as they were read. `last_end` is where the last quantity ended, if any.
pub fn risk<S: Scan>(title: Title<S>, lead: Lead, chain: [Term], last_end: Size?) -> Risk {
  first = chain[0]
  if split_start(title, first.numeral.start) is some(end)
      and (last_end == end or chain.any(term => term.role is :size(_) | :count(_))) {
    return :always
  }

  if first.role == :bare and lead.effect == :maybe_times { return :always }
  if chain is [Term { role: :count(_), .. }] and lead.effect == :label { return :always }

  // "2-in-1 1/2 gal" and "box of 4 1/4 lb burgers" needn't have a mixed number.
  is_mixed = first.part is not none and title.is_numeral_at(first.numeral.end + 1)
  if is_mixed and lead.effect is :label | :count(_) { return :always }

  is_factor = chain.size > 1 or lead.effect is :count(_)
  if is_factor and is_scaled(title, chain[chain.size - 1]) { return :always }

  // A multiplication lacks one of its sides, as in "Pack of 330ml cans" or "330ml x 24 in box".
  if first.role is :size(_) | :other and lead.effect is :count(:outer) | :maybe_times {
    // The two of "Pack of two 16 oz bottles" has been counted already.
    if lead.start >= (last_end else 0) { return :beside_a_size }
  }

  has_size = chain.any(term => term.role is :size(_))
  if has_size and chain.any(term => term.role == :other) { return :beside_a_size }

  if is_plural(title, first.numeral) { return :beside_a_size }

  if lead.effect is :count(_) or not chain.all(term => term.role == :bare) { return :harmless }
  if chain.size > 1 { return :beside_a_size }
  if lead.effect == :label { return :harmless }
  risk_of_bare(title, first.numeral, last_end)
}

// Whether the number at `at` follows "packs of" or the like, and no quantity has counted those.
pub fn is_in_uncounted_packs<S: Scan>(title: Title<S>, at: Size, last_end: Size?) -> Bool {
  holder = leads.holder_before(title, at) else return false
  holder.start >= (last_end else 0) and holder.meaning is :containers(_) | :pieces(_)
}

// Whether a byte may be a decimal mark or a separator that the scan doesn't take for one. Most
// symbols outside ASCII are folded to question marks.
pub inline fn may_split(byte: u8) -> Bool {
  (byte == '?') | (byte == '\'') | (byte == '"') | (byte == '_') | (byte == '`') | (byte == '.')
}

// Returns where the symbol before a numeral starts, if it has digits on both sides, as in "1·5 kg".
fn split_start<S: Scan>(title: Title<S>, numeral_start: Size) -> Size? {
  var start = numeral_start
  while may_split(title.byte_before(start)) { start -= 1 }
  if start < numeral_start and title.byte_before(start).is_digit() { start } else { none }
}

// As in "x 2 dozen" or "pack of 10k pcs".
fn is_scaled<S: Scan>(title: Title<S>, term: Term) -> Bool {
  if term.role != :bare { return false }
  word = title.word_after(term.end)
  title.is_any(word.span(), ["dozen"])
    or (title.is_any(word.span(), ["k"])
      and title.word_after(word.end).meaning is :containers(_) | :pieces(_))
}

// British sellers write 24s or 24's for 24 count.
fn is_plural<S: Scan>(title: Title<S>, numeral: Span) -> Bool {
  start = title.skip(title.skip(numeral.end, '\''), '"')  // ’ is folded to three quotes.
  numeral.end - numeral.start <= 3 and title.slice(start, title.scan.word_end(start)) is "s"
}

fn risk_of_bare<S: Scan>(title: Title<S>, numeral: Span, last_end: Size?) -> Risk {
  if is_tied_to_next(title, numeral) { return :always }
  if last_end is some(end) and is_tied_to_last(title, numeral, end) { return :always }

  digits = title.slice(numeral.start, numeral.end)
  if digits.size > 3 or digits is ['1'] | ['0', ..] or not digits.all(byte => byte.is_digit()) {
    return :harmless
  }

  if is_followed_by_pack_word(title, numeral) { return :always }

  // "Pack 24", "Count: 24" and "crate of 24"
  before = title.word_before(numeral.start)
  if before.meaning is :pack | :case | :containers(_) | :pieces(_) | :of
      and before.start >= (last_end else 0) {
    return :beside_a_size
  }

  if digits.size > 2 { return :harmless }

  // "12 Cola 330ml", "Cola (12) 330ml", "Cola 12 case 330ml", "Cola 330ml, 12" and "can * 12"
  gap_start = title.gap_start(numeral.start)
  is_placed_like_a_count = gap_start <= (last_end else title.start)
    or title.byte_before(gap_start) == '*'
    or title.byte_before(numeral.start) == '('
    or title.word_after(numeral.end).meaning == :case

  if is_placed_like_a_count { :beside_a_size } else { :harmless }
}

// As in "500-600g", "4+1 pack", "1 500 ml", "1. 5 kg" or "12 12oz cans".
fn is_tied_to_next<S: Scan>(title: Title<S>, numeral: Span) -> Bool {
  next = title.scan.next_stop(numeral.end)
  if next >= title.end { return false }

  gap = title.slice(numeral.end, next).trim()
  is_sign = gap is "-" | "+" | "/" | "~" | "&" | "to" | "or" | "and"
  if not is_sign and gap is not "" | "." | "," { return false }

  term = terms.read(title, next)
  if term.role is :bare | :other and term.link(title) is none { return false }

  size = numeral.end - numeral.start
  match gap {
    "" => size <= 2 or title.word_after(term.end).meaning is :containers(_)
    "." => size <= 2
    "," => size == 1 and term.numeral.end - next <= 2  // "1, 5 kg", but not "Heinz 57, 500ml"
    else => true
  }
}

// Whether the count that ends at `last_end` goes on, as in "pack of 1 000" or "pack of 4+1".
fn is_tied_to_last<S: Scan>(title: Title<S>, numeral: Span, last_end: Size) -> Bool {
  size = numeral.end - numeral.start
  if not title.byte_before(last_end).is_digit() or size > 3 { return false }

  // A longer gap ties nothing, and trimming it for each numeral would take quadratic time.
  if numeral.start - last_end > 8 { return false }
  gap = title.slice(last_end, numeral.start)
  gap is "-" or gap.trim() is "+" | "~" | "to" | "or" or (gap.trim().is_empty() and size == 3)
}

// As in "12 Cola cans", "12 can" or "3x Cola".
fn is_followed_by_pack_word<S: Scan>(title: Title<S>, numeral: Span) -> Bool {
  var at = numeral.end
  for index in 0..reach {
    word = title.word_after(title.skip_spaces(at))
    match word.meaning {
      :containers(_) | :pieces(_) => return true
      :container | :spelled(_) if index == 0 => return true
      :times if index == 0 => return title.word_after(word.end).meaning != :strength
      :pack => {
        is_short = index == 0 and numeral.end - numeral.start <= 2
        return is_short or not terms.starts_next_count(title, word)
      }
      else => at = word.end
    }
  }

  false
}

// Whether a phrase with an x starts with a number that may name the product, as in "Size 4 x 120
// diapers" or "2019 x 6 bottles". `span` is the phrase, with any words that lead to it.
pub inline fn multiplies_name<S: Scan>(
  title: Title<S>,
  lead: Lead,
  chain: [Term],
  span: Span,
) -> Bool {
  has_lone_x = ends_with_x(chain, span)  // 2019 x Rioja
  if chain.size == 1 and not has_lone_x { return false }

  first = chain[0]
  has_unit = first.role is :size(_) | :other
  may_be_name = if is_year(title, span.start) {
    not (has_unit and title.byte(first.numeral.end).is_letter())
  } else {
    not has_unit and lead.effect == :label and is_just_after_label(title, span.start)
  }

  may_be_name
    and chain.any(term => term.role is :size(_) | :count(_))
    and (has_lone_x or chain.any(term => term.link(title)?.is_times == true))
}

// Whether the phrase is a number that only the x after it makes a count, as in "2x Cola".
pub inline fn ends_with_x(chain: [Term], span: Span) -> Bool {
  span.end > chain[chain.size - 1].end
}

// Whether the numeral at `at` is from 1901 to 2099. But 2000 is likelier to be a count.
pub inline fn is_year<S: Scan>(title: Title<S>, at: Size) -> Bool {
  digits = title.slice(at, at + 4)
  has_century =
    ((digits[0] == '1') & (digits[1] == '9')) | ((digits[0] == '2') & (digits[1] == '0'))
  has_century
    and digits[2..] is ['0'..='9', '0'..='9']
    and digits[2..] is not "00"
    and title.scan.numeral_end(at) == at + 4
}

// A count is expected after "pack size" and "case size".
fn is_just_after_label<S: Scan>(title: Title<S>, at: Size) -> Bool {
  label = title.word_before(at)
  is_pack_size = title.is_any(label.span(), ["size"])
    and title.is_any(title.word_before(label.start).span(), ["pack", "case"])

  label.meaning == :label and title.skip_spaces(label.end) == at and not is_pack_size
}

// Returns the first bare number that an x joins to the product itself, as in "24 x 7UP". It's never
// multiplied in, since the chain has a term that's no quantity.
pub inline fn dropped_factor<S: Scan>(title: Title<S>, chain: [Term]) -> Span? {
  if chain.size == 1 { return none }

  var bare: Span? = none, is_beside_product = false
  for term in chain {
    if term.role == :bare { bare = bare else term.numeral }
    if term.role == :other {
      is_beside_product = describes_product(title, term)
      if not is_beside_product { bare = none }
    }

    if is_beside_product and bare is not none { return bare }
  }

  none
}

// Whether a term is no quantity, but says what the product is: 7UP, 100%, 65p or 60W, and not 15cm.
fn describes_product<S: Scan>(title: Title<S>, term: Term) -> Bool {
  if term.role != :other { return false }

  word = title.word_before(term.end)
  if word.is_empty() { return title.byte(title.skip_spaces(term.end)) == '%' }

  match word.meaning {
    :other_unit => title.is_any(word.span(), words.describing_units) or is_in_one(title, word)
    :unit(_) => title.byte(term.end).is_digit()
      or terms.is_network(title.original[term.numeral.start..term.end])
    :fluid => false
    else => not title.is_any(word.span(), words.rare_lengths)
  }
}

// The "in" of "2-in-1" isn't inches.
fn is_in_one<S: Scan>(title: Title<S>, word: Word) -> Bool {
  one = title.word_after(word.end).start
  title.is_any(word.span(), ["in"]) and title.slice(one, title.scan.numeral_end(one)) is "1"
}

// Returns the 120 of "120 Tissues per Box", unless it's a factor, as in "4 boxes of 120 Tissues".
pub fn dropped_per_pack<S: Scan>(title: Title<S>, chain: [Term]) -> Span? {
  last = chain[chain.size - 1]
  is_factor = chain.any(term => term.role is :size(_) | :count(_))
    and not chain.any(term => term.role == :other)
  if last.role != :bare or is_factor { return none }

  things = title.word_after(last.end)
  is_unknown = not things.is_empty() and things.meaning == :unknown
  if is_unknown and scopes.is_per_pack_after(title, things.end) { last.numeral } else { none }
}

// Returns the first of these numbers that counts something, going by the phrases around it.
pub fn lost_count<S: Scan>(title: Title<S>, numbers: [Span], found: [Phrase]) -> Span? {
  first_count = found.first_where(phrase => phrase.count is not none)?.span.start else title.end
  numbers.first_where(number => {
    counts_holders(title, number, found) or (first_count < number.start and is_free(title, number))
  })
}

// As in "+ 1 free", "plus 1 free" or "+1free".
fn is_free<S: Scan>(title: Title<S>, number: Span) -> Bool {
  if not title.is_any(title.word_after(number.end).span(), ["free"]) { return false }

  before = title.word_before(number.start)
  title.byte_before(before.end) == '+' or title.is_any(before.span(), ["plus"])
}

// As in "2 trays of 24 cans", where the table lacks the word.
fn counts_holders<S: Scan>(title: Title<S>, number: Span, found: [Phrase]) -> Bool {
  holder = title.word_after(number.end)
  if holder.is_empty() or holder.meaning != :unknown { return false }

  of = title.word_after(holder.end)
  if of.meaning != :of { return false }

  held = found.get(found.partition_point(phrase => phrase.span.start < of.end)) else return false
  held.span.start <= title.gap_end(of.end)
}
