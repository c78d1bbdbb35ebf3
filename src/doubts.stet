// Decides which number sends a title to review, as its phrases are read. loose.stet has the rules
// that spot such numbers, and this says when each is asked and which one the row shows.
//
// A doubt that holds whatever else the title says is raised at once, so the leftmost of those wins.
// The others wait until the whole title has been read, and `Doubts.settle` puts them in order.
import ./joints
import ./leads { Lead }
import ./loose
import ./phrases { Phrase }
import ./review { Reason }
import ./scan { Scan }
import ./spelled
import ./terms { Term }
import ./title { Span, Title }

// Sends the whole title to review, with this as its only span.
pub data Doubt { reason: Reason, span: Span }

fn loose_number(span: Span) -> Doubt { Doubt { reason: :loose_number, span } }

// The doubts that wait for the rest of the title. Each single span is the first of its kind.
pub type Doubts {
  loose_beside_size: Span? = none,   // the 12 of "12 Cola", which is harmless beside only a count
  uncounted_packs: Span? = none,     // the 2 of "packs of 2", which is loose beside a count too
  bare_numbers: List<Span> = [],     // any of which may count a phrase, as in "2 trays of 24 cans"
  unmultiplied_count: Span? = none,  // the 24 of "24 x 7UP" or "24 Tissues per Box"
}

pub fn Doubts.new() -> Doubts { Doubts {} }

pub inline fn Doubts.clear(edit self) {
  @loose_beside_size = none
  @uncounted_packs = none
  @bare_numbers.clear()
  @unmultiplied_count = none
}

// It takes no branch. `uncounted_packs` is only ever set along with `loose_beside_size`.
pub inline fn Doubts.are_waiting(self) -> Bool {
  (@loose_beside_size is not none) | (@unmultiplied_count is not none) | (@bare_numbers.size > 0)
}

// Checks a chain before its lead makes a count of its first number, so that the 2 of "pack of 2
// dozen" is still bare. `last_end` is where the last phrase ended, and `code_end` the last code.
pub inline fn Doubts.check_terms<S: Scan>(
  edit self,
  title: Title<S>,
  lead: Lead,
  chain: [Term],
  span: Span,
  last_end: Size?,
  code_end: Size,
) {
  last = chain[chain.size - 1]
  has_unit_or_pack_word =
    not loose.ends_with_x(chain, span) and chain.any(term => term.role is :size(_) | :count(_))
  if has_unit_or_pack_word
      and leads.may_end_code(title, span.start, max(code_end, last_end else 0)) {
    fail loose_number(span)
  }

  if last.role == :bare { @bare_numbers.push(Span { ..last.numeral, end: last.end }) }

  // +1free
  if title.slice(last.numeral.end, last.end) is "free" { @bare_numbers.push(last.numeral) }

  match loose.risk(title, lead, chain, last_end) {
    :harmless => {}
    :beside_a_size => {
      @loose_beside_size = @loose_beside_size else span
      if loose.is_in_uncounted_packs(title, span.start, last_end) {
        @uncounted_packs = @uncounted_packs else span
      }
    }
    :always => fail loose_number(span)
  }
}

// Checks a chain as it's about to be multiplied, for a factor too many or too few.
pub inline fn Doubts.check_factors<S: Scan>(
  edit self,
  title: Title<S>,
  lead: Lead,
  chain: [Term],
  span: Span,
) {
  if loose.multiplies_name(title, lead, chain, span) { fail loose_number(span) }

  @unmultiplied_count = @unmultiplied_count
    else loose.dropped_factor(title, chain)
    else loose.dropped_per_pack(title, chain)
}

// Raises a waiting doubt, for a title that has at least one phrase. The first step that applies
// gives the row its reason and span, wherever in the title the others are. So reordering the steps
// changes answers.
pub fn Doubts.settle<S: Scan>(self, title: Title<S>, found: [Phrase], has_words: Bool) {
  // 1. "12 Cola 330ml"
  if @loose_beside_size is some(span) and found.any(phrase => phrase.measure is not none) {
    fail loose_number(span)
  }

  // 2. "80 ct, packs of 2"
  if @uncounted_packs is some(span) { fail loose_number(span) }

  // 3. "twin pack x 2"
  if multiplied_equals(title, found) is some(span) { fail Doubt { reason: :unclear_counts, span } }

  // 4. "2 trays of 24 cans" or "4 tins + 1 free"
  if not @bare_numbers.is_empty() and loose.lost_count(title, @bare_numbers, found) is some(span) {
    fail loose_number(span)
  }

  // 5. "24 x 7UP 330ml"
  if @unmultiplied_count is some(span) { fail loose_number(span) }

  // 6. "330ml x six"
  if has_words and spelled.unread_count(title) is some(span) { fail loose_number(span) }
}

// Returns the first two equal counts that the title multiplies. They would otherwise be taken for
// one count stated twice.
inline fn multiplied_equals<S: Scan>(title: Title<S>, found: [Phrase]) -> Span? {
  for index in 1..found.size {
    (before, after) = (found[index - 1], found[index])
    if before.count is some(count)
        and count.number == after.count?.number
        and count.number > 1
        and joints.are_factors(title, before.span, after.span) {
      return Span { ..before.span, end: after.span.end }
    }
  }

  none
}

// Checks a numeral that its lead makes a model number. "PK12" only looks like one.
pub fn check_model_number<S: Scan>(title: Title<S>, numeral: Span) {
  check_end_of_code(title, numeral)

  before = title.word_before(numeral.start)
  if before.meaning == :pack and before.end == numeral.start {
    fail loose_number(Span { ..numeral, start: before.start })
  }
}

// The 12 of "IPA-12 pack" or "New Model 12 pack" may only look like a model number.
pub fn check_end_of_code<S: Scan>(title: Title<S>, numeral: Span) {
  word = title.word_after(numeral.end)
  if word.meaning == :pack and not terms.starts_next_count(title, word) {
    fail loose_number(Span { ..numeral, end: word.end })
  }
}
