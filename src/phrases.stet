// Finds the phrases of a title that state a quantity, such as "2 x 6 cans" and "330ml".
import ./codes
import ./counts { Count, Level }
import ./cues { is_pack }
import ./doubts { Doubt, Doubts }
import ./joints
import ./leads { Lead }
import ./numbers
import ./numerals
import ./ounces
import ./review { Reason }
import ./scan { Scan }
import ./scopes
import ./terms { Term }
import ./title { Cues, Cursor, Span, Title, Word }
import ./totals { Measure }
import ./units { Amount }
import ./usual

pub data Phrase { span: Span, count: Count? = none, measure: Measure? = none }

// Reads the terms that are multiplied together from `start` on.
inline fn read_chain<S: Scan>(title: Title<S>, lead: Lead, start: Size, edit chain: List<Term>) {
  chain.clear()
  var at = start, is_multiplied = false
  loop {
    var term = terms.read(title, at, is_multiplied)
    if joints.ends_in_with(title, term)
        and ((at == start and lead.effect is :count(_)) or leads.is_after_packs_of(title, at)) {
      term = Term { numeral: term.numeral, end: term.numeral.end, role: :bare }
    }

    if term.role is :size(unit) { term.role = :size(ounces.unit_to_read(title, at, unit)) }

    chain.push(term)
    link = term.link(title) else return
    (at, is_multiplied) = (link.start, link.is_times and term.role is :bare | :count(_))
  }
}

fn innermost(a: Level, b: Level) -> Level {
  if Int(a) <= Int(b) { a } else { b }
}

// A bare number is a count too, unless the chain has a length or the like.
spec fn is_factor(term: Term, has_other: Bool) -> Bool {
  term.role is :count(_) or (term.role == :bare and not has_other)
}

spec fn product_of(text: [u8], chain: [Term], has_other: Bool) -> Int {
  last = chain.last() else return 1
  numeral = text.slice(last.numeral.start, last.numeral.end) else []
  factor = if is_factor(last, has_other) { numerals.whole_value(numeral) } else { 1 }
  product_of(text, chain[..chain.size - 1], has_other) * factor
}

// `is_dose` says that a word for pieces is beside the chain's milligrams.
fn multiply<S: Scan>(title: Title<S>, chain: [Term], span: Span, is_dose: Bool) -> Phrase {
  // The count is exactly the product of the numerals that are counts.
  spec text = title.scan.folded_text()
  spec is_mixed = chain.any(term => term.role == :other)
  claim if succeeds and result.count is some(count) {
    count.number == product_of(text, chain, is_mixed)
  }

  claim if succeeds {
    (result.count is not none)
      == (chain.any(term => is_factor(term, is_mixed))
        and chain.any(term => term.role is :count(_) | :size(_)))
  }

  // No size is changed, or dropped unless it's milligrams with pieces, and one that's multiplied is
  // of each item.
  spec has_pieces = is_dose or chain.any(term => term.role == :count(:piece))
  claim if succeeds {
    every term in chain {
      if term.role is :size(unit)
          and (unit != :milligram or not has_pieces or result.measure is not none) {
        result.measure is some(size)
          and size.unit == unit
          and size.amount == term.measure(title, unit).amount
      }
    }
  }

  claim if succeeds and result.count is not none and result.measure is some(size) {
    size.scope == :each_item
  }

  // The bare numbers of "50 x 60cm" are lengths too.
  has_other = chain.any(term => term.role == :other)
  has_units = chain.any(term => term.role is :count(_) | :size(_))
  if not has_units { return Phrase { span } }

  var number: Int? = none, level = Level.outer, measure: Measure? = none, is_multipack = false
  for at, term in chain {
    invariant (number else 1) == product_of(text, chain[..at], has_other)
    invariant (number is not none) == chain[..at].any(done => is_factor(done, has_other))
    invariant if level == :piece { chain[..at].any(done => done.role == :count(:piece)) }
    invariant every done in chain[..at] {
      if done.role is :size(unit) { measure == done.measure(title, unit) }
    }

    match term.role {
      :other => continue
      :bare => if has_other { continue } else { level = innermost(level, :container) }
      :count(its_level) => level = innermost(level, its_level)
      :size(unit) => {
        if measure is not none { fail Reason.conflicting_sizes }
        measure = term.measure(title, unit)
        continue
      }
    }

    factor = term.whole_number(title)
    number = numbers.product(number else 1, factor)
    if term.is_multipack and factor > 1 { is_multipack = true }
  }

  names_pieces = is_dose or chain.any(term => term.names_pieces)

  // The milligrams of "60 tablets x 500mg" and "60 x 500mg tablets" are a dose.
  if measure?.unit == :milligram and (is_dose or level == :piece) {
    pieces = number else return Phrase { span }
    return Phrase { span, count: Count { number: pieces, level: :piece, names_pieces } }
  }

  count = number else return Phrase { span, measure }
  size = measure
    else return Phrase { span, count: Count { number: count, level, is_multipack, names_pieces } }
  Phrase {
    span,
    count: Count { number: count, level: :container, has_x: has_x_beside_size(title, chain) },
    measure: Measure { ..size, scope: :each_item },
  }
}

// Only an x can follow a size.
fn has_x_beside_size<S: Scan>(title: Title<S>, chain: [Term]) -> Bool {
  [.., before, last] = chain else return false
  last.role is not :size(_) or before.link(title)?.is_times == true
}

// Holds a title's phrases. It's used for one title after another, to save allocations.
pub type Reader {
  pub found: List<Phrase> = [],
  chain: List<Term> = [],
  doubts: Doubts = Doubts.new(),
  code_end: Size = 0,  // where the last labeled model number ended
}

pub fn Reader.new() -> Reader { Reader {} }

// Fails with a `Doubt` if a number sends the title to review.
pub inline fn Reader.read<S: Scan>(edit self, title: Title<S>, cues: Cues, edit cursor: Cursor) {
  @found.clear()
  @doubts.clear()
  @code_end = title.start
  starts = cursor.numeral_starts
  var cue = cues.first, end = title.start
  loop {
    while starts[cursor.numeral] < end { cursor.numeral += 1 }
    (index, start) = (cursor.numeral, starts[cursor.numeral])
    if min(start, cue) >= title.end { break }

    end = if start < cue {
      cursor.numeral += 1
      usual.read(title, index, cursor.glances[index], start, end, edit @found)
        else @read_phrase(title, start)
    } else if is_pack(title.scan.folded_text(), cue) {
      @read_spelled(title, cue)
    } else {
      @pass_labeled_code(title, cue)
    }

    if cue < end {
      cue = if cues.has_words or end <= cues.last { title.scan.next_cue(end) } else { title.end }
    }
  }

  if @found.is_empty() { return }

  // The usual title has no loose number and no second count, and one branch finds that out.
  last = @found.size - 1
  may_have_two_counts =
    (last > 1) | ((last == 1) & (@found[0].count is not none) & (@found[last].count is not none))
  if may_have_two_counts | @doubts.are_waiting() | cues.has_words {
    @doubts.settle(title, @found, cues.has_words)
    if may_have_two_counts { @mark_per_pack(title) }
  }
}

// Marks each count such as "10 per box". That only matters beside another count.
fn Reader.mark_per_pack<S: Scan>(edit self, title: Title<S>) {
  if @found.count(phrase => phrase.count is not none) < 2 { return }

  for at in 0..@found.size {
    size = if @found.get(at + 1) is some(next) and next.count is none { next.span } else { none }
    span = @found[at].span
    if edit @found[at].count is some(count) {
      count.is_per_pack = scopes.is_count_per_pack(title, span, size)
    }
  }
}

// Reads from the numeral at `at`, and returns how far it got.
fn Reader.read_phrase<S: Scan>(edit self, title: Title<S>, at: Size) -> Size {
  lead = leads.read(title, at, @code_end)
  if lead.effect == :model {
    numeral = Span { start: at, end: title.scan.numeral_end(at) }
    doubts.check_model_number(title, numeral)
    return numeral.end
  }

  read_chain(title, lead, at, edit @chain)
  var span = Span { start: at, end: @chain[@chain.size - 1].end }
  if lead.effect == :limit and @chain is [Term { role: :size(_), .. }] { return span.end }

  last_end = @found.last()?.span.end
  span = count_by_lone_x(title, lead, edit @chain, span)
  @doubts.check_terms(title, lead, @chain, span, last_end, @code_end)
  span = count_by_lead(lead, edit @chain, span, last_end)
  @doubts.check_factors(title, lead, @chain, span)

  is_dose = @chain.any(term => term.is_beside_pieces(title))
  phrase = multiply(title, @chain, span, is_dose) catch reason { fail Doubt { reason, span } }
  if phrase.count is none and phrase.measure is none { return span.end }

  scoped = with_scope(title, phrase)
  @found.push(scoped)
  scoped.span.end
}

// Makes a count of the number in "2x Cola" or "Cola 12x", and returns the span with its x. In the
// middle of a title it's more often a strength, as in "3x concentrated".
inline fn count_by_lone_x<S: Scan>(
  title: Title<S>,
  lead: Lead,
  edit chain: [Term],
  span: Span,
) -> Span {
  if chain is not [Term { role: :bare, .. }] or lead.effect != :plain { return span }

  x = title.word_after(span.end)
  if x.meaning != :times or title.byte(x.end) == '-' { return span }  // 2 X-Large
  is_first = title.skip_spaces(title.start) == span.start
  if not is_first and title.skip_spaces(x.end) != title.end { return span }

  chain[0].role = :count(:outer)
  Span { ..span, end: x.end }
}

// Makes a count of the number in "pack of 6", and returns the span with those of its words that the
// last phrase doesn't have.
inline fn count_by_lead(lead: Lead, edit chain: [Term], span: Span, last_end: Size?) -> Span {
  if chain[0].role != :bare { return span }
  :count(level) = lead.effect else return span

  chain[0].role = :count(level)
  Span { ..span, start: max(lead.start, last_end else 0) }
}

// Reads "twin pack" or "pack of twin", and returns how far it got.
fn Reader.read_spelled<S: Scan>(edit self, title: Title<S>, at: Size) -> Size {
  pack = title.word_after(at)
  if pack.meaning is not :pack | :containers(_) { return pack.end }

  // In "twenty four pack", the word beside the pack is only part of the number.
  before = title.word_before(at)
  if spelled_number(before) is some(number) {
    span = Span { start: before.start, end: pack.end }
    if before.start < @code_end or title.word_before(before.start).meaning is :spelled(_) {
      fail Doubt { reason: :loose_number, span }
    }

    count = Count { number, level: :container, is_multipack: pack.meaning.is_multipack() }
    @found.push(Phrase { span, count })
    return span.end
  }

  of = title.word_after(pack.end)
  if of.meaning != :of { return pack.end }
  after = title.word_after(of.end)
  number = spelled_number(after) else return pack.end
  span = Span { start: at, end: after.end }
  if title.word_after(after.end).meaning is :spelled(_) {
    fail Doubt { reason: :loose_number, span }
  }

  @found.push(Phrase { span, count: Count { number, level: :outer } })
  span.end
}

fn spelled_number(word: Word) -> Amount? {
  match word.meaning {
    :spelled(number) => number
    :double => 2
    else => none
  }
}

// Passes over a label and all of its code, and returns how far it got.
fn Reader.pass_labeled_code<S: Scan>(edit self, title: Title<S>, label: Size) -> Size {
  code = codes.after_label(title, label) else return label + 1
  if title.is_numeral_at(code.last_part) {
    doubts.check_end_of_code(title, Span { start: code.last_part, end: code.end })
  }

  @code_end = code.end
  code.end
}

pub fn with_scope<S: Scan>(title: Title<S>, phrase: Phrase) -> Phrase {
  claim result.count?.number == phrase.count?.number
  claim result.measure?.amount == phrase.measure?.amount
  claim result.measure?.unit == phrase.measure?.unit

  match (phrase.count, phrase.measure) {
    (none, some(measure)) => {
      (scope, span) = scopes.read_for_size(title, phrase.span)
      Phrase { span, measure: Measure { ..measure, scope } }
    }
    (some(count), none) => {
      (scope, span) = scopes.read(title, phrase.span)
      if scope is not :whole_package | :maybe_whole { return phrase }
      Phrase { span, count: Count { ..count, level: :overall } }
    }
    else => phrase
  }
}
