// Reads the everyday phrases straight from a glance at their numerals. Each shortcut gives just
// what the rules in phrases.stet would, and leaves anything that it isn't sure of to them.
import ./counts { Count, Level }
import ./facts { Fact, Facts }
import ./glances { Glance }
import ./leads
import ./numbers
import ./phrases { Phrase }
import ./scan { Scan }
import ./terms
import ./title { Span, Title }
import ./totals { Measure }
import ./units { Amount, Unit }
import ./words { entry_count }

// Of the facts in `tested`, just those in `wanted` have to hold.
type Shape { tested: Facts, wanted: Facts }

fn shape(wanted: [Fact], unwanted: [Fact]) -> Shape {
  Shape { tested: facts.set_of(wanted) | facts.set_of(unwanted), wanted: facts.set_of(wanted) }
}

inline fn fits(glance: Glance, its_shape: Shape) -> Bool {
  glance.facts & its_shape.tested == its_shape.wanted
}

const lone_size =
  shape([:plain_lead, :size, :unlinked], [:rate, :more_after_pounds, :nutrient_next, :x_ends_next])

const lone_count = shape([:plain_lead, :count, :unlinked], [:x_ends_next])
const lone_term = shape([:plain_lead, :unlinked], [:x_ends_word, :x_ends_next])
const no_quantities = facts.set_of([:other_unit, :percent, :code])
const unscoped = shape([:quiet_before, :quiet_after], [])
const pack_of = shape([:after_of, :bare, :unlinked, :quiet_after], [:x_ends_word, :x_ends_next])
const nutrition = shape([:plain_lead, :size, :nutrient_next], [:rate])
const plain_lead = shape([:plain_lead], [])
const any_size = shape([:size], [])
const any_count = shape([:count], [])
const any_bare = shape([:bare], [:x_ends_word])
const chain_end = shape([:unlinked], [:rate, :more_after_pounds, :x_ends_next])
const in_word = shape([:in_word], [:x_ends_word])
const after_hyphen = shape([:after_hyphen], [:x_ends_word])

// What a unit or a pack word makes of its number.
type Sense { unit: Unit = :gram, level: Level = :container, is_multipack: Bool = false }

fn list_senses() -> [Sense; entry_count] {
  var listed = [Sense {}; entry_count]
  for id, entry in words.entries {
    listed[id] = match entry.meaning {
      :unit(unit) => Sense { unit }
      :pieces => Sense { level: :piece }
      else => Sense { is_multipack: entry.meaning.is_multipack() }
    }
  }

  listed
}

const senses = list_senses()

// Returns the phrase that starts at the numeral `seen[index]`, or none if the rules have to read
// it. A number that's no quantity gives a phrase with just a span. `floor` is how far the title has
// been read.
pub inline fn read<S: Scan>(title: Title<S>, seen: [Glance], index: Size, floor: Size) -> Phrase? {
  glance = seen[index]
  span = Span { start: glance.start, end: glance.start + glance.term_size }
  if fits(glance, lone_size) {
    return scoped(title, glance, Phrase { span, measure: try measure(title, glance) })
  }

  if fits(glance, lone_count) {
    number = try whole_number(title, glance)
    sense = senses[glance.word]
    count = Count { number, level: sense.level, is_multipack: sense.is_multipack & (number > 1) }
    return scoped(title, glance, Phrase { span, count })
  }

  if fits(glance, lone_term) & (glance.facts & no_quantities != 0) { return Phrase { span } }

  if fits(glance, in_word) or (fits(glance, after_hyphen) and leads.is_in_code(title, span.start)) {
    return Phrase { span: Span { ..span, end: span.start + glance.numeral_size } }
  }

  if fits(glance, pack_of) { return after_pack_of(title, glance, floor) }
  if fits(glance, nutrition) { return beside_nutrient(title, glance) }
  if fits(glance, plain_lead) { return product(title, seen, index) }
  none
}

// Reads "Pack of 6".
inline fn after_pack_of<S: Scan>(title: Title<S>, glance: Glance, floor: Size) -> Phrase? {
  of = glance.start - 3
  if title.slice(of, glance.start) is not ['o', 'f', ' '] { return none }

  holder = title.word_before(of)
  level: Level = if holder.meaning == :container { :piece } else { :outer }
  if holder.meaning is not :pack | :case | :container
      or holder.start < floor
      or title.word_before(holder.start).meaning is :total | :weight | :of {
    return none
  }

  span = Span { start: holder.start, end: glance.start + glance.numeral_size }
  Phrase { span, count: Count { number: try whole_number(title, glance), level } }
}

// Reads "20g protein".
inline fn beside_nutrient<S: Scan>(title: Title<S>, glance: Glance) -> Phrase? {
  end = glance.start + glance.term_size
  nutrient = title.word_after(end)
  is_fact = glance.whole_size == glance.numeral_size
    and glance.whole_size <= 2
    and title.slice(glance.start, glance.start + 2) is not ['0', '0']
    and nutrient.meaning == :nutrient
    and not terms.is_free_of(title, nutrient)

  if is_fact { Phrase { span: Span { start: glance.start, end } } } else { none }
}

// Returns where the next number starts, if an x or a star at `end` multiplies by one.
inline fn past_times<S: Scan>(title: Title<S>, end: Size) -> Size? {
  at = title.skip_spaces(end)
  if title.byte(at) is 'x' | '*' { title.skip_spaces(at + 1) } else { none }
}

// Reads "6 x 330ml", "330ml x 6" or "2 x 6 cans", with any number of factors.
inline fn product<S: Scan>(title: Title<S>, seen: [Glance], first: Size) -> Phrase? {
  var index = first, end = seen[first].start, size: Measure? = none
  var number: Amount = 1, level = Level.container, is_multipack = false, has_pack_word = false
  loop {
    glance = seen[index]
    end = glance.start + glance.term_size
    if fits(glance, any_size) {
      if size is not none { return none }
      size = try measure(title, glance)
    } else {
      factor = try whole_number(title, glance)
      number = try number.checked_mul(factor)
      if fits(glance, any_count) {
        sense = senses[glance.word]
        if sense.level == :piece { level = :piece }
        is_multipack |= sense.is_multipack & (factor > 1)
        has_pack_word = true
      } else {
        end = glance.start + glance.numeral_size
      }
    }

    if past_times(title, end) != seen[index + 1].start { break }
    index += 1
  }

  last = seen[index]
  is_term = fits(last, any_size) | fits(last, any_count) | fits(last, any_bare)
  if index == first or not is_term or not fits(last, chain_end) { return none }

  span = Span { start: seen[first].start, end }
  if size is some(each_one) {
    if each_one.unit == :milligram { return none }  // It may be a dose.
    count = Count { number, level: :container }
    return Phrase { span, count, measure: Measure { ..each_one, scope: :each_item } }
  }

  if not has_pack_word { return none }
  phrases.with_scope(title, Phrase { span, count: Count { number, level, is_multipack } })
}

inline fn scoped<S: Scan>(title: Title<S>, glance: Glance, phrase: Phrase) -> Phrase {
  if fits(glance, unscoped) { phrase } else { phrases.with_scope(title, phrase) }
}

inline fn whole_number<S: Scan>(title: Title<S>, glance: Glance) -> Amount? {
  if glance.numeral_size != glance.whole_size { return none }
  numbers.short_whole(title.scan.folded_text().load_le64(glance.start), glance.whole_size)
}

// The rules tell "5G" from five grams.
const largest_network = 5 * Unit.gram.amount

inline fn measure<S: Scan>(title: Title<S>, glance: Glance) -> Measure? {
  bytes = title.scan.folded_text().load_le64(glance.start)
  unit = senses[glance.word].unit
  hundredths = try numbers.short_hundredths(bytes, glance.whole_size, glance.numeral_size)
  amount = try numbers.hundredths_of(hundredths, unit)
  if amount <= largest_network
      and unit == :gram
      and title.original[glance.start + glance.term_size - 1] == 'G' {
    return none
  }

  Measure { amount, unit, scope: :unstated }
}
