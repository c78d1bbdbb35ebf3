// Reads the everyday phrases straight from a glance at their numerals. Each shortcut gives just
// what the rules in phrases.stet would, and leaves anything that it isn't sure of to them.
import ./counts { Count, Level }
import ./facts { Fact, Facts }
import ./glances { Glance }
import ./leads
import ./numbers
import ./phrases { Phrase }
import ./scan { Scan }
import ./title { Span, Title }
import ./totals { Measure }
import ./units { Amount, Unit }
import ./words { entry_count }

// Of the facts in `tested`, just those in `wanted` have to hold.
type Shape { tested: Facts, wanted: Facts }

fn shape(wanted: [Fact], unwanted: [Fact]) -> Shape {
  Shape { tested: facts.set_of(wanted) | facts.set_of(unwanted), wanted: facts.set_of(wanted) }
}

inline fn fits(glance: Glance, its_shape: Shape) -> Bool {
  glance.facts & its_shape.tested == its_shape.wanted
}

const lone_size =
  shape([:plain_lead, :size, :unlinked], [:rate, :more_after_pounds, :nutrient_next, :x_ends_next])

const lone_count = shape([:plain_lead, :count, :unlinked], [:x_ends_next])
const lone_term = shape([:plain_lead, :unlinked], [:x_ends_word, :x_ends_next])
const no_quantities = facts.set_of([:other_unit, :percent, :code])
const unscoped = shape([:quiet_before, :quiet_after], [])
const in_word = shape([:in_word], [:x_ends_word])
const after_hyphen = shape([:after_hyphen], [:x_ends_word])

// What a unit or a pack word makes of its number.
type Sense { unit: Unit = :gram, level: Level = :container, is_multipack: Bool = false }

fn list_senses() -> [Sense; entry_count] {
  var listed = [Sense {}; entry_count]
  for id, entry in words.entries {
    listed[id] = match entry.meaning {
      :unit(unit) => Sense { unit }
      :pieces => Sense { level: :piece }
      else => Sense { is_multipack: entry.meaning.is_multipack() }
    }
  }

  listed
}

const senses = list_senses()

// Returns the phrase that starts at a numeral, or none if the rules have to read it. A number
// that's no quantity gives a phrase with just a span.
pub inline fn read<S: Scan>(title: Title<S>, glance: Glance) -> Phrase? {
  span = Span { start: glance.start, end: glance.start + glance.term_size }
  if fits(glance, lone_size) {
    return scoped(title, glance, Phrase { span, measure: try measure(title, glance) })
  }

  if fits(glance, lone_count) {
    number = try whole_number(title, glance)
    sense = senses[glance.word]
    count = Count { number, level: sense.level, is_multipack: sense.is_multipack & (number > 1) }
    return scoped(title, glance, Phrase { span, count })
  }

  if fits(glance, lone_term) & (glance.facts & no_quantities != 0) { return Phrase { span } }

  if fits(glance, in_word) or (fits(glance, after_hyphen) and leads.is_in_code(title, span.start)) {
    return Phrase { span: Span { ..span, end: span.start + glance.numeral_size } }
  }

  none
}

inline fn scoped<S: Scan>(title: Title<S>, glance: Glance, phrase: Phrase) -> Phrase {
  if fits(glance, unscoped) { phrase } else { phrases.with_scope(title, phrase) }
}

inline fn whole_number<S: Scan>(title: Title<S>, glance: Glance) -> Amount? {
  if glance.numeral_size != glance.whole_size { return none }
  numbers.short_whole(title.scan.folded_text().load_le64(glance.start), glance.whole_size)
}

// The rules tell "5G" from five grams.
const largest_network = 5 * Unit.gram.amount

inline fn measure<S: Scan>(title: Title<S>, glance: Glance) -> Measure? {
  bytes = title.scan.folded_text().load_le64(glance.start)
  unit = senses[glance.word].unit
  hundredths = try numbers.short_hundredths(bytes, glance.whole_size, glance.numeral_size)
  amount = try numbers.hundredths_of(hundredths, unit)
  if amount <= largest_network
      and unit == :gram
      and title.original[glance.start + glance.term_size - 1] == 'G' {
    return none
  }

  Measure { amount, unit, scope: :unstated }
}
