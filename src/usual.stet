// Reads the everyday phrases straight from a glance at their numerals. Each shortcut gives just
// what the rules in phrases.stet would, and leaves anything that it isn't sure of to them.
import ./counts { Count, Level }
import ./glances { Glance, class_of, number_of, shows, size_of }
import ./leads
import ./loose
import ./numbers
import ./nutrition
import ./ounces
import ./phrases { Phrase }
import ./scan { Scan }
import ./title { Span, Title }
import ./totals { Measure }
import ./units { Amount, Unit }
import ./words { class_count }

// What a unit or a pack word makes of its number.
type Sense {
  unit: Unit = :gram,
  level: Level = :container,
  is_multipack: Bool = false,
  names_pieces: Bool = false,
}

fn list_senses() -> [Sense; class_count] {
  var listed = [Sense {}; class_count]
  for class, meaning in words.meanings {
    listed[class] = match meaning {
      :unit(unit) => Sense { unit }
      :pieces(naming) => Sense { level: :piece, names_pieces: naming == :named }
      else => Sense { is_multipack: meaning.is_multipack() }
    }
  }

  listed
}

const senses = list_senses()

// A nutrition fact is under 100 g, and a glance gives a size's number in hundredths.
const hundredths_per_unit = 100
const too_heavy_for_nutrition = 100 * hundredths_per_unit

// Reads from the scan's numeral number `index`, which is at `start`, and adds any quantity to
// `found`. Returns how far it got, or none if the rules have to read it. `floor` is how far the
// title has been read.
pub inline fn read<S: Scan>(
  title: Title<S>,
  index: Size,
  glance: Glance,
  start: Size,
  floor: Size,
  edit found: List<Phrase>,
) -> Size? {
  // A glance can't see a fraction sign, or a hyphen that's folded to " - ", just before a numeral.
  if title.original[max(start - 1, 0)] > 127 { return none }

  span = Span { start, end: start + size_of(glance) }
  if shows(glance, :lone_size) {
    size = try measure(title, glance, span.end)
    if shows(glance, :unscoped) { return add(edit found, Phrase { span, measure: size }) }
    return add_scoped(edit found, title, Phrase { span, measure: size })
  }

  if shows(glance, :lone_count) {
    number = try Amount.of(number_of(glance))
    sense = senses[class_of(glance)]
    count = Count {
      number,
      level: sense.level,
      is_multipack: sense.is_multipack & (number > 1),
      names_pieces: sense.names_pieces,
    }

    if shows(glance, :unscoped) { return add(edit found, Phrase { span, count }) }
    return add_scoped(edit found, title, Phrase { span, count })
  }

  // A model number's word may be a cue, as in "B12packs of two", so that isn't passed over.
  if shows(glance, :in_word) { return start + 1 }
  if shows(glance, :no_quantity) { return span.end }
  read_less_usual(title, index, span, floor, edit found)
}

simd fn read_less_usual<S: Scan>(
  title: Title<S>,
  index: Size,
  span: Span,
  floor: Size,
  edit found: List<Phrase>,
) -> Size? {
  glance = title.scan.glances()[index]
  if shows(glance, :after_of) { return add_pack_of(edit found, title, glance, span, floor) }
  if shows(glance, :maybe_nutrient) {
    if is_nutrition_fact(title, glance, span) { return span.end }

    // "Sugar 500g" is contents.
    if number_of(glance) < too_heavy_for_nutrition or not shows(glance, :last_term) { return none }
    return add_scoped(edit found, title, Phrase {
      span,
      measure: try measure(title, glance, span.end),
    })
  }

  if shows(glance, :plain_lead) and not loose.is_year(title, span.start) {
    return add_product(edit found, title, index)
  }

  if shows(glance, :after_hyphen) and leads.is_in_code(title, span.start) { return span.start + 1 }
  none
}

inline fn add(edit found: List<Phrase>, phrase: Phrase) -> Size {
  found.push(phrase)
  phrase.span.end
}

fn add_scoped<S: Scan>(edit found: List<Phrase>, title: Title<S>, phrase: Phrase) -> Size {
  add(edit found, phrases.with_scope(title, phrase))
}

// The rules tell a 5G network from five grams.
const largest_network = 5 * Unit.gram.amount

inline fn measure<S: Scan>(title: Title<S>, glance: Glance, end: Size) -> Measure? {
  claim if result is some(size) { size.amount * 100 == number_of(glance) * size.unit.amount }

  unit = ounces.unit_to_read(title, end - size_of(glance), senses[class_of(glance)].unit)
  if unit == :milligram { return none }  // It may be a dose.

  amount = try numbers.hundredths_of(try Amount.of(number_of(glance)), unit)
  if amount <= largest_network and title.original[end - 1] == 'G' { return none }
  Measure { amount, unit, scope: :unstated }
}

// Reads "Pack of 6".
inline fn add_pack_of<S: Scan>(
  edit found: List<Phrase>,
  title: Title<S>,
  glance: Glance,
  numeral: Span,
  floor: Size,
) -> Size? {
  of = numeral.start - 3
  if title.slice(of, numeral.start) is not ['o', 'f', ' '] { return none }

  holder = title.word_before(of)
  level: Level = if holder.meaning == :container { :piece } else { :outer }
  if holder.meaning is not :pack | :case | :container
      or holder.start < floor
      or title.word_before(holder.start).meaning is :total | :weight | :of {
    return none
  }

  count = Count { number: try Amount.of(number_of(glance)), level }
  add(edit found, Phrase { span: Span { ..numeral, start: holder.start }, count })
}

// Whether it's surely a nutrition fact, such as "20g protein" or "0g sugar".
inline fn is_nutrition_fact<S: Scan>(title: Title<S>, glance: Glance, term: Span) -> Bool {
  is_small = 0 < number_of(glance) < too_heavy_for_nutrition
    or title.slice(term.start, term.start + 2) is ['0', ' ' | 'g']

  nutrient = title.word_after(term.end)
  is_small and nutrient.meaning == :nutrient and not nutrition.is_free_of(title, nutrient)
}

// Returns where the next number starts, if an x or a star at `end` multiplies by one.
inline fn past_times<S: Scan>(title: Title<S>, end: Size) -> Size? {
  at = title.skip_spaces(end)
  if title.byte(at) is 'x' | '*' { title.skip_spaces(at + 1) } else { none }
}

// The product of the numbers from `first` up to `end` that aren't sizes.
spec fn product_of(seen: [Glance], first: Int, end: Int) -> Int {
  decreases end - first

  if end <= first { return 1 }
  glance = seen.get(end - 1) else 0
  product_of(seen, first, end - 1) * if shows(glance, :size) { 1 } else { number_of(glance) }
}

// Reads "6 x 330ml", "330ml x 6" or "2 x 6 cans", with any number of factors.
inline fn add_product<S: Scan>(edit found: List<Phrase>, title: Title<S>, first: Size) -> Size? {
  claim if result is none { found == old found }
  claim if result is not none {
    found.size == (old found).size + 1 and any last in first + 1..title.scan.glances().size {
      shows(title.scan.glances()[last], :last_term)
        and found[found.size - 1].count is some(count)
        and count.number == product_of(title.scan.glances(), first, last + 1)
    }
  }

  (starts, seen) = (title.scan.numeral_starts(), title.scan.glances())
  var index = first, end = starts[first], size: Measure? = none
  var number: Amount = 1, level = Level.container, has_pack_word = false
  var is_multipack = false, names_pieces = false
  loop {
    invariant index >= first and number == product_of(seen, first, index)

    glance = seen[index]
    end = starts[index] + size_of(glance)
    if shows(glance, :size) {
      if size is not none { return none }
      size = try measure(title, glance, end)
    } else {
      if not shows(glance, :factor) { return none }
      factor = try Amount.of(number_of(glance))
      number = try number.checked_mul(factor)
      if shows(glance, :count) {
        sense = senses[class_of(glance)]
        if sense.level == :piece { level = :piece }
        is_multipack |= sense.is_multipack & (factor > 1)
        names_pieces |= sense.names_pieces
        has_pack_word = true
      }
    }

    if past_times(title, end) != starts[index + 1] { break }
    index += 1
  }

  if index == first or not shows(seen[index], :last_term) { return none }

  span = Span { start: starts[first], end }
  if size is some(one) {
    count = Count { number, level: :container, has_x: true }
    return add(edit found, Phrase { span, count, measure: Measure { ..one, scope: :each_item } })
  }

  if not has_pack_word { return none }
  count = Count { number, level, is_multipack, names_pieces }
  add_scoped(edit found, title, Phrase { span, count })
}
