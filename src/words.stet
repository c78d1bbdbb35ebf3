// The table of units and pack words, and every other list of words that the rules read. Only a rule
// that's about a few particular words, such as "wt" or "with", names them itself.
import ./units { Amount, Unit }

// A weight beside "4 tins" is of each tin. Beside "4 packs" or "4 bars", it may be of them all.
pub type Packing = separate | multipack

// "24 count" may count the cans of "12 oz cans". "80 bags" names other things than "250g boxes".
pub type Naming = unnamed | named

pub type Spelled = u8 where it >= 2

pub type Meaning =
  | unknown
  | unit(Unit)
  | fluid       // the first half of "fl oz"
  | other_unit  // measures something, but not the contents
  | pack        // counts containers, in the singular too
  | case        // holds whole products, as in "case of 12"
  | container   // holds pieces, as in "box of 12"
  | containers(Packing)
  | pieces(Naming)
  | times
  | of
  | spelled(Spelled)  // may be a count, as in "twin pack". See `number_words` too.
  | double            // a count in "double pack", but a modifier in "12 double rolls"
  | each
  | total
  | weight
  | per
  | quantity
  | up
  | to
  | model_label
  | label     // names a bare number, but may come before a size too
  | modifier  // may stand between a count and its pack word
  | strength  // "3x concentrated" has no count
  | limit
  | nutrient

pub fn Meaning.is_multipack(self) -> Bool { self is :pack | :containers(:multipack) }

// Words are in lower case.
pub const vocabulary: List<(Meaning, Str)> = [
  (:unit(:milligram), "mg milligram milligrams"),
  (:unit(:gram), "g gr gm gms grm gram grams gramme grammes"),
  (:unit(:kilogram), "kg kgs kilo kilos kilogram kilograms"),
  (:unit(:ounce), "oz ozs ounce ounces"),
  (:unit(:pound), "lb lbs pound pounds"),
  (:unit(:milliliter), "ml mls milliliter milliliters millilitre millilitres"),
  (:unit(:centiliter), "cl centiliter centiliters centilitre centilitres"),
  (:unit(:deciliter), "dl deciliter deciliters decilitre decilitres"),
  (:unit(:liter), "l lt ltr ltrs liter liters litre litres"),
  (:unit(:fluid_ounce), "floz fz"),
  (:unit(:pint), "pint pints"),
  (:unit(:quart), "qt qts quart quarts"),
  (:unit(:gallon), "gal gals gallon gallons"),
  (:fluid, "fl fluid"),
  (:other_unit, "mm cm m in inch inches ft foot feet yd yard yards meter meters metre metres"),
  (:other_unit, "v w volt volts watt watts mah gb tb iu mcg kcal calories percent ply gauge"),
  (:other_unit, "hour hours day days week weeks month months year years"),
  (:pack, "pack pk pck pak multipack"),
  (:case, "case cs set lot bundle carton tray"),
  (:container, "can bottle btl jar tin tub tube box bx pouch packet sachet bar roll pot bag"),
  (:containers(:multipack), "packs pks bars"),
  (:containers(:separate), "sets cans bottles btls jars tins tubs tubes boxes cartons cases"),
  (:containers(:separate), "pouches packets sachets rolls pots"),
  (:pieces(:unnamed), "count ct cnt"),
  (:pieces(:named), "pc pcs piece pieces units bags teabags pods cups sticks sheets wipes pads"),
  (:pieces(:named), "tablets tabs capsules caps caplets softgels gummies batteries eggs diapers"),
  (:spelled(2), "two twin duo"),
  (:spelled(3), "three triple trio"),
  (:spelled(4), "four"),
  (:spelled(5), "five"),
  (:spelled(6), "six"),
  (:spelled(7), "seven"),
  (:spelled(8), "eight"),
  (:spelled(9), "nine"),
  (:spelled(10), "ten"),
  (:spelled(12), "twelve dozen"),
  (:spelled(20), "twenty"),
  (:spelled(30), "thirty"),
  (:spelled(40), "forty"),
  (:double, "double"),
  (:times, "x"),
  (:of, "of"),
  (:each, "each ea"),
  (:total, "total"),
  (:weight, "weight wt volume net"),
  (:per, "per"),
  (:quantity, "qty quantity"),
  (:up, "up"),
  (:to, "to"),
  (:model_label, "model mod no nr sku mpn ref spf omega"),
  (:label, "size type series style version gen grade stage step level age ages shade vol formula"),
  (:label, "number item part"),
  (:modifier, "tea coffee glass plastic mini large mega aa aaa veggie vegan chewable k"),
  (:strength, "concentrated concentrate stronger strength faster more zoom"),
  (:limit, "upto holds under over below makes"),
  (:nutrient, "protein sugar sugars fat fiber fibre carb carbs caffeine sodium"),
]

// These may come before a nutrient, as in "5g dietary fiber". They have no meaning for that, since
// anywhere else most are part of a product's name.
pub const kinds_of_nutrient: List<Str> = [
  "net", "total", "added", "dietary", "plant", "whey", "natural", "saturated", "trans",
]

// The other units that say what a product is, as in "60W". A number that an x joins to one of them
// counts the product.
pub const describing_units: List<Str> = ["percent", "kcal", "calories", "w", "watt", "watts"]

// `vocabulary` lacks these, so after an x they would pass for the letters of a name.
pub const rare_lengths: List<Str> = ["mms", "cms", "mtr", "mtrs", "ins", "yds"]

// What a rate may be per. `vocabulary` leaves most of these out, since they mean nothing anywhere
// else.
pub const times_of_rates: List<Str> = ["h", "hr", "hour", "min", "minute"]

// The words that spelled.stet writes in digits, where they stand as a count does. Each comes after
// any that it starts with. "One" is only ever part of a longer number.
//
// The commonest have a `:spelled` row in `vocabulary` too, which is what the rules see wherever one
// is left as a word. So "ten 330ml cans" goes to review, while the word in "eleven 330ml cans" is
// only a name. A row for each of the rest would change such answers, and wouldn't fit
// `class_count`, since every number takes a class.
pub const number_words: List<(Str, Amount)> = [
  ("one", 1),
  ("two", 2),
  ("three", 3),
  ("four", 4),
  ("five", 5),
  ("six", 6),
  ("seven", 7),
  ("eight", 8),
  ("nine", 9),
  ("ten", 10),
  ("eleven", 11),
  ("twelve", 12),
  ("dozen", 12),
  ("thirteen", 13),
  ("fourteen", 14),
  ("fifteen", 15),
  ("sixteen", 16),
  ("seventeen", 17),
  ("eighteen", 18),
  ("nineteen", 19),
  ("twenty", 20),
  ("thirty", 30),
  ("forty", 40),
  ("fifty", 50),
  ("sixty", 60),
  ("seventy", 70),
  ("eighty", 80),
  ("ninety", 90),
  ("hundred", 100),
  ("thousand", 1000),
]

fn list_pack_counts() -> List<Str> {
  vocabulary
    .filter(entry => entry.0 is :spelled(_) | :double)
    .flat_map(entry => entry.1.words().list())
    .filter(word => not number_words.any(entry => entry.0 == word))
}

// "Twin", "double" and the like, which are counts only beside "pack", and never written in digits.
pub const pack_counts = list_pack_counts()

// What may multiply a dozen, a hundred or a thousand, apart from a numeral or another number word.
// The longer ones come first, and ’ is folded to three quotes.
pub const before_dozen: List<Str> = [
  "half of a",
  "half a",
  "half-a",
  "half",
  "one",
  "bakers",
  "baker's",
  `baker"""s`,
]

// The words of one meaning. Finding a word's class takes no branch, since most words in a title are
// unknown and nothing predicts which.
pub const class_count = 64
pub type Class = Int where 0 <= it < class_count

// A word of up to eight letters is its own key. A longer one shares its key with any others that
// start with the same eight, so it's in the long class, which doesn't give its meaning.
pub const unknown_class: Class = 0
pub const long_class: Class = 1
pub const in_class: Class = 2    // "In" is a unit of length, and has rules of its own too.
pub const kind_class: Class = 3  // the kinds of nutrient that are otherwise unknown
const key_size = 8

fn list_meanings() -> [Meaning; class_count] {
  var listed: [Meaning; class_count] = [:unknown; class_count], count = kind_class + 1
  for (meaning, _) in vocabulary {
    if not listed.has(meaning) { (listed[count], count) = (meaning, count + 1) }
  }

  listed[in_class] = :other_unit
  listed
}

pub const meanings = list_meanings()

// Returns a bit for each class whose meaning passes a test.
pub fn classes_where(test_meaning: fn(Meaning) -> Bool) -> u64 {
  var classes: u64 = 0
  for class, meaning in meanings { classes |= u64(test_meaning(meaning)) << class }
  classes
}

// `bytes` are the eight from the word's start. A long word's eighth is turned into a capital, which
// no folded word has.
pub inline fn key_of(bytes: u64, size: Size) -> u64 {
  kept = if size < key_size { bytes & ~(u64.max_value() <<% (8 * (size & 7))) } else { bytes }
  if size > key_size { bytes & ~(u64(32) << 56) } else { kept }
}

type Entry { key: u64, class: Class }

fn entry(word: Str, meaning: Meaning) -> Entry {
  class = if word.size > key_size {
    long_class
  } else if word == "in" {
    in_class
  } else if meaning == :unknown {
    kind_class
  } else {
    meanings.find_last_where(listed => listed == meaning) else never
  }

  Entry { key: key_of(word.bytes.load_le64_padded(), word.size), class }
}

fn list_entries() -> List<Entry> {
  // A glance takes each of these as one word.
  var listed = ["fl oz", "fl. oz"].map(text => entry(text, :unit(:fluid_ounce)))
  for (meaning, line) in vocabulary {
    for word in line.words() {
      listed.push_unique(entry(word, meaning))

      // A glance can't see the x of "capsulesx2", so it mustn't find that word unknown.
      if word.size == key_size { listed.push_unique(entry("{word}x", :unknown)) }
    }
  }

  for word in kinds_of_nutrient {
    is_known = vocabulary.any(known => known.1.words().has(word))
    if not is_known { listed.push_unique(entry(word, :unknown)) }
  }

  listed
}

const entries = list_entries()

fn list_long_words() -> List<(Text, Meaning)> {
  var listed = List<(Text, Meaning)>()
  for (meaning, line) in vocabulary {
    for word in line.words() {
      if word.size > key_size { listed.push((word, meaning)) }
    }
  }

  listed
}

const long_words = list_long_words()

// A key times an odd number is another key's just if they're the same. The product's top bits
// choose a slot, which holds the rest of them and the class.
const slot_bits = 12

inline fn slot_of(product: u64) -> Size { Int(product >> (64 - slot_bits)) }

// Searches for a multiplier that gives each key a slot of its own.
fn find_multiplier() -> u64 {
  var tried: u64 = 0x9e37_79b9_7f4a_7c15, taken_by = List.filled(1 << slot_bits, u64(0))
  loop {
    var placed = 0
    for listed in entries {
      edit owner = taken_by[slot_of(listed.key *% tried)]
      if owner == tried { break }
      owner = tried
      placed += 1
    }

    if placed == entries.size { return tried }
    tried = tried *% 0x5851_f42d_4c95_7f2d
  }
}

const multiplier = find_multiplier()

fn fill_slots() -> [u64; 1 << slot_bits] {
  var filled: [u64; 1 << slot_bits] = [0; 1 << slot_bits]
  for listed in entries {
    product = listed.key *% multiplier
    filled[slot_of(product)] = (product <<% slot_bits) | u64(listed.class)
  }

  filled
}

const slots = fill_slots()

pub inline fn class_of(key: u64) -> Class {
  product = key *% multiplier
  difference = slots[slot_of(product)] ^ (product <<% slot_bits)
  Int(if difference < class_count { difference } else { u64(unknown_class) })
}

// Looks up the first `size` bytes of `text`, which has to be padded so that eight can be loaded.
pub inline fn look_up(text: [u8], size: Size) -> Meaning {
  class = class_of(key_of(text.load_le64(0), size))
  if class == long_class { look_up_long(text[..size]) } else { meanings[class] }
}

fn look_up_long(word: [u8]) -> Meaning {
  long_words.first_where(listed => listed.0.bytes == word)?.1 else :unknown
}
