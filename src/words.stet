// The table of units and pack words.
import ./units { Amount, Unit }

// A weight beside "4 tins" is of each tin. Beside "4 packs" or "4 bars", it may be of them all.
pub type Packing = separate | multipack

pub type Meaning =
  | unknown
  | unit(Unit)
  | fluid       // the first half of "fl oz"
  | other_unit  // measures something, but not the contents
  | pack        // counts containers, in the singular too
  | case        // holds whole products, as in "case of 12"
  | container   // holds pieces, as in "box of 12"
  | containers(Packing)
  | pieces
  | times
  | of
  | spelled(Amount)  // may be a count, as in "twin pack". spelled.stet reads most counts in words.
  | double           // a count in "double pack", but a modifier in "12 double rolls"
  | each
  | total
  | weight
  | per
  | quantity
  | up
  | to
  | model_label
  | label     // names a bare number, but may come before a size too
  | modifier  // may stand between a count and its pack word
  | strength
  | limit
  | nutrient

pub fn Meaning.is_multipack(self) -> Bool { self is :pack | :containers(:multipack) }

// Words are in lower case, and at most 16 bytes long.
pub const vocabulary: List<(Meaning, Str)> = [
  (:unit(:milligram), "mg milligram milligrams"),
  (:unit(:gram), "g gr gm gms grm gram grams gramme grammes"),
  (:unit(:kilogram), "kg kgs kilo kilos kilogram kilograms"),
  (:unit(:ounce), "oz ozs ounce ounces"),
  (:unit(:pound), "lb lbs pound pounds"),
  (:unit(:milliliter), "ml mls milliliter milliliters millilitre millilitres"),
  (:unit(:centiliter), "cl centiliter centiliters centilitre centilitres"),
  (:unit(:deciliter), "dl deciliter deciliters decilitre decilitres"),
  (:unit(:liter), "l lt ltr ltrs liter liters litre litres"),
  (:unit(:fluid_ounce), "floz fz"),
  (:unit(:pint), "pint pints"),
  (:unit(:quart), "qt qts quart quarts"),
  (:unit(:gallon), "gal gals gallon gallons"),
  (:fluid, "fl fluid"),
  (:other_unit, "mm cm m in inch inches ft foot feet yd yard yards meter meters metre metres"),
  (:other_unit, "v w volt volts watt watts mah gb tb iu mcg kcal calories percent ply gauge"),
  (:other_unit, "hour hours day days week weeks month months year years"),
  (:pack, "pack pk pck pak multipack"),
  (:case, "case cs set lot bundle carton tray"),
  (:container, "can bottle btl jar tin tub tube box bx pouch packet sachet bar roll pot bag"),
  (:containers(:multipack), "packs pks bars"),
  (:containers(:separate), "sets cans bottles btls jars tins tubs tubes boxes cartons cases"),
  (:containers(:separate), "pouches packets sachets rolls pots"),
  (:pieces, "count ct cnt pc pcs piece pieces units bags teabags pods cups sticks sheets wipes"),
  (:pieces, "tablets tabs capsules caps caplets softgels gummies batteries eggs diapers pads"),
  (:spelled(2), "two twin duo"),
  (:spelled(3), "three triple trio"),
  (:spelled(4), "four"),
  (:spelled(5), "five"),
  (:spelled(6), "six"),
  (:spelled(7), "seven"),
  (:spelled(8), "eight"),
  (:spelled(9), "nine"),
  (:spelled(10), "ten"),
  (:spelled(12), "twelve dozen"),
  (:spelled(20), "twenty"),
  (:spelled(30), "thirty"),
  (:spelled(40), "forty"),
  (:double, "double"),
  (:times, "x"),
  (:of, "of"),
  (:each, "each ea"),
  (:total, "total"),
  (:weight, "weight wt volume net"),
  (:per, "per"),
  (:quantity, "qty quantity"),
  (:up, "up"),
  (:to, "to"),
  (:model_label, "model mod no nr sku mpn ref spf omega"),
  (:label, "size type series style version gen grade stage step level age ages shade vol formula"),
  (:label, "number item part"),
  (:modifier, "tea coffee glass plastic mini large mega aa aaa veggie vegan chewable k"),
  (:strength, "concentrated concentrate stronger strength faster more zoom"),
  (:limit, "upto holds under over below makes"),
  (:nutrient, "protein sugar sugars fat fiber fibre carb carbs caffeine sodium"),
]

// The words that spelled.stet reads. Each comes after any that it starts with. "One" is only ever
// part of a longer number.
pub const number_words: List<(Str, Amount)> = [
  ("one", 1),
  ("two", 2),
  ("three", 3),
  ("four", 4),
  ("five", 5),
  ("six", 6),
  ("seven", 7),
  ("eight", 8),
  ("nine", 9),
  ("ten", 10),
  ("eleven", 11),
  ("twelve", 12),
  ("dozen", 12),
  ("thirteen", 13),
  ("fourteen", 14),
  ("fifteen", 15),
  ("sixteen", 16),
  ("seventeen", 17),
  ("eighteen", 18),
  ("nineteen", 19),
  ("twenty", 20),
  ("thirty", 30),
  ("forty", 40),
  ("fifty", 50),
  ("sixty", 60),
  ("seventy", 70),
  ("eighty", 80),
  ("ninety", 90),
  ("hundred", 100),
  ("thousand", 1000),
]

// A word's bytes, padded with zeros.
type Spelling { head: u64, tail: u64 }
type Slot { spelling: Spelling, meaning: Meaning }

const max_word_size = 16
const slot_bits = 11
const slot_count = 1 << slot_bits
const slots: List<Slot> = hash_table()

fn first_bytes(bytes: u64, count: Size) -> u64 {
  if count >= 8 { bytes } else { bytes & ((u64(1) << (8 * count)) - 1) }
}

inline fn spelling(text: [u8], size: Size) -> Spelling {
  tail = if size > 8 { first_bytes(text.load_le64(8), size - 8) } else { 0 }
  Spelling { head: first_bytes(text.load_le64(0), size), tail }
}

// Returns the slot that has the word, or the empty one where it would go.
inline fn find_slot(among: [Slot], word: Spelling) -> Size {
  var at = Int(((word.head ^ word.tail) *% 0x9e37_79b9_7f4a_7c15) >> (64 - slot_bits))
  while among[at].spelling != word and among[at].spelling.head != 0 { at = (at + 1) % slot_count }
  at
}

fn hash_table() -> List<Slot> {
  var filled =
    List.filled(slot_count, Slot { spelling: Spelling { head: 0, tail: 0 }, meaning: :unknown })
  for (meaning, line) in vocabulary {
    for word in line.words() {
      key = spelling(word.pad_end(max_word_size), word.size)
      filled[find_slot(filled, key)] = Slot { spelling: key, meaning }
    }
  }

  filled
}

// Looks up the first `size` bytes of `text`, which has to be padded so that 16 can be loaded.
pub fn look_up(text: [u8], size: Size) -> Meaning {
  require text.size >= max_word_size

  if size > max_word_size { return :unknown }
  slots[find_slot(slots, spelling(text, size))].meaning
}
