// Draws titles of the everyday shapes, and changes a piece here and there. A shortcut is likeliest
// to be wrong on a title that only just misses its shape.
import random { Rng }
import ./words

fn choices(text: Str) -> List<Text> { text.split('|').map(choice => choice) }

// N is a numeral, U a unit, P a pack word, W any word that the rules know, and _ a gap.
const shapes = choices(
  "NU|N_U|N_U_W|N_fl_oz|N_fl._oz.|N_P|N-P|N_P_W|N_tea_P|pack_of_N|(box_of_N)|W_of_N|N_x_NU|NxNU_W|"
    + "N_×_N_U|NU_x_N|NUxN|N_U_x_N_P|N_x_N_P|N_P_x_NU|N_x_N_x_NU|NU_each|NU_P|NU/NU|N_U_(N_U)|"
    + "N_oz_(N_ml)|net_wt_NU|W_NU|N%|Nmm|NXL|Ns|AB-N|abN|#N|$N|model_N|SKU:_AB-NU|no._N|Ng_protein|"
    + "Ng_sugar_free|N-in-N|N|N_W|W|twin_pack|six_P|pack_of_six|Cola|Crème|"
    + "total_net_wt_NU|NU_(total)|NU_total_weight|N·NU|ABN-NU|GM-NU|(N_P)_x_N|NU_PxN|Nmg_P|P_Nmg|NP"
    + "|N_trays_of_N_P|+_N_free|plus_Nfree|NU/h|NU_/_U|N_U_per_W|N_x_NU_per_min|NU_w/_NU"
    + "|pack_of_N_w/_W|N_P_of_N_w/|packs_of_N|Ng_whey_protein|Ng_net_W|fat:_NU|fat:_Ng_x_N"
)

const numerals = choices(
  "1|2|4|6|12|12|24|99|100|330|355|500|1000|99999|1234567|123456789|0|06|1.5|2.4|16.9|0.75|1,5|.5|"
    + "0.00|1.500|1,500|1.2.3|1/2|6/8|½|9223.38|2019"
)

const units = choices("g|G|kg|mg|ml|ml|L|cl|oz|Oz|lb|Litres|gallon|kilograms|floz")
const pack_words = choices("pack|Pack|pk|cans|bars|ct|Count|bags|capsules|batteries|multipack")
const joints = choices(" | |, |, | - | / | (| and | & | + |. | with |")

const odd_pieces = choices(
  "|  |-|--|.|. |.-|:|: | -|- |,|/|*|x| x |X|%|\"|'|$|#|\t|é|–|\u{a0}|1| 1/2|s| total| of| in |"
    + "(|)|=|_|·|’|\u{2011}|№|：| net|"
    + "                                |abcdefghijklmnopqrstuvwxyzabcdefghijklmn"
)

pub fn pick(edit rng: Rng, among: [Text]) -> Text { among[rng.below(among.size)] }

fn known_word(edit rng: Rng) -> Text {
  line = words.vocabulary[rng.below(words.vocabulary.size)].1.words().list()
  line[rng.below(line.size)]
}

fn phrase(edit rng: Rng) -> Text {
  var text = ""
  for char in pick(edit rng, shapes).chars {
    is_odd = rng.below(16) == 0
    text.add(match char {
      'N' => pick(edit rng, numerals[..if rng.below(3) == 0 { numerals.size } else { 12 }])
      'U' | 'P' if is_odd => known_word(edit rng)
      'U' => pick(edit rng, units)
      'P' => pick(edit rng, pack_words)
      'W' => known_word(edit rng)
      '_' => if is_odd { pick(edit rng, odd_pieces) } else { " " }
      else => "{char}"
    })

    if rng.below(40) == 0 { text.add(pick(edit rng, odd_pieces)) }
  }

  text
}

pub fn catalog(seed: u64, titles: Size, has_ids: Bool) -> Text {
  var rng = random.new(seed), text = ""
  for _ in 0..titles {
    if has_ids { text.add("{phrase(edit rng)}\t") }
    if rng.below(4) > 0 { text.add("Acme ") }
    for index in 0..=rng.below(3) {
      if index > 0 { text.add(pick(edit rng, joints)) }
      text.add(phrase(edit rng))
    }

    text.add(if rng.below(8) == 0 { "\r\n" } else { "\n" })
  }

  text
}

// Titles strung together from these reach the rules' odd corners, and start at any offset in a
// block.
pub const odd_parts: List<Text> = "1|2|6|12|330|1.5|1,500|1/2|.5|0|99999999999|ml|g|G|oz|lb|mg|fl|cm|x|X|×|*|of|pack|cans|ct|box|tea|each|total|model|SKU|no|size|per|twin|six|twenty|dozen|protein|with|Cola|é|½|¼|⅓|✕|£|%|-|–|/|+|.|,|(|#|\t|\r|\n".split(
  '|'
).map(part => part)
