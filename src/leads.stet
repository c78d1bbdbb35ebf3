// Reads what comes before a number, which can say that it's no quantity at all.
import ./scan { Scan }
import ./title { Title }

pub type Cue =
  | plain
  | model  // a model number, a code or a price
  | limit  // "up to 20 kg" and "per 100g" aren't the contents

// `start` is where the cue's words start.
pub data Lead { start: Size, cue: Cue }

pub fn read<S: Scan>(title: Title<S>, at: Size) -> Lead {
  if title.byte_before(at) is '#' | '$' or is_in_code(title, at) {
    return Lead { start: at, cue: :model }
  }

  word = title.word_before(at)
  cue: Cue = match word.meaning {
    :model_label => :model
    :limit => :limit
    :to if title.word_before(word.start).meaning == :up => :limit
    else => if word.end == at and word.start < at { :model } else { :plain }  // as in B12
  }

  Lead { start: at, cue }
}

// Whether a hyphen ties the number to a few capitals, as in XR-500L but not Oil-500ml.
fn is_in_code<S: Scan>(title: Title<S>, at: Size) -> Bool {
  if title.byte_before(at) != '-' { return false }
  word = title.word_before(at - 1)
  if word.end < at - 1 or word.start == word.end { return false }
  if word.meaning != :unknown { return word.meaning == :model_label }

  letters = title.original[word.start..word.end]
  letters.size <= 3 and letters.all(letter => letter is 'A'..='Z')
}
