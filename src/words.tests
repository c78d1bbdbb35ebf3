import ./plain { plain_meaning }

fn meaning_of(word: Str) -> Meaning { look_up("{word}zzzzzzzzzzzzzzzz", word.size) }

fn plain_meaning_of(word: Str) -> Meaning {
  vocabulary.first_where(entry => entry.1.words().has(word))?.0 else :unknown
}

test meaning_of {
  "ml"                     => :unit(:milliliter)
  "millilitres"            => :unit(:milliliter)
  "cans"                   => :containers(:separate)
  ""                       => :unknown
  "millilitresmillilitres" => :unknown
}

test "each word has one meaning, and isn't confused with a longer or a shorter one" {
  for (meaning, line) in vocabulary {
    for word in line.words() {
      expect word.bytes.all(byte => byte is 'a'..='z')
      expect meaning_of(word) == meaning
      for other in ["{word}s", "{word}q", word.first_bytes(word.size - 1)] {
        expect meaning_of(other) == plain_meaning_of(other)
      }
    }
  }
}

test "a word isn't confused with one that differs in a letter" {
  letters = concat(["abcdefghijklmnopqrstuvwxyz", [0x80, 0xa9, 0xc3, 0xe5, 0xf3]])
  for (_, line) in vocabulary {
    for word in line.words() {
      for at in 0..=word.size {
        for letter in letters {
          other = concat([word[..at], [letter], word[min(at + 1, word.size)..]])
          expect look_up(concat([other, " 12345678"]), other.size) == plain_meaning(other)
        }
      }
    }
  }
}

test "a word that's in both tables of numbers has one value" {
  for (word, number) in number_words {
    if meaning_of(word) is :spelled(value) { expect (word, Int(value)) == (word, number) }
  }

  expect pack_counts == ["twin", "duo", "triple", "trio", "double"]
}
