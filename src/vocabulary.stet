// The words that the parser knows.

import big { Integer, Nat }
import unicode
import ./english
import ./fraction { Fraction }
import ./meaning { Amount, Meaning }

pub type Vocabulary { meanings: Map<Text, Meaning> }

pub const standard = Vocabulary { meanings: english_meanings() }

fn english_meanings() -> Map<Text, Meaning> {
  var meanings = Map<Text, Meaning>.of_pairs([
    ("and", :conjunction),
    ("a", :article),
    ("an", :article),
    ("of", :of),
    ("half", :portion(2)),
    ("halves", :portions(2)),
    ("quarter", :portion(4)),
    ("quarters", :portions(4)),
    ("dozen", :group(12)),
    ("point", :point),
    ("oh", :oh),
    ("o", :oh),
    ("double", :repeat(2)),
    ("triple", :repeat(3)),
    ("treble", :repeat(3)),
    ("minus", :minus),
    ("negative", :minus),
    ("nought", :cardinal(:small(0))),
  ])

  for word in ["this", "that", "which", "some", "any"] { meanings[word] = :determiner }
  for value, word in english.below_twenty { add_forms(edit meanings, word, :small(value)) }
  for at, word in english.tens { add_forms(edit meanings, word, :small(20 + 10 * at)) }
  add_forms(edit meanings, "hundred", :scale(2))
  for at, word in english.scales { add_forms(edit meanings, word, :scale(3 + 3 * at)) }
  for (sign, numerator, denominator) in english.fraction_signs {
    value = Fraction.of(Integer.from_int(numerator), Nat.from_u64(denominator))
    meanings[sign] = :ratio_numeral(value else panic("no sign divides by zero"))
  }

  meanings
}

fn add_forms(edit meanings: Map<Text, Meaning>, cardinal: Str, amount: Amount) {
  ordinal = english.ordinal_of(cardinal)
  meanings[cardinal] = :cardinal(amount)
  meanings[ordinal] = :ordinal(amount)
  meanings["{ordinal}s"] = :ordinals(amount)
}

internal fn Vocabulary.meaning_of(self, word: Str) -> Meaning {
  @meanings.get(key_of(word)) else :other_word
}

// Words are compared without their case, or the soft hyphens that typesetting leaves in them.
fn key_of(word: Str) -> Text {
  if word.is_ascii() { word.lower_ascii() } else { unicode.name_key(word.replace("\u{ad}", "")) }
}
