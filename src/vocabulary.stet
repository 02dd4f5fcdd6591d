// The words that the parser knows.

import big { Integer, Nat }
import unicode
import ./english
import ./fraction { Fraction }
import ./meaning { Amount, Exponent, GroupSize, Meaning, ScaleExponent, Small, largest_exponent }
import ./numerals { split_figures }
import ./words { word_end }

// The English number words, and any that the caller has added.
pub type Vocabulary { meanings: Map<Text, Meaning> }
  // Whatever has been added, the words that numbers are spelled with mean what the speller meant.
  claim every word: Meaning { has_name(@meanings, word) }

pub const standard = checked(english_meanings())

// This runs when the package is built, and a missing name stops the build.
fn checked(take meanings: Map<Text, Meaning>) -> Vocabulary {
  require has_name(meanings, :minus), has_name(meanings, :conjunction)
  require every value in 0..100 { has_name(meanings, :cardinal(:small(value))) }
  require every exponent in 2..=largest_exponent { has_name(meanings, :cardinal(:scale(exponent))) }

  Vocabulary { meanings }
}

fn has_name(meanings: Map<Text, Meaning>, word: Meaning) -> Bool {
  name = english.name_of(word) else return true
  meanings.get(name) == word
}

// What a new word means.
pub type Definition =
  | cardinal(Small)   // "niner" is :cardinal(9).
  | ordinal(Small)    // "noughth" is :ordinal(0).
  | scale(Exponent)   // "lakh" is 10^5, so it's :scale(5).
  | group(GroupSize)  // "score" is :group(20), and works as "dozen" does.
  | same_as(Text)     // "dot" is :same_as("point").

pub type DefinitionError =
  | not_a_word(Text)  // A text would never have it as one word, as with "baker's dozen" or "2k".
  | already_defined(Text)  // It has a different meaning.
  | unknown_word(Text)  // The word that :same_as names isn't in the vocabulary.
  | scale_too_large(Text)  // Its exponent is above `largest_exponent`.

pub DefinitionError is Shown {
  fn text(self) -> Text {
    match self {
      :not_a_word(word) => "\"{word}\" isn't a single word"
      :already_defined(word) => "\"{word}\" already has another meaning"
      :unknown_word(word) => "\"{word}\" isn't in the vocabulary"
      :scale_too_large(word) => "\"{word}\" is a scale above 10^{largest_exponent}"
    }
  }
}

pub fn Vocabulary.english() -> Vocabulary { standard }

// Adds a word, which then matches in upper or lower case. A word can't be given a second meaning,
// since numbers that were spelled with it would no longer read back.
pub fn Vocabulary.add(edit self, word: Str, definition: Definition) fails DefinitionError {
  claim every key, known in old @meanings { @meanings.get(key) == known }
  claim every key, _ in @meanings { (old @meanings).has(key) or key == key_of(word) }
  claim if succeeds { @meanings.has(key_of(word)) } else { identical(self, old self) }
  claim if succeeds { (old self).defines(definition, @meanings[key_of(word)]) }

  // A new word is never refused if its definition means something.
  claim every meaning: Meaning {
    if is_one_word(word)
        and not (old @meanings).has(key_of(word))
        and (old self).defines(definition, meaning) {
      succeeds
    }
  }

  if not is_one_word(word) { fail :not_a_word(word) }
  meaning: Meaning = match definition {
    :cardinal(value) => :cardinal(:small(value))
    :ordinal(value) => :ordinal(:small(value))
    :scale(exponent) =>
      :cardinal(:scale(ScaleExponent.of(exponent) else fail :scale_too_large(word)))
    :group(size) => :group(size)
    :same_as(known) => @meanings.get(key_of(known)) else fail :unknown_word(known)
  }

  key = key_of(word)
  if @meanings.get(key) is some(earlier) and earlier != meaning { fail :already_defined(word) }
  @meanings[key] = meaning
}

spec fn Vocabulary.defines(self, definition: Definition, meaning: Meaning) -> Bool {
  match (definition, meaning) {
    (:cardinal(given), :cardinal(:small(value))) | (:ordinal(given), :ordinal(:small(value))) =>
      value == given
    (:scale(given), :cardinal(:scale(exponent))) => exponent == given
    (:group(given), :group(size)) => size == given
    (:same_as(known), _) => @meanings.get(key_of(known)) == meaning
    else => false
  }
}

fn is_one_word(word: Str) -> Bool {
  not word.is_empty() and word_end(word, 0) == word.size and split_figures(word).0.is_empty()
}

fn english_meanings() -> Map<Text, Meaning> {
  var meanings = Map<Text, Meaning>.of_pairs([
    ("and", :conjunction),
    ("a", :article),
    ("an", :article),
    ("of", :of),
    ("half", :portion(2)),
    ("halves", :portions(2)),
    ("quarter", :portion(4)),
    ("quarters", :portions(4)),
    ("dozen", :group(12)),
    ("point", :point),
    ("oh", :oh),
    ("o", :oh),
    ("double", :repeat(2)),
    ("triple", :repeat(3)),
    ("treble", :repeat(3)),
    ("minus", :minus),
    ("negative", :minus),
    ("nought", :cardinal(:small(0))),
  ])

  for word in ["this", "that", "which", "some", "any"] { meanings[word] = :determiner }
  for value, word in english.below_twenty { add_forms(edit meanings, word, :small(value)) }
  for at, word in english.tens { add_forms(edit meanings, word, :small(20 + 10 * at)) }
  add_forms(edit meanings, "hundred", :scale(2))
  for at, word in english.scales { add_forms(edit meanings, word, :scale(3 + 3 * at)) }
  for (sign, numerator, denominator) in english.fraction_signs {
    value = Fraction.of(Integer.from_int(numerator), Nat.from_u64(denominator))
    meanings[sign] = :ratio_numeral(value else panic("no sign divides by zero"))
  }

  meanings
}

fn add_forms(edit meanings: Map<Text, Meaning>, cardinal: Str, amount: Amount) {
  ordinal = english.ordinal_of(cardinal)
  meanings[cardinal] = :cardinal(amount)
  meanings[ordinal] = :ordinal(amount)
  meanings["{ordinal}s"] = :ordinals(amount)
}

internal fn Vocabulary.meaning_of(self, word: Str) -> Meaning {
  claim every named: Meaning {
    if english.name_of(named) == word { result == named }
  }

  // Cues aren't in the vocabulary, so a caller is free to give one of those words a meaning.
  key = key_of(word)
  @meanings.get(key) else english.cue_meaning(key)
}

// Words are compared without their case, or the soft hyphens that typesetting leaves in them.
pub fn key_of(word: Str) -> Text {
  claim if every letter in word.bytes { 'a' <= letter <= 'z' } { result == word }

  if word.is_ascii() { word.lower_ascii() } else { unicode.name_key(word.replace("\u{ad}", "")) }
}
