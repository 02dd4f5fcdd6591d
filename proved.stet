// Laws about more than one call, and the harms that must never happen.
//
// The harms are worded without looking at the grammar. `scan` and `parse` claim that the grammar
// allows each number that they return, so these keep a slip in the grammar from excusing the same
// slip in a reader.

import big { Integer }
import ./spoken {
  Change, Limit, Mode, Span, Style, Vocabulary, parse, rewrite, scan, spell, spell_big,
}
import ./src/changes { differ_only_by }
import ./src/digit_grammar { are_plain_digits, chunk_digits, is_digit_string, plain_digits }
import ./src/fraction { Fraction }
import ./src/grammar {
  follows_groups, is_count, is_ordinary, is_quantity, is_scaled, is_unsigned, without_of_a,
}
import ./src/meaning { Meaning }
import ./src/mixed { only_scales }
import ./src/reading { Kind, Reading }
import ./src/spelling { styles_differ_by_and }
import ./src/splitting { tokens_of }
import ./src/standard { signed_value }
import ./src/whole_grammar { amount_of, highest_word, joint_size, whole_value }

// ## Spelled numbers read back

// A string of digits has no sign, so that mode is left out for a number below zero.
pub fn reads_back(number: Integer, style: Style, mode: Mode, vocabulary: Vocabulary) -> Bool {
  require mode != :digits or not number.negative
  claim result == (number.magnitude.value() < big.power(10, 66))

  text = spell_big(number, style) catch _ { return false }
  tokens = tokens_of(text, vocabulary)
  prove tokens.are_all_of(text, tokens.words()) and signed_value(tokens.words()) == number.value()
  found = parse(text, mode, vocabulary) catch _ { return false }
  proof found.value.equals_by_value(Fraction.from_integer(number))
  found.value == Fraction.from_integer(number)
    and found.span == Span { start: 0, end: text.size }
    and (mode != :ordinary or found.kind == :cardinal)
}

pub fn int_reads_back(number: Int, style: Style, mode: Mode, vocabulary: Vocabulary) -> Bool {
  require mode != :digits or number >= 0
  claim result

  text = spell(number, style)
  tokens = tokens_of(text, vocabulary)
  prove tokens.are_all_of(text, tokens.words()) and signed_value(tokens.words()) == number
  found = parse(text, mode, vocabulary) catch _ { return false }
  found.value.to_int() == number
}

// ## The styles differ only by "and"

// For the American style, this says that there's no "and" to take out.
pub fn is_american_without_and(number: Integer, style: Style) -> Bool {
  claim result == (number.magnitude.value() < big.power(10, 66))

  text = spell_big(number, style) catch _ { return false }
  american = spell_big(number) catch _ { return false }
  proof styles_differ_by_and(number, style)
  text.replace(" and", "") == american
}

pub fn int_is_american_without_and(number: Int, style: Style) -> Bool {
  claim result

  proof styles_differ_by_and(Integer.from_int(number), style)
  spell(number, style).replace(" and", "") == spell(number)
}

// ## Words that can't form one number

// "Five six", "twenty twelve", "20 five", "five and six" and "twenty, five", but not "twenty five".
spec fn is_run_on(first: Meaning, second: Meaning) -> Bool {
  match (amount_of(first), amount_of(second)) {
    (some(:small(20 | 30 | 40 | 50 | 60 | 70 | 80 | 90)), some(:small(1..=9))) => false
    (some(:small(_) | :numeral(_)), some(:small(_) | :numeral(_))) => true
    (some(:small(_) | :numeral(_)), none) => second is :conjunction | :comma
    else => false
  }
}

spec fn has_no_run_on(words: [Meaning]) -> Bool {
  every at in 1..words.size { not is_run_on(words[at - 1], words[at]) }
}

// No cardinal or ordinal has a run-on, whatever its sign, scales or groups.
pub proof fn nothing_runs_on(words: [Meaning], value: Fraction, kind: Kind) {
  require is_ordinary(words, value, kind), kind is :cardinal | :ordinal
  claim has_no_run_on(words)

  if words is [:minus, ..] {
    prove every magnitude: Fraction {
      if is_unsigned(words[1..], magnitude, kind) { has_no_run_on(words[1..]) }
    } by {
      unsigned_has_no_run_on(words[1..], magnitude, kind)
    }
  }
}

proof fn whole_has_no_run_on(words: [Meaning]) {
  decreases words.size
  claim if whole_value(words) is not none { has_no_run_on(words) }

  if whole_value(words) is none { return }
  at = highest_word(words)
  whole_has_no_run_on(words[..at])

  after = words[at + 1..]
  if after.size == 0 { return }
  rest = after[joint_size(after)..]
  whole_has_no_run_on(rest)
}

proof fn unsigned_has_no_run_on(words: [Meaning], value: Fraction, kind: Kind) {
  require is_unsigned(words, value, kind), kind is :cardinal | :ordinal
  claim has_no_run_on(words)

  whole_has_no_run_on(words)
  if is_quantity(words, value, kind) { return }
  prove every at in 1..words.size {
    every count: Reading {
      every groups: Fraction {
        if words[at] is :group(size)
            and is_count(words[..at], count.value, count.kind)
            and follows_groups(words[at + 1..], groups, count.kind, size, value, kind) {
          has_no_run_on(words)
        }
      }
    }
  } by {
    if words[at] is :group(size) {
      rest_has_no_run_on(words[at + 1..], groups, count.kind, size, value, kind)
      count_has_no_run_on(words[..at], count.value, count.kind)
    }
  }
}

proof fn count_has_no_run_on(words: [Meaning], value: Fraction, kind: Kind) {
  require is_count(words, value, kind), kind is :cardinal | :ordinal
  claim has_no_run_on(words)

  prove every at in 1..=words.size {
    if is_quantity(words[..at], value, kind) and words[at..] is [] | [:article] | [:of, :article] {
      has_no_run_on(words)
    }
  } by {
    whole_has_no_run_on(words[..at])
  }
}

proof fn rest_has_no_run_on(
  words: [Meaning],
  groups: Fraction,
  counted: Kind,
  size: Int,
  value: Fraction,
  kind: Kind,
) {
  require follows_groups(words, groups, counted, size, value, kind), kind is :cardinal | :ordinal
  claim has_no_run_on(words) and counted is :cardinal | :ordinal

  if words.size == 0 { return }
  if is_scaled(words, groups, value) {
    only_scales(without_of_a(words))
  } else {
    whole_has_no_run_on(words[1..])
  }
}

// ## Lost digits

spec fn all_digits(words: [Meaning]) -> [u8] { words.flat_map(word => plain_digits(word) else []) }

// A text that has nothing but single digits and numerals is one string, with just those digits.
pub fn digits_are_kept(text: Str, vocabulary: Vocabulary) -> ProofOnly<Bool> {
  claim result

  tokens = tokens_of(text, vocabulary)
  found = scan(text, :digits, vocabulary)
  proof if tokens.size() > 0
      and are_plain_digits(tokens.words())
      and found[0].kind is :digits(digits) {
    no_digit_is_lost(tokens.words(), digits)
  }

  proof_only(
    if tokens.size() > 0 and are_plain_digits(tokens.words()) {
      found is [only]
        and only.kind is :digits(digits)
        and digits.bytes == all_digits(tokens.words())
    }
  )
}

// A string that's said one digit or one numeral at a time has every digit, in order, and no others.
pub proof fn no_digit_is_lost(words: [Meaning], digits: [u8]) {
  require is_digit_string(words, digits), are_plain_digits(words)
  decreases words.size
  claim digits == all_digits(words)

  if words.size == 0 { return }
  last = words.size - 1
  prove every at in 0..last { chunk_digits(words[at..]) is none }

  own = plain_digits(words[last]) else []
  no_digit_is_lost(words[..last], digits[..digits.size - own.size])
}

// ## Undoing a rewrite

// Puts back the words of each change, from the last to the first, as an editor would.
spec fn undone(text: [u8], changes: [Change], old_text: [u8]) -> [u8]? {
  last = changes.last() else return text
  (words, figures) = (last.old_span, last.new_span)
  if not (words.start <= words.end <= old_text.size and figures.start <= figures.end <= text.size) {
    return none
  }

  restored = text[..figures.start] + old_text[words.start..words.end] + text[figures.end..]
  undone(restored, changes[..changes.size - 1], old_text)
}

pub fn undoing_gives_old_text(
  text: Str,
  mode: Mode,
  vocabulary: Vocabulary,
  limit: Limit,
) -> ProofOnly<Bool> {
  claim result

  new = rewrite(text, mode, vocabulary, limit)
  proof undoes_start(new.changes, text, text.size, new.text)
  proof_only(undone(new.text, new.changes, text) == text.bytes)
}

// If the old text's first `size` bytes became `start`, undoing that leaves the rest of it alone.
proof fn undoes_start(changes: [Change], old_text: [u8], size: Int, start: [u8]) {
  require 0 <= size <= old_text.size, differ_only_by(changes, old_text[..size], start)
  decreases changes.size
  claim undone(start + old_text[size..], changes, old_text) == old_text

  last = changes.last() else return
  (words, figures) = (last.old_span, last.new_span)
  undoes_start(changes[..changes.size - 1], old_text, words.start, start[..figures.start])
}
