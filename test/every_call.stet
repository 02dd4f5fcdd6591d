// Names every public type and makes every public call. another_program.sh runs it again in a
// program that has added the package, and fails if a public name is missing here.

import big { Integer, Nat }
import spoken

fn check(actual: Str, expected: Str) {
  if actual != expected { panic("got \"{actual}\", and not \"{expected}\"") }
}

fn bytes(span: spoken.Span) -> Text { "{span.start}..{span.end}" }

fn check_reading() {
  numbers: List<spoken.Number> = spoken.scan("five, or two thirds")
  found = numbers.map(number => "{number.value} {number.kind} {bytes(number.span)}")
  check(found.join("; "), "5 cardinal 0..4; 2/3 fraction 9..19")

  digits: spoken.Digits = "007"
  kind: spoken.Kind = spoken.parse("double oh seven", spoken.Mode.digits).kind
  check("{kind == :digits(digits)}", "true")

  refusal = "{spoken.parse("five six").value}" catch spoken.ParseError(error) { "{error}" }
  check(refusal, "a second number begins at byte 5")
}

fn check_fractions() {
  half: spoken.Fraction = spoken.parse("half").value
  third = spoken.Fraction.of(Integer.from_int(2), Nat.from_u64(6)) else panic("6 isn't zero")
  check("{third.numerator} over {third.denominator}", "1 over 3")
  check("{half.add(third)} {half.mul(third)} {half.neg()}", "5/6 1/6 -1/2")
  check("{half.is_whole()} {half.to_int() is none} {half.to_float() == 0.5}", "false true true")

  seven = spoken.Fraction.from_integer(Integer.from_int(7))
  check("{seven} {seven == spoken.Fraction.from_int(7)}", "7 true")
}

fn check_spelling() {
  check(spoken.spell(-205), "minus two hundred five")

  ten = Integer.from_int(10)
  check(spoken.spell_big(ten.pow(63)), "one vigintillion")
  refusal = spoken.spell_big(ten.pow(66)) catch spoken.TooLargeToSpell(error) { "{error}" }
  check(refusal, "a number of more than 66 digits can't be spelled")

  british: spoken.Style = :british
  check(spoken.spell(-205, british), "minus two hundred and five")
  check(spoken.spell_big(ten.pow(63).add_int(1), style: british), "one vigintillion and one")
}

fn check_added_words() {
  nine: spoken.Small = 9
  five: spoken.Exponent = 5
  twenty: spoken.GroupSize = 20
  var vocabulary: spoken.Vocabulary = spoken.Vocabulary.english()
  vocabulary.add("niner", :cardinal(nine))
  vocabulary.add("lakh", :scale(five))
  vocabulary.add("score", :group(twenty))
  check("{spoken.parse("niner score", vocabulary: vocabulary).value}", "180")
  check(spoken.rewrite("twelve lakh rupees", vocabulary: vocabulary).text, "1,200,000 rupees")

  too_large: spoken.Definition = :scale(spoken.largest_exponent + 1)
  var refusal = ""
  vocabulary.add("huge", too_large) catch spoken.DefinitionError(error) { refusal = "{error}" }
  check(refusal, "\"huge\" is a scale above 10^1000")
}

fn moved(change: spoken.Change) -> Text { "{bytes(change.old_span)} to {bytes(change.new_span)}" }

fn check_rewriting() {
  limit: spoken.Limit = 0
  new: spoken.Rewritten = spoken.rewrite("Five came in nineteen oh five", :year, limit: limit)
  check(new.text, "5 came in 1905")
  check(new.changes.map(moved).join("; "), "0..4 to 0..1; 13..29 to 10..14")

  range = "One thousand to two thousand five hundred"
  check(spoken.rewrite(range).text, range)
  check(spoken.rewrite("three thousand to two thousand five hundred").text, "3,000 to 2,500")
}

fn main() {
  check_reading()
  check_fractions()
  check_spelling()
  check_added_words()
  check_rewriting()
}
