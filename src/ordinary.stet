// Reads numbers as they're said in ordinary speech.

import ./fraction { Fraction }
import ./reading { Kind, Reading }
import ./tokens { Tokens }
import ./whole { read_whole }

pub fn read_ordinary(tokens: Tokens, start: Size) -> Reading? {
  if is_plain_noun(tokens, start) { return none }
  if tokens.at(start) is not :minus { return read_unsigned(tokens, start) }
  reading = try read_unsigned(tokens, start + 1)
  if reading.kind == :ordinal { none } else { Reading { ..reading, value: reading.value.neg() } }
}

// Whether the word before shows that this one has its everyday meaning.
fn is_plain_noun(tokens: Tokens, at: Size) -> Bool {
  match (tokens.at(at - 1), tokens.at(at)) {
    (:cardinal(_), :ordinal(:small(2))) => true  // "a five-second delay"
    else => false
  }
}

fn read_unsigned(tokens: Tokens, start: Size) -> Reading? {
  whole = try read_whole(tokens, start, :ordinal)
  value = Fraction.from_integer(whole.sum.value().to_integer())
  kind: Kind = if whole.ends_in(tokens, :ordinal) { :ordinal } else { :cardinal }
  Reading { value, kind, end: whole.end }
}
