// Reads numbers as they're said in ordinary speech.

import ./groups { read_grouped }
import ./reading { Reading }
import ./tokens { Tokens }

pub fn read_ordinary(tokens: Tokens, start: Size) -> Reading? {
  if is_plain_noun(tokens, start) { return none }
  if tokens.at(start) is not :minus { return read_grouped(tokens, start) }
  reading = try read_grouped(tokens, start + 1)
  if reading.kind == :ordinal { none } else { Reading { ..reading, value: reading.value.neg() } }
}

// Whether a neighbor shows that this word doesn't begin a number.
fn is_plain_noun(tokens: Tokens, at: Size) -> Bool {
  match (tokens.at(at - 1), tokens.at(at), tokens.at(at + 1)) {
    (:cardinal(_), :ordinal(:small(2)), _) => true  // "a five-second delay"
    (:ordinal(_), :portion(_), _) => true           // "the first half"
    (:determiner, :point, _) => true                // "at that point five people left"
    // "measured in sixty-fourths"
    (_, :cardinal(:small(20..=90)), :ordinals(:small(3..=9))) => tokens.is_hyphenated(at + 1)
    else => false
  }
}
