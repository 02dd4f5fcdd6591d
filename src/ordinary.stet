// Reads numbers as they're said in ordinary speech.

import ./fraction { Fraction }
import ./reading { Reading }
import ./tokens { Tokens }
import ./whole { read_whole }

pub fn read_ordinary(tokens: Tokens, start: Size) -> Reading? {
  if tokens.at(start) is not :minus { return read_unsigned(tokens, start) }
  reading = try read_unsigned(tokens, start + 1)
  Reading { ..reading, value: reading.value.neg() }
}

fn read_unsigned(tokens: Tokens, start: Size) -> Reading? {
  whole = try read_whole(tokens, start)
  value = Fraction.from_integer(whole.sum.value().to_integer())
  Reading { value, kind: :cardinal, end: whole.end }
}
