// A number that a scan found, together with the words that it was said in.

import ../spoken { Number }
import ./tokens { Tokens }

pub data Phrase { number: Number, words: Tokens }

// `tokens` are those of the whole text.
pub fn Phrase.new(take number: Number, tokens: Tokens) -> Phrase {
  Phrase { words: tokens.inside(number.span), number }
}

pub fn Phrase.has_sign(self) -> Bool { @words.at(0) is :minus }

// The position of the first word after any sign.
pub fn Phrase.start(self) -> Size {
  if @has_sign() { 1 } else { 0 }
}

pub fn Phrase.end(self) -> Size { @words.size() }
