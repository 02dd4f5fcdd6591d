// Puts figures in place of words, and records each change.

import /spoken { Mode, Number, scan }
import ./figures { Figures, figures_of }
import ./phrase { Phrase }
import ./staying { Limit, stays }
import ./tokens { Span, Tokens }
import ./vocabulary { Vocabulary }

// The words at `old_span` in the old text became the figures at `new_span` in the new one.
pub data Change { old_span: Span, new_span: Span }

// The new text, and its changes from first to last.
pub data Rewritten { text: Text, changes: List<Change> }

// A number, and its figures unless it stays as it is.
data Entry { number: Number, figures: Figures? }

// The old text, with an entry for each of its numbers.
pub type Draft { text: Str, entries: List<Entry> }

pub fn Draft.new(text: Str, mode: Mode, vocabulary: Vocabulary, limit: Limit) -> Draft {
  tokens = Tokens(text, vocabulary)
  entries = scan(text, mode, vocabulary).map(number => {
    phrase = Phrase { number, words: tokens.inside(number.span) }
    Entry { number, figures: if stays(phrase, limit) { none } else { figures_of(phrase) } }
  })

  Draft { text, entries }
}

pub fn Draft.write(self) -> Rewritten {
  var text = "", changes = List<Change>(), done: Size = 0
  for entry in @entries {
    figures = entry.figures else continue
    text.add(@text[done..figures.span.start])
    start = text.size
    text.add(figures.text)
    changes.push(Change { old_span: figures.span, new_span: Span { start, end: text.size } })
    done = figures.span.end
  }

  text.add(@text[done..])
  Rewritten { text, changes }
}
