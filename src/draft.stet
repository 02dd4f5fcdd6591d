// Puts figures in place of words, and records each change.

import /spoken { Mode, Number, scan }
import ./figures { Figures, figures_of }
import ./phrase { Phrase }
import ./staying { Limit, stay_together, stays }
import ./tokens { Span, Tokens }
import ./vocabulary { Vocabulary }

// The words at `old_span` in the old text became the figures at `new_span` in the new one.
pub data Change { old_span: Span, new_span: Span }

// The new text, and its changes from first to last.
pub data Rewritten { text: Text, changes: List<Change> }

// A number, and its figures unless it stays as it is.
data Entry { number: Number, figures: Figures? }

// The old text, with an entry for each of its numbers.
pub type Draft { text: Str, entries: List<Entry> }

pub fn Draft.new(text: Str, mode: Mode, vocabulary: Vocabulary, limit: Limit) -> Draft {
  tokens = Tokens(text, vocabulary)
  phrases =
    scan(text, mode, vocabulary).map(number => Phrase { number, words: tokens.inside(number.span) })
  var entries = List<Entry>(), stays_with_last = false
  for at, phrase in phrases {
    stays_with_next =
      phrases.get(at + 1) is some(next) and stay_together(phrase, next, text, vocabulary)
    is_staying = stays_with_last or stays_with_next or stays(phrase, text, vocabulary, limit)
    entries.push(Entry {
      number: phrase.number,
      figures: if is_staying { none } else { figures_of(phrase) },
    })

    stays_with_last = stays_with_next
  }

  Draft { text, entries }
}

pub fn Draft.write(self) -> Rewritten {
  var text = "", changes = List<Change>(), done: Size = 0
  for entry in @entries {
    figures = entry.figures else continue
    text.add(@text[done..figures.span.start])
    start = text.size
    text.add(figures.text)
    changes.push(Change { old_span: figures.span, new_span: Span { start, end: text.size } })
    done = figures.span.end
  }

  text.add(@text[done..])
  Rewritten { text, changes }
}
