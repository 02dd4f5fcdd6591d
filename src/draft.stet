// Puts figures in place of words, and records each change.

import /spoken { Mode, Number, scan }
import ./figures { Figures, figures_of }
import ./phrase { Phrase }
import ./staying { Limit, stay_together, stays }
import ./tokens { Span, Tokens }
import ./vocabulary { Vocabulary }

// The words at `old_span` in the old text became the figures at `new_span` in the new one.
pub data Change { old_span: Span, new_span: Span }

// The new text, and its changes from first to last.
pub data Rewritten { text: Text, changes: List<Change> }

// A number, and its figures unless it stays as it is.
pub data Entry { number: Number, figures: Figures? }

// The old text, with an entry for each of its numbers.
pub type Draft {
  pub readonly text: Str,
  pub readonly mode: Mode,
  pub readonly vocabulary: read Vocabulary,
  pub readonly entries: List<Entry>,
}

pub fn Draft.new(text: Str, mode: Mode, vocabulary: Vocabulary, limit: Limit) -> Draft {
  tokens = Tokens(text, vocabulary)
  phrases =
    scan(text, mode, vocabulary).map(number => Phrase { number, words: tokens.inside(number.span) })
  var entries = List<Entry>(), stays_with_last = false
  for at, phrase in phrases {
    stays_with_next =
      phrases.get(at + 1) is some(next) and stay_together(phrase, next, text, vocabulary)
    is_staying = stays_with_last or stays_with_next or stays(phrase, text, vocabulary, limit)
    entries.push(Entry {
      number: phrase.number,
      figures: if is_staying { none } else { figures_of(phrase) },
    })

    stays_with_last = stays_with_next
  }

  Draft { text, mode, vocabulary, entries }
}

pub fn Draft.has_figures(self, at: Int) -> Bool {
  @entries.get(at) is some(entry) and entry.figures is not none
}

// Takes back a number's figures. Returns false if it had none.
pub fn Draft.leave_in_words(edit self, at: Int) -> Bool {
  if not @has_figures(at) { return false }
  @entries[at].figures = none
  true
}

// Some of the new text, and the span that each of its numbers has there.
pub data Excerpt { rewritten: Rewritten, spans: List<Span> }

// Writes the numbers from `first` up to, but not including, `end`, and the text on either side of
// each. The one at `in_words` is written as if it had no figures.
pub fn Draft.write(self, first: Size, end: Size, in_words: Int? = none) -> Excerpt {
  require first <= end <= @entries.size

  var text = "", changes = List<Change>(), spans = List<Span>()
  var done = if first == 0 { 0 } else { @entries[first - 1].number.span.end }
  for at in first..end {
    span = @entries[at].number.span
    text.add(@text[done..span.start])
    start = text.size
    done = span.start
    if @entries[at].figures is some(figures) and in_words != at {
      text.add(@text[done..figures.span.start])
      new_start = text.size
      text.add(figures.text)
      new_span = Span { start: new_start, end: text.size }
      changes.push(Change { old_span: figures.span, new_span })
      done = figures.span.end
    }

    text.add(@text[done..span.end])
    spans.push(Span { start, end: text.size })
    done = span.end
  }

  text.add(@text[done..(@entries.get(end)?.number.span.start else @text.size)])
  Excerpt { rewritten: Rewritten { text, changes }, spans }
}
