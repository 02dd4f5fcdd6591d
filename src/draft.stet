// The numbers of a text, each with the figures that it may be given.

import ../spoken { Mode, Number, scan }
import ./changes { Rewritten, Writer, differ_only_by }
import ./figures { Figures, figures_of }
import ./phrase { Phrase }
import ./span { Span }
import ./splitting { tokens_of }
import ./staying { Limit, stay_together, stays }
import ./vocabulary { Vocabulary }

// A number, and its figures unless it stays as it is.
pub data Entry { number: Number, figures: Figures? }

spec fn Entry.is_in(self, text: Str) -> Bool {
  @number.span.is_in(text)
    and if @figures is some(figures) {
      figures.span.is_in(text) and @number.span.holds(figures.span)
    }
}

// The old text, with an entry for each of its numbers.
pub type Draft {
  pub readonly text: Str,
  pub readonly mode: Mode,
  pub readonly vocabulary: read Vocabulary,
  pub readonly entries: List<Entry>,
}
  claim every entry in @entries { entry.is_in(@text) }
  claim every at in 1..@entries.size {
    @entries[at - 1].number.span.end <= @entries[at].number.span.start
  }

pub spec fn Draft.numbers(self) -> [Number] { @entries.map(entry => entry.number) }

pub spec fn Draft.figure_count(self) -> Int { @entries.count(entry => entry.figures is not none) }

// Whether the two differ only in which numbers have figures.
pub spec fn Draft.is_version_of(self, other: Draft) -> Bool {
  @text == other.text
    and @mode == other.mode
    and identical(@vocabulary, other.vocabulary)
    and @numbers() == other.numbers()
}

pub fn Draft.new(text: Str, mode: Mode, vocabulary: Vocabulary, limit: Limit) -> Draft {
  claim result.text == text and result.mode == mode and identical(result.vocabulary, vocabulary)
  claim result.numbers() == scan(text, mode, vocabulary)

  tokens = tokens_of(text, vocabulary)
  numbers = scan(text, mode, vocabulary)
  var entries = List<Entry>(), stays_with_last = false
  for at, number in numbers {
    invariant entries.size == at and every done in 0..at { entries[done].number == numbers[done] }

    phrase = Phrase(number, tokens)
    stays_with_next = numbers.get(at + 1) is some(next)
      and stay_together(phrase, Phrase(next, tokens), text, vocabulary)
    is_staying = stays_with_last or stays_with_next or stays(phrase, text, vocabulary, limit)
    entries.push(Entry { number, figures: if is_staying { none } else { figures_of(phrase) } })
    stays_with_last = stays_with_next
  }

  Draft { text, mode, vocabulary, entries }
}

pub fn Draft.has_figures(self, at: Int) -> Bool {
  @entries.get(at) is some(entry) and entry.figures is not none
}

// Takes back a number's figures. Returns false if it had none.
pub fn Draft.leave_in_words(edit self, at: Int) -> Bool {
  claim @is_version_of(old self)
  claim @figure_count() == (old self).figure_count() - Int(result)

  if not @has_figures(at) { return false }
  @entries[at].figures = none
  true
}

// Some of the new text, and the span that each of its numbers has there.
pub data Excerpt { rewritten: Rewritten, spans: List<Span> }

// Writes the numbers from `first` up to, but not including, `end`, and the text on either side of
// each. The one at `in_words` is written as if it had no figures.
pub fn Draft.write(self, first: Size, end: Size, in_words: Int? = none) -> Excerpt {
  require first <= end <= @entries.size
  claim result.spans.size == end - first
  claim every change in result.rewritten.changes {
    any number in @numbers() { number.span.holds(change.old_span) }
  }

  claim if first == 0 and end == @entries.size {
    differ_only_by(result.rewritten.changes, @text, result.rewritten.text)
  }

  from = if first == 0 { 0 } else { @entries[first - 1].number.span.end }
  var writer = Writer(@text, from), spans = List<Span>()
  for at in first..end {
    entry = @entries[at]
    writer.copy_to(entry.number.span.start)
    start = writer.text.size
    if entry.figures is some(figures) and in_words != at {
      writer.copy_to(figures.span.start)
      writer.replace_to(figures.span.end, figures.text)
    }

    writer.copy_to(entry.number.span.end)
    spans.push(Span { start, end: writer.text.size })
  }

  writer.copy_to(@entries.get(end)?.number.span.start else @text.size)
  Excerpt { rewritten: Rewritten { text: writer.text, changes: writer.changes }, spans }
}
