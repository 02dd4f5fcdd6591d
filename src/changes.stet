// Puts figures in place of words, and records each change.

import ./span { Span }

// The words at `old_span` in the old text became the figures at `new_span` in the new one.
pub data Change { old_span: Span, new_span: Span }

// The new text, and its changes from first to last.
pub data Rewritten { text: Text, changes: List<Change> }

// Whether the changes are in order, and all that's outside them is the same in both texts.
pub spec fn differ_only_by(changes: [Change], old_text: [u8], new_text: [u8]) -> Bool {
  last = changes.last() else return new_text == old_text
  (words, figures) = (last.old_span, last.new_span)
  words.start <= words.end <= old_text.size
    and figures.start <= figures.end <= new_text.size
    and new_text[figures.end..] == old_text[words.end..]
    and differ_only_by(
      changes[..changes.size - 1],
      old_text[..words.start],
      new_text[..figures.start],
    )
}

// `text` is the new form of the old text's bytes from `from` up to, but not including, `done`.
pub type Writer {
  pub readonly old_text: Str,
  pub readonly from: Size,
  pub readonly done: Size,
  pub readonly text: Text,
  pub readonly changes: List<Change>,
}
  claim @done <= @old_text.size and @old_text.is_boundary(@done)
  claim if @from == 0 { differ_only_by(@changes, @old_text.bytes[..@done], @text) }

pub fn Writer.new(old_text: Str, from: Size) -> Writer {
  require old_text.is_boundary(from)

  Writer { old_text, from, done: from, text: "", changes: [] }
}

// Keeps the old text up to this byte.
pub fn Writer.copy_to(edit self, end: Size) {
  require @done <= end and @old_text.is_boundary(end)

  @text.add(@old_text[@done..end])
  @done = end
}

// Writes figures in place of the old text up to this byte.
pub fn Writer.replace_to(edit self, end: Size, figures: Str) {
  require @done <= end and @old_text.is_boundary(end)

  start = @text.size
  @text.add(figures)
  @changes.push(Change {
    old_span: Span { start: @done, end },
    new_span: Span { start, end: @text.size },
  })

  @done = end
}
