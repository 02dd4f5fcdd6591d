// Where something lies in a text.

// The bytes of a text from `start` up to, but not including, `end`.
pub data Span { start: Size, end: Size }

// Whether the span has one or more whole characters of the text.
pub spec fn Span.is_in(self, text: Str) -> Bool {
  @start < @end <= text.size and text.is_boundary(@start) and text.is_boundary(@end)
}

pub spec fn Span.holds(self, inner: Span) -> Bool { @start <= inner.start and inner.end <= @end }
