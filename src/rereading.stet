// Scans a draft's new text, and takes back the figures that change how a number is read.
//
// Words that are put back may be misread beside the figures that are left, and so on down a whole
// text. So only the numbers near them are scanned again, and time grows in step with the text.

import ../spoken { Number, scan }
import ./changes { Rewritten, differ_only_by }
import ./draft { Draft, Excerpt }
import ./span { Span }
import ./splitting { tokens_of }
import ./tokens { Tokens }

// How many numbers ahead a reader looks to decide on one, except along a chain of hyphens.
const reach = 4

// An excerpt has this many more numbers on either side of those that it checks, so that they're
// read as in the whole text.
const margin = reach

// Each has the position of one of the draft's numbers.
type Fault =
  | misread(Size)       // The number isn't found with its own span and value.
  | extra_before(Size)  // Words that weren't a number have become one.

fn Fault.position(self) -> Size {
  match self {
    :misread(at) | :extra_before(at) => at
  }
}

// What a scan of the whole new text shows.
type Verdict = reads_right(Rewritten) | has_faults(List<Fault>)

// Returns the new text, once it reads as the old one does.
pub fn settled(take draft: Draft) -> Rewritten {
  spec first = old draft
  proved require draft.numbers() == scan(draft.text, draft.mode, draft.vocabulary)
  claim are_same(scan(result.text, first.mode, first.vocabulary), first.numbers())
  claim differ_only_by(result.changes, first.text, result.text)
  claim every change in result.changes {
    any number in first.numbers() { number.span.holds(change.old_span) }
  }

  // Most texts read right at once. In the others, the cause of a fault is nearly always near it.
  match verdict_on(draft) {
    :reads_right(rewritten) => return rewritten
    :has_faults(faults) => mend(edit draft, faults)
  }

  // Mending only scans excerpts, so a fault that's left has a cause that's out of their reach.
  match verdict_on(draft) {
    :reads_right(rewritten) => return rewritten
    :has_faults(faults) => leave_passages(edit draft, faults)
  }

  // No text is known to have a fault by now, but a number must never change.
  match verdict_on(draft) {
    :reads_right(rewritten) => rewritten
    :has_faults(_) => Rewritten { text: draft.text, changes: [] }
  }
}

fn verdict_on(draft: Draft) -> Verdict {
  claim if result is :reads_right(rewritten) {
    are_same(scan(rewritten.text, draft.mode, draft.vocabulary), draft.numbers())
      and differ_only_by(rewritten.changes, draft.text, rewritten.text)
      and every change in rewritten.changes {
        any number in draft.numbers() { number.span.holds(change.old_span) }
      }
  }

  whole = draft.write(0, draft.entries.size)
  faults = faults_of(whole, draft, 0)
  if faults.is_empty() { :reads_right(whole.rewritten) } else { :has_faults(faults) }
}

// Takes back the figures that cause these faults, and then any that cause new ones.
fn mend(edit draft: Draft, take faults: List<Fault>) {
  claim draft.is_version_of(old draft)

  loop {
    decreases draft.figure_count()

    taken_back = take_back(edit draft, faults)
    if taken_back.is_empty() { return }
    faults = faults_near(taken_back.sorted(), draft)
  }
}

// Returns the positions of the numbers that lost their figures.
fn take_back(edit draft: Draft, faults: [Fault]) -> List<Size> {
  claim draft.is_version_of(old draft)
  claim draft.figure_count() == (old draft).figure_count() - result.size

  // Misread figures go first, since that mends most of the other faults too.
  var taken_back = List<Size>(), others = List<Fault>()
  for fault in faults {
    if fault is :misread(at) and draft.leave_in_words(at) {
      taken_back.push(at)
    } else {
      others.push(fault)
    }
  }

  for fault in others {
    if cause_of(fault, draft) is some(at) and draft.leave_in_words(at) { taken_back.push(at) }
  }

  taken_back
}

// Finds the figures that spoil some words near them, as "quarter of 150" loses its quarter.
fn cause_of(fault: Fault, draft: Draft) -> Size? {
  at = fault.position()
  if not faults_between(at, at, draft).has(fault) { return none }

  // A reader only looks one word back.
  for suspect in max(at - 1, 0)..=at + reach {
    if draft.has_figures(suspect) and not faults_between(at, at, draft, suspect).has(fault) {
      return suspect
    }
  }

  none
}

// Takes back all the figures in each passage of number words that has a fault. This is for a cause
// that's out of reach, as "20/2" is from the start of "twenty one-one-one-one-one-twenty-halves".
fn leave_passages(edit draft: Draft, faults: [Fault]) {
  claim draft.is_version_of(old draft)

  var faulty = Set<Int>()
  for fault in faults {
    faulty.add(fault.position())
    if fault is :extra_before(at) { faulty.add(at - 1) }
  }

  tokens = tokens_of(draft.text, draft.vocabulary)
  var first: Size = 0, has_fault = false
  for last in 0..draft.entries.size {
    has_fault = has_fault or faulty.has(last)
    if not ends_passage(last, draft, tokens) { continue }
    if has_fault {
      for at in first..=last { _ = draft.leave_in_words(at) }
    }

    first = last + 1
    has_fault = false
  }
}

// No reader looks past another word or a mark. There has to be a space too, or what's before the
// mark could decide what it means, as in "half$-20" and "1/2$-20".
fn ends_passage(at: Size, draft: Draft, tokens: Tokens) -> Bool {
  next = draft.entries.get(at + 1) else return true
  gap = Span { start: draft.entries[at].number.span.end, end: next.number.span.start }
  words = tokens.inside(gap)
  words.has(0, words.size(), word => word is :other_word | :boundary)
    and draft.text[gap.start..gap.end].chars.any(c => c.is_space())
}

// Returns the faults within reach of any of these numbers, which are in order.
fn faults_near(positions: [Size], draft: Draft) -> List<Fault> {
  require not positions.is_empty()

  var faults = List<Fault>(), first = positions[0]
  for index, at in positions {
    // Each excerpt runs for `reach + margin` on either side. Two that overlap are scanned as one.
    next = positions.get(index + 1)
    if next is some(later) and later - at <= 2 * (reach + margin) { continue }
    faults.append(faults_between(first - reach, at + reach, draft))
    first = next else break
  }

  faults
}

// Returns the faults from position `low` to `high`, by scanning those and their margins.
fn faults_between(low: Int, high: Int, draft: Draft, in_words: Int? = none) -> List<Fault> {
  require -reach <= low and high <= Size.largest() + reach

  // The margins stop at the ends of the text.
  end = (high + margin + 1).clamp(0, draft.entries.size)
  first = (low - margin).clamp(0, end)
  excerpt = draft.write(first, end, in_words)
  faults_of(excerpt, draft, first).filter(fault => low <= fault.position() <= high)
}

// Scans an excerpt that begins with the draft's number at `first`.
fn faults_of(excerpt: Excerpt, draft: Draft, first: Size) -> List<Fault> {
  require first + excerpt.spans.size <= draft.entries.size
  claim if result.is_empty() {
    are_same(
      scan(excerpt.rewritten.text, draft.mode, draft.vocabulary),
      draft.numbers()[first..first + excerpt.spans.size],
    )
  }

  found = scan(excerpt.rewritten.text, draft.mode, draft.vocabulary)
  var faults = List<Fault>(), next: Size = 0, was_misread = false
  for index, span in excerpt.spans {
    invariant if faults.is_empty() {
      not was_misread and are_same(found[..next], draft.numbers()[first..first + index])
    }

    at = first + index
    expected = next
    while found.get(next) is some(earlier) and earlier.span.end <= span.start { next += 1 }

    // What's left of a misread number is part of that fault.
    if next > expected and not was_misread { faults.push(:extra_before(at)) }
    was_misread = not (found.get(next) is some(number)
      and number.span == span
      and is_same(number, draft.entries[at].number))
    if was_misread { faults.push(:misread(at)) } else { next += 1 }
  }

  if next < found.size and not was_misread {
    faults.push(:extra_before(first + excerpt.spans.size))
  }

  faults
}

// Whether two scans found the same values in the same order, and the same digits in each string.
pub spec fn are_same(a: [Number], b: [Number]) -> Bool {
  a.size == b.size and every at in 0..a.size {
    a[at].value == b[at].value and digits_of(a[at]) == digits_of(b[at])
  }
}

spec fn digits_of(number: Number) -> [u8] {
  if number.kind is :digits(digits) { digits.bytes } else { [] }
}

// Figures may have another kind than their words, as "2,500" does for "two point five thousand".
fn is_same(a: Number, b: Number) -> Bool {
  match (a.kind, b.kind) {
    (:digits(_), _) | (_, :digits(_)) => a.kind == b.kind and a.value == b.value
    else => a.value == b.value
  }
}
