// Says a generated value in a generated style, and expects to read it back. The words and the
// arithmetic are this file's own. The proofs show that a reading is one that the words can have,
// and this shows that it's the one that was meant.

import big { Integer }
import spoken { Kind, parse, scan }
import ./helpers { extended, rewritten }

const cardinals: List<Text> = [
  "zero", "one", "two", "three", "four", "five", "six", "seven", "eight", "nine", "ten", "eleven",
  "twelve", "thirteen", "fourteen", "fifteen", "sixteen", "seventeen", "eighteen", "nineteen",
  "twenty", "thirty", "forty", "fifty", "sixty", "seventy", "eighty", "ninety",
]

const ordinals: List<Text> = [
  "zeroth", "first", "second", "third", "fourth", "fifth", "sixth", "seventh", "eighth", "ninth",
  "tenth", "eleventh", "twelfth", "thirteenth", "fourteenth", "fifteenth", "sixteenth",
  "seventeenth", "eighteenth", "nineteenth", "twentieth", "thirtieth", "fortieth", "fiftieth",
  "sixtieth", "seventieth", "eightieth", "ninetieth",
]

table Scale | size: Int {
  billion   | 1_000_000_000
  crore     | 10_000_000
  million   | 1_000_000
  lakh      | 100_000
  thousand  | 1000
  hundred   | 100
}

data Style { has_and: Bool, has_commas: Bool, has_hyphens: Bool, is_indian: Bool }

fn Style.scales(self) -> List<Scale> {
  if @is_indian {
    [:crore, :lakh, :thousand, :hundred]
  } else {
    [:billion, :million, :thousand, :hundred]
  }
}

fn Style.say(self, number: Int, last_words: [Text] = cardinals, is_count: Bool = false) -> Text {
  scale = @scales().first_where(each => each.size <= number) else {
    if number < 20 { return last_words[number] }
    if number % 10 == 0 { return last_words[18 + number / 10] }
    return cardinals[18 + number / 10]
      + (if @has_hyphens { "-" } else { " " })
      + last_words[number % 10]
  }

  head = "{@say(number / scale.size, is_count: true)} {scale.name}"
  rest = number % scale.size
  if rest == 0 {
    return if last_words == ordinals { "{head}th" } else { head }
  }

  joint = if rest < 100 and @has_and {
    " and "
  } else if rest >= 100 and @has_commas and not is_count {
    ", "
  } else {
    " "
  }

  head + joint + @say(rest, last_words, is_count)
}

type Digit = Int where 0 <= it <= 9
type Group = Int where 0 <= it <= 999
type TwoDigits = Int where 10 <= it <= 99
type Digits = List<Digit> where 1 <= it.size <= 6
type Groups = List<Group> where 1 <= it.size <= 3

fn number_of(groups: [Int], radix: Int) -> Int {
  var number = 0
  for group in groups { number = number * radix + group }
  number
}

// Some words, with the value top / bottom.
data Said { text: Text, top: i128, bottom: i128 = 1, kind: Kind }

type Denominator = Int where 2 <= it <= 99
data Ratio { seed: Group, bottom: Denominator }

// Always a proper fraction.
fn Ratio.top(self) -> Int { 1 + @seed % (@bottom - 1) }

fn Ratio.said(self) -> Said {
  tied = Style { has_and: false, has_commas: false, has_hyphens: true, is_indian: false }
  name = match (@bottom, @top()) {
    (2, _) => "half"
    (4, _) => "quarter"
    else => tied.say(@bottom, ordinals)
  }

  text = if @top() == 1 { "one {name}" } else { "{tied.say(@top())} {name}s" }
  Said { text, top: @top(), bottom: @bottom, kind: :fraction }
}

// What may follow a whole number.
type Tail = ratio(Ratio) | point(Digits) | point_tens(TwoDigits)

fn Tail.said(self, style: Style) -> Said {
  match self {
    :ratio(ratio) => Said { ..ratio.said(), text: "and {ratio.said().text}" }
    :point(digits) => {
      words =
        digits.map(digit => if digit == 0 and style.has_and { "oh" } else { cardinals[digit] })
      top = number_of(digits.map(digit => Int(digit)), 10)
      Said {
        text: "point {words.join(" ")}",
        top,
        bottom: Int(10).pow(digits.size),
        kind: :decimal,
      }
    }
    :point_tens(top) => Said { text: "point {style.say(top)}", top, bottom: 100, kind: :decimal }
  }
}

type Phrase =
  | cardinal(Groups)
  | ordinal(Groups)
  | ratio(Ratio)
  | ratio_of(Ratio, Scale)
  | mixed(Groups, Tail)
  | mixed_scaled(TwoDigits, Tail, Scale)
  | millions_and_mixed(Group, TwoDigits, Tail)
  | scores(TwoDigits, Digit)
  | figures(Groups)
  | figures_scaled(Groups, Digits, Scale)
  | figures_mixed(Group, Ratio)

fn whole_of(groups: Groups) -> Int { number_of(groups.map(group => Int(group)), 1000) }

fn Said.after(self, whole: Int, words: Str) -> Said {
  Said { ..self, text: "{words} {@text}", top: whole * @bottom + @top }
}

fn Said.times(self, scale: Scale, joint: Str = " ") -> Said {
  Said { ..self, text: "{@text}{joint}{scale.name}", top: @top * scale.size }
}

fn Style.figures(self, number: Int) -> Text {
  if @has_commas { number.with_commas() } else { "{number}" }
}

fn Phrase.said(self, style: Style) -> Said {
  match self {
    :cardinal(groups) => Said {
      text: style.say(whole_of(groups)),
      top: whole_of(groups),
      kind: :cardinal,
    }
    :ordinal(groups) => {
      // "Lakh" and "crore" are only added as cardinals, so there's no "lakhth".
      text = Style { ..style, is_indian: false }.say(whole_of(groups), ordinals)
      Said { text, top: whole_of(groups), kind: :ordinal }
    }
    :ratio(ratio) => ratio.said()
    :ratio_of(ratio, scale) => ratio.said().times(scale, " of a ")
    :mixed(groups, tail) => {
      words = style.say(whole_of(groups))
      var part = tail.said(style)

      // "A million and three quarters" has three quarters of the million.
      if tail is :ratio(ratio)
          and ratio.bottom <= 4
          and Scale.all.first_where(scale => words.ends_with(scale.name)) is some(last)
          and last.size >= 1_000_000 {
        part.top *= last.size
      }

      part.after(whole_of(groups), words)
    }
    // A decimal in words never counts hundreds, which decimals.tests checks.
    :mixed_scaled(whole, tail, :hundred) if tail is not :ratio(_) =>
      Phrase.mixed_scaled(whole, tail, :thousand).said(style)
    :mixed_scaled(whole, tail, scale) =>
      tail.said(style).after(whole, style.say(whole)).times(scale)
    :millions_and_mixed(millions, whole, tail) => {
      head = 1_000_000 * (1 + millions)
      Phrase.mixed_scaled(whole, tail, :thousand).said(style).after(head, style.say(head))
    }
    :scores(count, 0) => Said { text: "{style.say(count)} score", top: 20 * count, kind: :cardinal }
    :scores(count, rest) => Said {
      text: "{style.say(count)} score and {style.say(rest)}",
      top: 20 * count + rest,
      kind: :cardinal,
    }
    :figures(groups) => Said {
      text: style.figures(whole_of(groups)),
      top: whole_of(groups),
      kind: :cardinal,
    }
    :figures_scaled(groups, digits, scale) => {
      part = Tail.point(digits).said(style)
      text = "{style.figures(whole_of(groups))}.{digits.map(digit => "{digit}").join("")}"
      Said { ..part.after(whole_of(groups), ""), text }.times(
        scale,
        if style.has_hyphens { "" } else { " " },
      )
    }
    :figures_mixed(whole, ratio) =>
      Said { ..ratio.said(), text: "{ratio.top()}/{ratio.bottom}" }.after(whole, "{whole}")
  }
}

fn Said.is_found_as(self, number: spoken.Number) -> Bool {
  number.kind == @kind
    and number.value.numerator.mul(Integer.from_i128(@bottom))
      == number.value.denominator.to_integer().mul(Integer.from_i128(@top))
}

test "a phrase reads as the value that was said" (phrase: Phrase, style: Style, is_negative: Bool) {
  var said = phrase.said(style)
  if is_negative and said.kind != :ordinal {
    said = Said { ..said, text: "minus {said.text}", top: -said.top }
  }

  number = parse(said.text, vocabulary: extended())
  expect (said.text, said.is_found_as(number)) == (said.text, true)
}

test "a possessive doesn't cut a phrase short" (phrase: Phrase, style: Style) {
  said = phrase.said(style)

  // "One's" is a pronoun, and figures with a suffix are skipped, as "1990's" is.
  if said.text == "one" or said.text[0].is_digit() { return }

  text = said.text + each("'s", "’S")
  expect (text, scan(text, vocabulary: extended()) is [only] and said.is_found_as(only))
    == (text, true)
}

test "phrases in running text are found one by one" (phrases: List<Phrase>, style: Style) {
  gap = each(" then ", "; ", ".\n\n")
  all = phrases.map(phrase => phrase.said(style))
  text = all.map(said => said.text).join(gap)
  found = scan(text, vocabulary: extended())
  expect found.map(number => copy text[number.span.start..number.span.end])
    == all.map(said => said.text)
  for at, number in found { expect all[at].is_found_as(number) }
}

test "a fraction with a scale of its own isn't added to some thousands" (
  count: Group,
  ratio: Ratio,
  style: Style,
) {
  first = Phrase.cardinal([1 + count % 999, 0]).said(style)
  part = ratio.said()
  with_a = if part.text.strip_prefix("one ") is some(name) { "a {name}" } else { part.text }
  words = each(part.text, with_a, "{ratio.top()}/{ratio.bottom}")
  second = Said { ..part, text: words }.times(each(Scale.million, :billion), each(" ", " of a "))
  text = "between {first.text} and {second.text}"
  found = scan(text, vocabulary: extended())
  expect (text, found is [low, high] and first.is_found_as(low) and second.is_found_as(high))
    == (text, true)
}

test "both ends of a range from some hundreds are found" (
  count: Digit,
  phrase: Phrase,
  style: Style,
) {
  first = Phrase.cardinal([100 * max(count, 1)]).said(style)
  second = phrase.said(style)

  // A smaller number is added to the hundreds, and so is the "two thirds" of "two thirds of a".
  if second.top <= first.top * second.bottom or phrase is :ratio_of(_, _) { return }

  text = "between {first.text} and {second.text}"
  found = scan(text, vocabulary: extended())
  expect (text, found is [low, high] and first.is_found_as(low) and second.is_found_as(high))
    == (text, true)
}

test "a fraction of a longer number leaves that number whole" (
  ratio: Ratio,
  rest: TwoDigits,
  style: Style,
) {
  first = ratio.said()
  groups: Groups = each([100 + rest], [100 + rest, 0], [1, 100 + rest], [1, rest, rest])
  second = Phrase.cardinal(groups).said(style)
  text = "{first.text} of a {second.text.trim_prefix("one ")}"
  found = scan(text, vocabulary: extended())
  expect (text, found is [part, whole] and first.is_found_as(part) and second.is_found_as(whole))
    == (text, true)
}

test "no phrase takes the numerator of a hyphenated fraction after it" (
  phrase: Phrase,
  style: Style,
) {
  said = phrase.said(style)
  (fraction, value) = each(("two-thirds", "2/3"), ("one-half", "1/2"), ("nine-tenths", "9/10"))
  text = "{said.text} {fraction}"
  found = scan(text, vocabulary: extended())
  expect (text, found is [first, second] and said.is_found_as(first) and "{second.value}" == value)
    == (text, true)
}

// The digits after the point, or the fraction, as they were said.
fn Tail.figures(self) -> Text {
  match self {
    :ratio(ratio) => " {ratio.top()}/{ratio.bottom}"
    :point(digits) => ".{digits.map(digit => "{digit}").join("")}"
    :point_tens(top) => ".{top}"
  }
}

// Returns the value by long division, or the words if it's a fraction that doesn't come out whole.
fn Said.multiplied_out(self) -> Text {
  var rest = @top % @bottom, figures = Int(@top / @bottom).with_commas()
  if rest == 0 { return figures }
  if @kind == :fraction { return @text }
  figures.add(".")
  while rest != 0 {
    figures.add("{10 * rest / @bottom}")
    rest = 10 * rest % @bottom
  }

  figures
}

// What the phrase should be rewritten as, with a limit of zero.
fn Phrase.in_figures(self, style: Style) -> Text {
  said = @said(style)
  large = Scale.all.filter(scale => scale.size > 100)
  kept = large.first_where(scale => {
    scale.size >= 1_000_000
      and said.text.ends_with(scale.name)
      and large.sum(other => said.text.count(other.name)) == 1
  })

  match self {
    :cardinal(groups) if kept is some(scale) =>
      "{(whole_of(groups) / scale.size).with_commas()} {scale.name}"
    :ordinal(_) => said.multiplied_out() + said.text.last_bytes(2)
    :ratio(ratio) => Tail.ratio(ratio).figures().trim()
    :mixed(groups, tail) => {
      part = tail.said(style)
      is_plain_sum = said.top == whole_of(groups) * part.bottom + part.top
      if is_plain_sum {
        whole_of(groups).with_commas() + tail.figures()
      } else {
        said.multiplied_out()
      }
    }
    :mixed_scaled(whole, tail, scale) if kept is not none and said.kind == :decimal =>
      "{whole}{tail.figures()} {scale.name}"
    :cardinal(_) | :ratio_of(_, _) | :mixed_scaled(_, _, _) | :millions_and_mixed(_, _, _) =>
      said.multiplied_out()
    :scores(_, _) | :figures(_) | :figures_scaled(_, _, _) | :figures_mixed(_, _) => said.text
  }
}

test "a phrase is rewritten as the figures that were meant" (phrase: Phrase, style: Style) {
  sign = each("", "Minus ")
  text = "({sign}{phrase.said(style).text})"
  expect (text, rewritten(text, limit: 0)) == (text, "({sign}{phrase.in_figures(style)})")
}

type Century = Int where 15 <= it <= 20
type InCentury = Int where 0 <= it <= 99
type Day = Int where 1 <= it <= 31

fn Style.year(self, century: Century, rest: InCentury) -> Text {
  last = if rest == 0 { "hundred" } else if rest < 10 { "oh {@say(rest)}" } else { @say(rest) }
  "{@say(century)} {last}"
}

test "a list of years is read year by year" (years: List<(Century, InCentury)>, style: Style) {
  text = years.map(((century, rest)) => style.year(century, rest)).join(each(", ", " to "))
  expect scan(text, :year).map(number => (number.value.to_int(), number.kind))
    == years.map(((century, rest)) => (some(100 * century + rest), Kind.year))
}

test "a day before a year stays apart from it" (
  day: Day,
  century: Century,
  rest: InCentury,
  style: Style,
) {
  found = scan("June {style.say(day)} {style.year(century, rest)}", :year)
  expect found.map(number => number.value.to_int()) == [some(day), some(100 * century + rest)]
}
