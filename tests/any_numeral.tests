// Compares the parser with a plain model of figures, on every short run of them. The proofs begin
// from the tokens, so they don't cover this.

import big { Integer, Nat }
import spoken { Fraction, scan }
import unicode
import ./helpers { extended, marked, value_alone }

fn digits_of(figures: Str) -> Text? {
  if figures.is_empty() or figures.bytes.any(byte => not byte.is_digit()) { none } else { figures }
}

// "1200" or "1,200", where every fourth character from the right is a comma.
fn whole_digits(figures: Str) -> Text? {
  if not figures.has(',') { return digits_of(figures) }
  for at, byte in figures.bytes {
    if (byte == ',') != ((figures.size - at) % 4 == 0) { return none }
  }

  if figures[0] is '0' | ',' { none } else { digits_of(figures.replace(",", "")) }
}

fn over(top: Str, bottom: Str) -> Fraction? {
  Fraction.of(try Integer.parse_decimal(top), try Nat.parse_decimal(bottom))
}

// Returns none unless the figures are just one number.
fn value_of(figures: Str) -> Fraction? {
  if figures.split('/').list() is [top, bottom] {
    return over(try whole_digits(top), try whole_digits(bottom))
  }

  if figures.split('.').list() is [whole, decimals] {
    before = if whole.is_empty() { "" } else { try whole_digits(whole) }
    return over(before + try digits_of(decimals), "1" + "0".repeat(decimals.size))
  }

  over(try whole_digits(figures), "1")
}

fn check(figures: Str) {
  expect (figures, value_alone(figures)) == (figures, value_of(figures))
  expect (figures, value_alone("-{figures}"))
    == (figures, value_of(figures).map(value => value.neg()))

  // The slash that Unicode has for fractions is as good as the plain one.
  expect (figures, value_alone(figures.replace("/", "\u{2044}"))) == (figures, value_of(figures))
}

const separators = ",./"
const marks = "03" + separators

test "any six figures are one number just when the model says so" {
  size = each(1..=6)
  for code in 0..marks.size.pow(size) {
    check(
      List.filled_by(size, at => "{Char(marks[code / marks.size.pow(at) % marks.size])}").join("")
    )
  }
}

type Run = Int where 0 <= it <= 1200
type Mark = Int where 0 <= it < separators.size

test "longer figures are one number just when the model says so" (
  first: Run,
  others: List<(Mark, Run)>,
) {
  width = each(1, 3)
  check(
    "{first}"
      + others.map(((mark, run)) => "{Char(separators[mark])}{run.zero_pad(width)}").join("")
  )
}

fn values(text: Str) -> Text { scan(text).map(number => "{number.value}").join(" ") }

test "no part of a figure with an exponent is read as a number" (whole: u32, power: u8) {
  figures = each("{whole}", "{whole}.25", ".{whole}")
  text = "{figures}{each("e", "E")}{each("", "+", "-", "−")}{power}"
  expect (text, values(text)) == (text, "")
}

test "no part of a figure with raised digits is read as a number" {
  figures = each("10", "007", "-1,200", "2.5", ".5", "-US$5", "3/4", "3\u{2044}4", "½", "2½", "1e5")
  sign = each("", "⁺", "⁻")
  mode = each(spoken.Mode.all)
  for digit in "⁰¹²³⁴⁵⁶⁷⁸⁹".chars {
    for more in ["", "³", "³5"] {
      text = "{figures}{sign}{digit}{more}"
      expect (text, scan(text, mode)) == (text, [])
    }
  }
}

// Every character below U+10000 that has this category.
fn marks_in(category: unicode.Category) -> List<Char> {
  List
    .filled_by(0x10000, code => Char.of(u32(code)))
    .filter_map(mark => mark)
    .filter(mark => unicode.category(mark) == category)
}

test "no mark that can stand before a number hides its sign or its point" {
  category = each(
    unicode.Category.currency_symbol, :math_symbol, :open_punctuation, :initial_punctuation,
    :format,
  )

  // "+-5" is plus or minus five, and "−.5" has a sign.
  for mark in marks_in(category).filter(mark => mark is not '+' | '−') {
    text = "at {mark}-5, {mark}.5 or {mark}-.5"
    expect (text, values(text)) == (text, "-5 1/2 -1/2")
  }
}

const amounts: List<Text> = ["7", "1,200", "0.8", ".5", "3/4", "½", "2½", "1 1/2", "$5", "US$2.50"]

test "each end of a range has the sign that was written, whatever its dash" {
  hyphens = ["-", "\u{2010}", "\u{2011}"]
  dash = each("-", "\u{2010}", "\u{2011}", "\u{2012}", "–", "–\u{2060}", " –", "—", "−")
  first_sign = each("", "-", "−", "minus ")
  sign = each("-", "\u{2010}", "\u{2011}", "−")

  // After figures with no sign, two hyphens are just one long dash.
  meant = if first_sign.is_empty() and hyphens.has(dash) and hyphens.has(sign) { "" } else { sign }
  for low in amounts {
    for high in amounts {
      text = "{first_sign}{low}{dash}{sign}{high}"
      expect (text, values(text)) == (text, values("{first_sign}{low} to {meant}{high}"))
    }
  }
}

test "an amount in any currency has the sign that was written, and no other" {
  for mark in marks_in(:currency_symbol) {
    text = "-{mark}5, minus {mark}.5, {mark}1-{mark}2, 3{mark}-4{mark}"
    expect (text, values(text)) == (text, "-5 -1/2 1 2 3 4")
  }
}

test "a sign reaches over up to three letters before any currency's symbol, and no more" {
  letters = each("A", "o", "US", "of", "Mex", "and", "May", "ДЕН", "USDC", "ДЕНА")
  for mark in marks_in(:currency_symbol) {
    unit = "{letters}{mark}"
    text = "-{unit}5, minus {unit}.5, (−{unit}½), {unit}1-{unit}2, non-{unit}3"
    expected = if letters.char_count() <= 3 { "-5 -1/2 -1/2 1 2 3" } else { "5 1/2 1/2 1 2 3" }
    expect (text, values(text)) == (text, expected)
  }
}

test "a sign never passes over a number word before a currency's symbol" {
  text = "{each("-", "minus ")}{each("six", "Ten")}$5"
  mode = each(spoken.Mode.all)
  expect scan(text, mode) == scan(text.replace("$", ";"), mode)
}

test "letters or raised digits after a mixed number hide all of it, and no other number" {
  whole = each("0", "7", "007", "1,200", "4294967296")
  before = each("", "-", "minus $", "3 million ", "2.5 ") + whole
  gap = each(" ", "-", "\n")
  part = each("1/2", "15\u{2044}16", "⅞", "4/4", "3/2")
  text = "{before}{gap}{part}{each("in", "X4", "µm", "'s", "²", "⁻¹")}"
  mode = each(spoken.Mode.all)

  // Without those, the last number may have the whole one in it. Then they both go.
  plain = scan("{before}{gap}{part}", mode)
  is_mixed = plain.last() is some(last) and last.span.start < before.size < last.span.end
  expect (text, scan(text, mode))
    == (text, if is_mixed { plain[..plain.size - 1] } else { scan(before, mode) })
}

type Follower = hundred | thousand | million | lakh | bn | five | people

// The words that "7" takes show which ones the skipped figures would have had.
test "skipped figures hide the scales that would multiply them, and no other word" (
  followers: List<Follower>,
  mode: spoken.Mode,
) {
  vocabulary = extended()
  gap = each(" ", "-", "\n", "-\n")
  var hidden = each("", "{gap}dozen"), rest = ""
  for follower in followers {
    word = gap + follower.name
    multiplies = rest.is_empty()
      and follower is not :five | :people
      and scan("7{hidden}{word}", vocabulary: vocabulary).size == 1
    if multiplies { hidden.add(word) } else { rest.add(word) }
  }

  for figures in [
    "R2.5", "-USD5", "B12", "R½", "R५", "1.2.3", "1,20,000", "1/0", "1e-5", "5k", "10²", "2½in",
    "½in", "an R1,200",
  ] {
    expect marked(figures + hidden + rest, mode, vocabulary)
      == figures + hidden + marked("word{rest}", mode, vocabulary).trim_prefix("word")
  }
}
