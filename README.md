# spoken

A Stet package that reads English numbers into exact fractions of any size, and decides where one
spoken number ends and the next begins. It reads "two hundred and five", "twenty-first", "three and
a half thousand" and "2.5 million", and it spells whole numbers too.

Add it to a program with `stet add PATH/TO/THIS/FOLDER local/spoken`.

```stet
import local/spoken { Vocabulary }

fn main() {
  number = spoken.parse("three and a half thousand")
  Console.print("{number.value} {number.kind}")  // 3500 fraction

  text = "between one hundred and two hundred, or two thirds"
  for found in spoken.scan(text) {
    // one hundred = 100, then two hundred = 200, then two thirds = 2/3
    Console.print("{text[found.span.start..found.span.end]} = {found.value}")
  }

  Console.print("{spoken.parse("nineteen eighty-four", :year).value}")  // 1984
  if spoken.parse("double oh seven", :digits).kind is :digits(digits) {
    Console.print(digits)  // 007
  }

  var vocabulary = Vocabulary.english()
  vocabulary.add("lakh", :scale(5))
  Console.print("{spoken.parse("2.5 lakh", vocabulary: vocabulary).value}")  // 250000

  Console.print(spoken.spell(-205))  // minus two hundred five
}
```

The demo lists the numbers on its standard input, and takes a mode as its argument:

    stet build demo/main.stet -o tmp/demo
    echo "Four score and seven years before nineteen oh five" | tmp/demo year

## Calls

| Call | What it does |
|-|-|
| `parse(text, mode, vocabulary)` | Reads a text that is exactly one number. Otherwise it fails with `:no_number`, `:second_number(span)` or `:extra_text(span)`. |
| `scan(text, mode, vocabulary)` | Lists the numbers in running text. |
| `spell(number)` | Spells an Int. |
| `spell_big(number)` | Spells a `big.Integer` of up to 66 digits, and fails for a larger one. |
| `vocabulary.add(word, definition)` | Adds a word as `:cardinal(n)`, `:ordinal(n)`, `:scale(exponent)`, `:group(size)` or `:same_as("word")`. It fails if the word already means something else, or is a scale above 10^1000. |

The mode and the vocabulary are optional. A `Number` has three fields:

- `value` is a `Fraction` in lowest terms, with `numerator`, `denominator`, `to_int()` and
  `to_float()`.
- `kind` is how it was said: `:cardinal`, `:ordinal`, `:fraction`, `:decimal`, `:year` or
  `:digits(text)`. So "2.5 million" is a decimal, though its value is whole.
- `span` is where it was said, in bytes.

| Text | `:ordinary`, the default | `:year` | `:digits` |
|-|-|-|-|
| five six | 5, 6 | 5, 6 | "56" |
| nineteen eighty-four | 19, 84 | 1984 | "1984" |
| twenty oh five | 20, 5 | 2005 | "2005" |
| oh oh seven | 7 | 7 | "007" |
| half a dozen | 6 | 6 | nothing |

`scan` looks at number words and their neighbors, and not at what a sentence means, so it finds a 1
in "no one". [NOTES.md](NOTES.md) says how it settles phrases that could be read in two ways.

It scans about 20 MB of prose a second. Time grows in step with the text, except within one very
long number: a decimal of 100,000 digits takes 0.3 s, and one of a million takes 20 s. Memory is
about 20 times the size of the text for prose with many numbers, and up to 180 times for a text such
as "1,1,1". So limit the size of a text that you don't trust.

## What's proved

- Two words below a hundred are next to each other in one whole number only as in "twenty five". So
  "five six" and "twenty twelve" are never added. Looking the words up, and then finding them as two
  numbers, is only tested.
- A scan always ends. Its spans are in order, never overlap, and hold whole characters of the text.
- No index, slice or sum in the package can go out of range.
- Adding a word to a vocabulary leaves every known word's meaning as it was, and a refused word
  changes nothing.

Making, adding and multiplying fractions is exact. That's proved, given a check on every call that
reducing a fraction leaves no remainder. A few other assumptions, such as that a numeral's digits can
be parsed, are checked on every call too.

## What's only tested

- Spelled numbers read back. The tests try every number up to 20,000, every group of three digits at
  every scale, every pair of scales, and random numbers of up to 66 digits.
- Which words make up a number, and its value and kind. Whole numbers are compared with a separate
  grammar, and in each mode a number's own words have to read as the same number.
- Digit strings keep every digit, including leading zeros.
- Fractions are in lowest terms.
