# spoken

A Stet package that reads English numbers into exact fractions of any size, and decides where one
spoken number ends and the next begins. It reads "two hundred and five", "twenty-first", "three and
a half thousand" and "2.5 million", and it spells whole numbers too, in the American or the British
style. It can also rewrite a text, with its spoken numbers in figures.

Add it to a program with `stet add PATH/TO/THIS/FOLDER local/spoken`. It needs no permissions.

```stet
import local/spoken { Vocabulary }

fn main() {
  number = spoken.parse("three and a half thousand")
  Console.print("{number.value} {number.kind}")  // 3500 fraction

  text = "between one hundred and two hundred, or two thirds"
  for found in spoken.scan(text) {
    // one hundred = 100, then two hundred = 200, then two thirds = 2/3
    Console.print("{text[found.span.start..found.span.end]} = {found.value}")
  }

  Console.print("{spoken.parse("nineteen eighty-four", :year).value}")  // 1984
  if spoken.parse("double oh seven", :digits).kind is :digits(digits) {
    Console.print(digits)  // 007
  }

  var vocabulary = Vocabulary.english()
  vocabulary.add("lakh", :scale(5))
  Console.print("{spoken.parse("2.5 lakh", vocabulary: vocabulary).value}")  // 250000

  Console.print(spoken.spell(-205))  // minus two hundred five
  Console.print(spoken.spell(2005, :british))  // two thousand and five
  Console.print(spoken.rewrite("two hundred and five people").text)  // 205 people
}
```

The demo lists the numbers on its standard input, and takes a mode as its argument. After `rewrite`,
it prints the text with its numbers in figures, and takes a mode, a limit or both:

    stet build demo/main.stet -o tmp/demo
    echo "Four score and seven years before nineteen oh five" | tmp/demo year
    echo "Five came in nineteen oh five" | tmp/demo rewrite year 0

## Calls

| Call | What it does |
|-|-|
| `parse(text, mode, vocabulary)` | Reads a text that is exactly one number. Otherwise it fails with `:no_number`, `:second_number(span)` or `:extra_text(span)`. |
| `scan(text, mode, vocabulary)` | Lists the numbers in running text. |
| `rewrite(text, mode, vocabulary, limit)` | Writes the numbers that `scan` finds in figures. It returns the new `text` and its `changes`. |
| `spell(number, style)` | Spells an Int, in the `:american` style, which is the default, or the `:british`. |
| `spell_big(number, style)` | Spells a `big.Integer` of up to 66 digits, and fails for a larger one. |
| `vocabulary.add(word, definition)` | Adds a word as `:cardinal(n)`, `:ordinal(n)`, `:scale(exponent)`, `:group(size)` or `:same_as("word")`. It fails if the word already means something else, is a scale above 10^1000, or is one of those below. |

**Some words can't be added,** and fail with `:not_a_word`. Those are any that begin with a digit
from 0 to 9, such as "2k", and any with a space, a hyphen or a symbol, such as "baker's dozen" or
"%". Nor can a word with a spacing vowel sign or a zero-width joiner, which rules out many in Indian
scripts, such as "लाख", "करोड़", "লাখ" and "கோடி". "एक", "万" and "zwölf" can be added.

The mode, the vocabulary and the style are optional. A `Number` has three fields:

- `value` is a `Fraction` in lowest terms, with `numerator`, `denominator`, `to_int()` and
  `to_float()`.
- `kind` is how it was said: `:cardinal`, `:ordinal`, `:fraction`, `:decimal`, `:year` or
  `:digits(text)`. So "2.5 million" is a decimal, though its value is whole.
- `span` is where it was said, in bytes.

| Text | `:ordinary`, the default | `:year` | `:digits` |
|-|-|-|-|
| five six | 5, 6 | 5, 6 | "56" |
| nineteen eighty-four | 19, 84 | 1984 | "1984" |
| twenty oh five | 20, 5 | 2005 | "2005" |
| oh oh seven | 7 | 7 | "007" |
| half a dozen | 6 | 6 | nothing |

`scan` looks at number words and their neighbors, and not at what a sentence means, so it finds a 1
in "no one". [NOTES.md](NOTES.md) says how it settles phrases that could be read in two ways.

It scans about 20 MB of prose a second. Time grows in step with the text, except within one very
long number: a decimal of 100,000 digits takes 0.1 s, and one of a million takes 9 s, or up to a
minute with other number words around it, and half as long again at the end of a range. Memory is
about 20 times the size of the text for prose with many numbers, and up to 180 times for a text such
as "1,1,1". Each use of an added scale can also stand for up to 1,000 digits. So limit the size of a
text that you don't trust.

## Spelling in the British style

`:british` adds "and" to the American words, and changes nothing else.

| Number | `:british` |
|-|-|
| 205 | two hundred and five |
| 1,000,040 | one million and forty |
| 1,203,000 | one million two hundred and three thousand |
| 203,000 | two hundred three thousand |
| 123,456 | one hundred twenty-three thousand four hundred and fifty-six |

**No "and" comes before a number's first scale of a thousand or more,** as the last two show, though
people would write one there. A spelled number has to be found whole after "between", and `scan`
reads "between two hundred and three thousand" as 200 and 3,000.

## Writing numbers in figures

```stet
text = "No one saw two hundred and five guests, minus twelve."
new = spoken.rewrite(text)
Console.print(new.text)  // No one saw 205 guests, minus 12.

// The changes are in order, and each has its span in both texts. This undoes the first.
change = new.changes[0]
words = text[change.old_span.start..change.old_span.end]
Console.print(new.text[..change.new_span.start] + words + new.text[change.new_span.end..])

Console.print(spoken.rewrite("two and a half cups", limit: 0).text)  // 2 1/2 cups
```

**A misreading is written just as it's read.** So "a thirty-second ad" becomes "a 32nd ad", and the
misreadings below end up in the text too, unless they stay in words. Let a person see the changes.

| Words | Figures |
|-|-|
| twelve hundred; the twenty-first | 1,200; the 21st |
| point five zero; twelve and two fourths | 0.50; 12 2/4 |
| two point five million; three and a half thousand | 2.5 million; 3,500 |
| nineteen eighty-four (`:year`) | 1984 |
| double oh seven (`:digits`) | 007 |

These stay as they are. [NOTES.md](NOTES.md) has the exact rules.

| Text | Why |
|-|-|
| no one; half the time | A cardinal, an ordinal or a fraction is below the limit, which is ten unless you give another. |
| 2.5 thousand; two dozen; a few hundred | It has a figure or a group, or its scale has no count. |
| a third of a million | It's a fraction of a scale, and doesn't come out whole. |
| ten thirty; ten oh five; the nineteen eighties | It may be a time, a year or a decade. |
| twenty to thirty thousand | The two may share the scale. |
| twenty five-dollar bills | The last word may go with the noun. |
| twelve/twenty; -fifteen | The figures would be read as another number. |

Rewriting prose takes about four times as long as scanning it, and nearly twice the memory. Its time
grows in step with the text, as a scan's does. The slowest text that was tried, in which each number
that stays makes the next one stay, took about a second for each megabyte. One very long number is
read at least twice, and more often if a number near it has to be put back in words.

## Misreadings that you may meet

The words alone can't settle most of these, and nothing warns of them.

| Text | What's found | Why |
|-|-|-|
| between about five hundred and one thousand | 501,000 | A range is only cut straight after "between". |
| shared between two hundred and fifty thousand people | 200, 50,000 | It looks like a range. |
| between five hundred and one thousand and ten thousand more | 501,000, 10,000 | With "and" and a number after it, it isn't cut. |
| between ten and a quarter of a million | 10¼, 1,000,000 | A range is only cut after "hundred". |
| between five hundred and a quarter of a million | 500¼, 1,000,000 | The quarter is smaller than the 500. |
| in June twenty twenty fifty people came (`:year`) | 20, 2050 | It looks like a day and a year. |
| Sept. twenty nineteen eighty-four (`:year`) | 2019, 84 | A day needs a month's full name straight before it. |
| June twenty two thousand five (`:year`) | 22,005 | A day only stands apart from a paired year. |
| half a hundred and fifty | 50, 50 | A fraction only stands alone before "of". |
| half of a million and fifty | 500,000, 50 | An "and" after thousand or more ends a fraction's scale. |
| we sold a million and two thirds came back | 1,666,666⅔ | The thirds are taken as parts of the million. |
| a million and five tenths | 1,000,000½ | Only halves, thirds and quarters are parts of it. |
| a million and 3/4 | 1,000,000¾ | They have to be in words. |
| a thousand and three quarters | 1,000¾ | Only "a half" and "a quarter" are parts of a thousand. |
| two hundred and five thousandths | 0.205 | The "and" is taken to be in the numerator. |
| one hundredth as large | 100th | It's an ordinal unless it has a hyphen or "of" follows. |
| a third more | 3rd | It looks like "a third party". |
| twenty five-dollar bills | 25 | A hyphen to a noun doesn't split a number. |
| ten minus five | 10, -5 | "Minus" is always a sign. |
| five millions | 5 | "Millions" isn't a number word. |
| sixteen, with a line that ends after "six-" | 6 | A broken word isn't joined up. |
| 3,14 | 3, 14 | A comma isn't a decimal point. |
| 1 000 | 1, "000" | A space doesn't group digits. |
| -USD 5 | 5 | A sign only reaches over letters that are joined to a symbol. |
| 1 and 1/2in | 1 | Only figures that stand side by side are skipped together. |
| 3 × 10² | 3 | Only the figures with the raised digits are skipped. |
| minus five (`:digits`) | "5" | A string of digits has no sign. |
| two thousand nineteen million | 2,000, 19,000,000 | A scale's count is split if it's 1 to 19 above a round thousand. |
| one thousand and fifty million | 1,000, 50,000,000 | It's also split at an "and" after thousand or more. |
| between one hundred and fifty thousand pounds and two hundred thousand pounds | 100, 50,000, 200,000 | The unit hides the range's second end. |
| between 0 and 1/2 | 1/2 | It looks like a mixed number. |
| in two thousand nineteen and two thirds of stores (`:year`) | 2019⅔ | Only a paired year ends before "and". |
| 1 million, 500 thousand and 250 thousand | 1,500,000, 250,000 | A falling list looks like one number. |
| "twenty" and "five" on two lines | 25 | A number carries on over one line break. |
| twenty thousand-two hundred fifty thousand | 20,200, 50,000 | A hyphen doesn't settle a cut. |
| ten–twenty thousand | 10, 20,000 | A scale isn't shared. It's rewritten as "10–20,000", since no "to", "or" or "and" joins the two. |
| twenty, thirty or forty thousand | 20, 30, 40,000 | Only the last two stay in words, so the first is rewritten as "20". |
| fifteen or twenty dozen | 15, 240 | A dozen isn't shared either, and the first is rewritten as "15". |
| two hundred first editions | 201st | An ordinal joins the number before it. |
| fifty one-tenth ounce coins | 51, 10th | The "one" of "one-tenth" or "one-third" joins a round number. |
| one hundred and one-thousandth | 1/101,000 | The whole ordinal is taken as a denominator. |
| ten dollars a thousand | 10, 1,000 | An "a" that means "per" is read as one, and a rewrite loses it. |
| at one point 1,200 people | 1.12 | Figures after "point" are a decimal's places. |
| zero point three seventy-five | 0.3, 75 | Places are single digits or one number below 100, and not both. |
| two point five thousandths | 2.5 | A decimal isn't a numerator. |
| an HIV-negative 25-year-old | -25 | "Negative" is always a sign. |
| -$ 5 | 5 | A sign doesn't reach over a space after the symbol. |
| 1·5 million | 1, 5,000,000 | Figures are split at a mark that isn't known there. |
| one-third (`:digits`) | "1" | It looks like a digit and an ordinal. |
| half a million (`:digits`) | "1000000" | The fraction gives no digits, but "a million" does. |
| oh, two, oh, seven (`:digits`) | "2", "7" | A comma ends a string, and "oh" by itself isn't a digit. |
| one eight hundred twenty two forty four (`:digits`) | "182244" | Hundreds only keep their zeros before single digits. |

The rules for decimals, lists, ranges and skipped figures each have their limits too.

| Text | What's found | Why |
|-|-|-|
| two point five hundred | 2, 500 | The count of a "hundred" begins the next number. |
| twelve point one hundred twenty-five | 12, 125 | That holds even if the hundreds were meant as places. |
| ninety-eight point twenty one hundred | 98, 2,100 | All of "twenty one" is the count. |
| at one point two thousand people | 1,200 | A larger scale multiplies the decimal. |
| twelve thousand, five hundred and fifteen thousand | 12,000, 515,000 | The comma settles the cut, and so would a line that wraps there. |
| "fifty thousand" and "two hundred million" on two lines | 50,200,000,000 | A line break only cuts words that can't be one number. |
| between fifty thousand, one hundred and fifty thousand | 50,100, 50,000 | A comma doesn't settle the cut straight after "between". |
| nine hundred and twenty five hundred | 920, 500 | With no "between" or hyphen, size decides, and not the "and". |
| nine hundred and twenty one hundred and ten | 900, 2,110 | Those are closer in size than 920 and 110. |
| 10--5 | 10, 5 | Two hyphens are a dash and a sign only after negative figures. |
| -10%--5% | -10, 5 | They have to come straight after those figures. |
| R2 million five hundred thousand | 500,000 | Only the scales straight after skipped figures are skipped. |
| the B12 hundred-day trial | nothing | It looks like "R3 hundred". |

## What's proved

These hold for every text and every vocabulary.

- **Spelled numbers read back.** `parse` reads the text from `spell` or `spell_big` as exactly that
  number. That holds in both styles and every mode, except for a negative number in `:digits`, which
  has no signs. In both styles, `spell_big` refuses just the numbers of more than 66 digits.
- **The styles differ only by "and".** With every "and" taken out, a number's British spelling is
  exactly its American one, which has none. Where the "and"s go is only tested.
- **A number has the value of its words.** Each number from `scan` or `parse` has a value and a kind
  that its words can have, by a grammar that's written apart from the parser. That covers cardinals,
  ordinals, fractions, decimals, scales, dozens, signs, years and strings of digits. If the words
  can be read in two ways, the choice is only tested.
- **Words that can't form one number aren't added.** No cardinal or ordinal contains "five six",
  "twenty twelve" or "five and six". Only something smaller is added to a scale or a dozen, as in
  "two hundred five". Keeping two numbers apart when the second has a scale is only tested: the
  proofs would let "five hundred thousand and one million" be read as 500,001 million.
- **Digits are kept.** A string has the digits of its words in order, with any leading zeros, and
  its value is that of those digits. In `:digits`, a text of nothing but single digits and numerals
  is one string that has them all.
- **`parse` takes one number and nothing else.** It succeeds just when `scan` finds one number with
  only whitespace around it, and returns that number.
- **Fractions are exact and in lowest terms,** so `==` compares their values. That covers making,
  adding, multiplying and negating them, `is_whole` and `to_int`.
- **`scan` and `parse` always end, and nothing that reads or spells a number panics,** given enough
  memory and stack. Spans are in order, never overlap, and hold whole characters of the text.
- **A rewrite can be undone.** Each change lies within the span of one number that `scan` finds. All
  else is kept byte for byte, so undoing the changes, from last to first, gives back the old text.
- **Rewriting never changes a number, as `scan` reads it.** That's checked on every call: `rewrite`
  scans its new text, and only returns one that has the same values in the same order, and the same
  digits in each string. If it can't find one in three tries, it returns the old text with no
  changes. No text is known to cause that. The check can't catch a misreading of the old text.
- **`rewrite` always ends, and never panics,** given enough memory and stack.
- **An added word is stored with the meaning that it was given,** and every known word keeps its
  own. A refused word changes nothing. Finding an added word in a text is only tested.

Only a spelled number is proved to be read correctly from the text itself. For any other text, the
proofs take on trust how it was split into words, what each word means, and what figures such as 2.5
are worth. They also say nothing of the words outside a number's span, so they wouldn't notice a
number that was missed, was cut in the wrong place, or lost its sign.

The proofs assume the claims of `big`, `unicode` and std. The claims are in
[spoken.stet](spoken.stet) and [proved.stet](proved.stet), or beside the code in src/. The grammar is
in src/whole_grammar.stet, src/grammar.stet and src/digit_grammar.stet.

## What's only tested

- Splitting any other text into words, and what each word means. That includes the English
  spellings, punctuation, whether a dash is a sign, which figures and scales are skipped, and the
  values of figures such as 1,200, 2.5 and 3/4, which are compared with a plain model.
- That a number is found at all, apart from the two kinds of text above, and that it takes all of
  its words. Generated phrases of each kind have to read as the value that was said, and random
  texts may not lose a cardinal.
- Which reading is chosen when words could be read in two ways, and where one number ends and the
  next begins. That includes the cuts in a list, between a decimal and some hundreds, and after
  "between", a month or "of". It also includes that they drop no word, and that a spelled number is
  found whole after "between".
- Which scales may follow each other in one number, as in "two thousand five hundred million".
- Where the British style puts "and". A speller that added none would meet the proofs. So its text is
  compared with a plain model, which adds the last "and", and each earlier one that leaves the number
  whole after "between". That a British spelling is found whole there is only tested too.
- Which numbers are rewritten, and the form of their figures. A `rewrite` that changed nothing would
  meet the proofs. So generated phrases have to become the figures that were meant, and a random
  sentence has to be rewritten as it would be alone.
- How long a scan or a rewrite takes, which scripts try on texts of about a megabyte.
- `to_float`, and the text of a printed value.
- That the two Stet examples above run, and that every public call and type can be used.
  `stet test --scripts` checks both inside the project.
- That another program can add the package and do the same. That can take over a minute, so
  `stet test --scripts` leaves it out. To check it, run `slow/another_program.sh` from this folder.
