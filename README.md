# spoken

This is a Stet package for dictation and document tools. It reads English numbers such as "two
hundred and five", "twenty-first", "three and a half thousand" and "2.5 million" into exact values
of any size, and decides where one spoken number ends and the next begins. It can also rewrite a
text with its spoken numbers in figures, and spell whole numbers in the American or the British
style.

After the basics, this page says [what's proved](#whats-proved) and
[what's only tested](#whats-only-tested), and it ends with the [misreadings](#misreadings) that you
may meet.

## Getting started

Add the package to a program with `stet add PATH/TO/THIS/FOLDER local/spoken`. It needs no
permissions. Then put this in the program's src/main.stet, and run it with `stet run`.

```stet
import local/spoken { Vocabulary }

fn main() {
  // Read a text that is one number.
  number = spoken.parse("three and a half thousand")
  Console.print("{number.value} {number.kind}")

  // Find the numbers in running text.
  text = "between one hundred and two hundred, or two thirds"
  for found in spoken.scan(text) {
    Console.print("{text[found.span.start..found.span.end]} = {found.value}")
  }

  // Ask for a year, or for a string of digits.
  Console.print("{spoken.parse("nineteen eighty-four", :year).value}")
  if spoken.parse("double oh seven", :digits).kind is :digits(digits) { Console.print(digits) }

  // Add a word of your own.
  var vocabulary = Vocabulary.english()
  vocabulary.add("lakh", :scale(5))
  Console.print("{spoken.parse("2.5 lakh", vocabulary: vocabulary).value}")

  // Turn numbers into words, and words into figures.
  Console.print(spoken.spell(-205))
  Console.print(spoken.spell(2005, :british))
  Console.print(spoken.rewrite("two hundred and five people").text)
}
```

It prints this:

```text
3500 fraction
one hundred = 100
two hundred = 200
two thirds = 2/3
1984
007
250000
minus two hundred five
two thousand and five
205 people
```

To try the package without writing a program, build its demo by running
`stet build demo/main.stet -o tmp/demo` in this folder. The demo lists the numbers on its standard
input, and takes a mode as its argument. After `rewrite`, it prints the text with its numbers in
figures, and takes a mode, a limit or both. It adds "lakh" and "score" to the English words.

```console
$ echo "Two hundred and five came, and five six left" | tmp/demo
Two hundred and five = 205 (cardinal)
five = 5 (cardinal)
six = 6 (cardinal)
$ echo "Four score and seven years before nineteen oh five" | tmp/demo year
Four score and seven = 87 (cardinal)
nineteen oh five = 1905 (year)
$ echo "Five came in nineteen oh five" | tmp/demo rewrite year 0
5 came in 1905
```

## Reading numbers

`parse` returns a `Number`, and `scan` returns a list of them. A `Number` has three fields:

- `value` is a `Fraction` in lowest terms, with `numerator`, `denominator`, `to_int()` and
  `to_float()`.
- `kind` is how it was said: `:cardinal`, `:ordinal`, `:fraction`, `:decimal`, `:year` or
  `:digits(text)`. So "2.5 million" is a decimal, though its value is whole.
- `span` is where it was said, in bytes.

The mode says what you expect the text to have.

| Text | `:ordinary`, the default | `:year` | `:digits` |
|-|-|-|-|
| five six | 5, 6 | 5, 6 | "56" |
| nineteen eighty-four | 19, 84 | 1984 | "1984" |
| twenty oh five | 20, 5 | 2005 | "2005" |
| oh oh seven | 7 | 7 | "007" |
| half a dozen | 6 | 6 | nothing |

`scan` looks at number words and their neighbors, and not at what a sentence means, so it finds a 1
in "no one". [NOTES.md](NOTES.md) says how it settles phrases that could be read in two ways.

## Calls

The mode, the vocabulary, the limit and the style are optional.

| Call | What it does |
|-|-|
| `parse(text, mode, vocabulary)` | It reads a text that is exactly one number. Otherwise it fails with `:no_number`, `:second_number(span)` or `:extra_text(span)`. |
| `scan(text, mode, vocabulary)` | It lists the numbers in running text. |
| `rewrite(text, mode, vocabulary, limit)` | It writes the numbers that `scan` finds in figures, and returns the new `text` and its `changes`. |
| `spell(number, style)` | It spells an Int, in the `:american` style, which is the default, or the `:british`. |
| `spell_big(number, style)` | It spells a `big.Integer` of up to 66 digits, and fails for a larger one. |
| `vocabulary.add(word, definition)` | It adds a word to a vocabulary, such as the one from `Vocabulary.english()`. |

## Writing numbers in figures

`rewrite` returns each change along with the new text, so that a person can check it or undo it.

```stet
import local/spoken

fn main() {
  text = "No one saw two hundred and five guests, minus twelve."
  new = spoken.rewrite(text)
  Console.print(new.text)

  // The changes are in order, and each has its span in both texts. This undoes the first.
  change = new.changes[0]
  words = text[change.old_span.start..change.old_span.end]
  Console.print(new.text[..change.new_span.start] + words + new.text[change.new_span.end..])

  // With a limit of 0, small numbers are rewritten too.
  Console.print(spoken.rewrite("two and a half cups", limit: 0).text)
}
```

It prints this:

```text
No one saw 205 guests, minus 12.
No one saw two hundred and five guests, minus 12.
2 1/2 cups
```

**A misreading is written just as it's read.** So "a thirty-second ad" becomes "a 32nd ad", and the
misreadings below end up in the text too, unless they stay in words. Let a person see the changes.

Figures take these forms.

| Words | Figures |
|-|-|
| twelve hundred; the twenty-first | 1,200; the 21st |
| point five zero; twelve and two fourths | 0.50; 12 2/4 |
| two point five million; three and a half thousand | 2.5 million; 3,500 |
| nineteen eighty-four (`:year`) | 1984 |
| double oh seven (`:digits`) | 007 |

The numbers below stay as they are. [NOTES.md](NOTES.md) has the exact rules.

| Text | Why |
|-|-|
| no one; half the time | A cardinal, an ordinal or a fraction is below the limit, which is ten unless you give another. |
| 2.5 thousand; two dozen; a few hundred | It has a figure or a group, or its scale has no count. |
| a third of a million | It's a fraction of a scale, and doesn't come out whole. |
| ten thirty; ten oh five; the nineteen eighties | It may be a time, a year or a decade. |
| twenty to thirty thousand | The two may share the scale. |
| twenty five-dollar bills | The last word may go with the noun. |
| twelve/twenty; -fifteen | The figures would be read as another number. |

## Spelling in the British style

Neither style has commas, and the American style has no "and". `:british` adds "and" to the American
words, and changes nothing else. It goes before a number's last one to ninety-nine, if "hundred" or
a larger scale comes before that. Earlier in a number, it only goes between "hundred" and one to
ninety-nine.

| Number | `:british` |
|-|-|
| 205 | two hundred and five |
| 1,000,040 | one million and forty |
| 1,203,000 | one million two hundred and three thousand |
| 203,000 | two hundred three thousand |
| 123,456 | one hundred twenty-three thousand four hundred and fifty-six |

**No "and" comes before a number's first scale of a thousand or more,** as the last two show, though
people would write one there. A spelled number has to be found whole after "between", and `scan`
reads "between two hundred and three thousand" as 200 and 3,000.

## Adding words

`vocabulary.add` defines a word as `:cardinal(n)`, `:ordinal(n)`, `:scale(exponent)`, `:group(size)`
or `:same_as("word")`. It fails if the word already means something else, or is a scale above
10^1000.

It also refuses a word that a scan would split, and fails with `:not_a_word`. That's any word that
begins with a digit from 0 to 9, such as "2k", and any with a space, a hyphen or a symbol, such as
"baker's dozen" or "%". It's also any with a spacing vowel sign or a zero-width joiner, which rules
out many words in Indian scripts, such as "लाख", "करोड़", "লাখ" and "கோடி". "एक", "万" and "zwölf"
can be added.

## What's proved

The compiler proves these for every text and every vocabulary.

- **Spelled numbers read back.** `parse` reads the text from `spell` or `spell_big` as exactly that
  number. That holds in both styles and every mode, except for a negative number in `:digits`, which
  has no signs. In both styles, `spell_big` refuses just the numbers of more than 66 digits.
- **The styles differ only by "and".** With every "and" taken out, a number's British spelling is
  exactly its American one, which has none. Where the "and"s go is only tested.
- **A number has the value of its words.** Each number from `scan` or `parse` has a value and a kind
  that its words can have, by a grammar that's written apart from the parser. That covers cardinals,
  ordinals, fractions, decimals, scales, dozens, signs, years and strings of digits. If the words
  can be read in two ways, the choice is only tested.
- **Words that can't form one number aren't added.** No cardinal or ordinal contains "five six",
  "twenty twelve" or "five and six". Only something smaller is added to a scale or a dozen, as in
  "two hundred five". Keeping two numbers apart when the second has a scale is only tested: the
  proofs would let "five hundred thousand and one million" be read as 500,001 million.
- **Digits are kept.** A string has the digits of its words in order, with any leading zeros, and
  its value is that of those digits. In `:digits`, a text of nothing but single digits and numerals
  is one string that has them all.
- **`parse` takes one number and nothing else.** It succeeds just when `scan` finds one number with
  only whitespace around it, and returns that number.
- **Fractions are exact and in lowest terms,** so `==` compares their values. That covers making,
  adding, multiplying and negating them, `is_whole` and `to_int`.
- **`scan` and `parse` always end, and nothing that reads or spells a number panics,** given enough
  memory and stack. Spans are in order, never overlap, and hold whole characters of the text.
- **A rewrite can be undone.** Each change lies within the span of one number that `scan` finds. All
  else is kept byte for byte, so undoing the changes, from last to first, gives back the old text.
- **Rewriting never changes a number, as `scan` reads it.** That's checked on every call: `rewrite`
  scans its new text, and only returns one that has the same values in the same order, and the same
  digits in each string. If it can't find one in three tries, it returns the old text with no
  changes. No text is known to cause that. The check can't catch a misreading of the old text.
- **`rewrite` always ends, and never panics,** given enough memory and stack.
- **An added word is stored with the meaning that it was given,** and every known word keeps its
  own. A refused word changes nothing. Finding an added word in a text is only tested.

Only a spelled number is proved to be read correctly from the text itself. For any other text, the
proofs take on trust how it was split into words, what each word means, and what figures such as 2.5
are worth. They also say nothing of the words outside a number's span, so they wouldn't notice a
number that was missed, was cut in the wrong place, or lost its sign.

The proofs assume the claims of `big`, `unicode` and std. The claims are in
[spoken.stet](spoken.stet) and [proved.stet](proved.stet), or beside the code in src/. The grammar
is in src/whole_grammar.stet, src/grammar.stet and src/digit_grammar.stet.

## What's only tested

- **Splitting a text into words is only tested,** unless it's a spelled number, and so is what each
  word means. That includes the English spellings, punctuation, whether a dash is a sign, and which
  figures and scales are skipped. The values of figures such as 1,200, 2.5 and 3/4 are compared with
  a plain model.
- **Finding a number at all is only tested,** unless the text is a spelled number or nothing but
  digits, and so is taking all of its words. Generated phrases of each kind have to read as the
  value that was said, and random texts may not lose a cardinal.
- **The choice between two readings is only tested,** and so is where one number ends and the next
  begins. That includes the cuts in a list, between a decimal and some hundreds, and after
  "between", a month or "of". Tests also check that those cuts drop no word, and that a spelled
  number is found whole after "between", in either style.
- **Tests check which scales may follow each other** in one number, as in "two thousand five hundred
  million".
- **Tests check where the British style puts "and".** A speller that added none would meet the
  proofs. So its text is compared with a plain model, which adds the last "and", and each earlier
  one that leaves the number whole after "between".
- **Tests check which numbers are rewritten, and the form of their figures.** A `rewrite` that
  changed nothing would meet the proofs. So generated phrases have to become the figures that were
  meant, and a random sentence has to be rewritten as it would be alone.
- **Speed is only tested,** by scripts that scan and rewrite texts of about a megabyte.
- **`to_float` and the text of a printed value are only tested.**
- **The examples on this page are run** by `stet test --scripts`, which checks that they and the
  demo's commands print what's shown, and that every public call and type can be used.
- **A script checks that another program can add the package,** and can run the same Stet examples
  and calls. That can take over a minute, so `stet test --scripts` leaves it out. To check it, run
  `slow/another_program.sh` from this folder.

## Speed and memory

A scan reads about 20 MB of prose a second. Time grows in step with the text, except within one very
long number, where it grows with the square of the length. A decimal of 100,000 digits takes 0.1 s,
and one of a million takes 9 s, or up to a minute with other number words around it, and half as
long again at the end of a range. Memory is about 20 times the size of the text for prose with many
numbers, and up to 180 times for a text such as "1,1,1". Each use of an added scale can also stand
for up to 1,000 digits. So limit the size of a text that you don't trust.

Rewriting prose takes about four times as long as scanning it, and nearly twice the memory. Its time
grows in step with the text, as a scan's does. The slowest text that was tried, in which each number
that stays makes the next one stay, took about a second for each megabyte. One very long number is
read at least twice, and more often if a number near it has to be put back in words.

## Misreadings

These texts may not be read as their writer meant. The words alone can't settle most of them, and
nothing warns of them.

### Ranges after "between"

| Text | What's found | Why |
|-|-|-|
| between about five hundred and one thousand | 501,000 | A range is only cut straight after "between". |
| shared between two hundred and fifty thousand people | 200, 50,000 | It looks like a range. |
| between five hundred and one thousand and ten thousand more | 501,000, 10,000 | With "and" and a number after it, it isn't cut. |
| between one hundred and fifty thousand pounds and two hundred thousand pounds | 100, 50,000, 200,000 | The unit hides the range's second end. |
| between ten and a quarter of a million | 10¼, 1,000,000 | A range is only cut after "hundred". |
| between five hundred and a quarter of a million | 500¼, 1,000,000 | The quarter is smaller than the 500. |
| between 0 and 1/2 | 1/2 | It looks like a mixed number. |
| between fifty thousand, one hundred and fifty thousand | 50,100, 50,000 | A comma doesn't settle the cut straight after "between". |

### Lists, and numbers side by side

| Text | What's found | Why |
|-|-|-|
| 1 million, 500 thousand and 250 thousand | 1,500,000, 250,000 | A falling list looks like one number. |
| twelve thousand, five hundred and fifteen thousand | 12,000, 515,000 | The comma settles the cut, and so would a line that wraps there. |
| twenty thousand-two hundred fifty thousand | 20,200, 50,000 | A hyphen doesn't settle a cut. |
| nine hundred and twenty five hundred | 920, 500 | With no "between" or hyphen, size decides, and not the "and". |
| nine hundred and twenty one hundred and ten | 900, 2,110 | 900 and 2,110 are closer in size than 920 and 110. |

### Line breaks

| Text | What's found | Why |
|-|-|-|
| "twenty" and "five" on two lines | 25 | A number carries on over one line break. |
| "fifty thousand" and "two hundred million" on two lines | 50,200,000,000 | A line break only cuts words that can't be one number. |
| sixteen, with a line that ends after "six-" | 6 | A broken word isn't joined up. |

### Scales and dozens

| Text | What's found | Why |
|-|-|-|
| two thousand nineteen million | 2,000, 19,000,000 | A scale's count is split if it's 1 to 19 above a round thousand. |
| one thousand and fifty million | 1,000, 50,000,000 | A scale's count is split at an "and" after thousand or more. |
| five millions | 5 | "Millions" isn't a number word. |
| ten dollars a thousand | 10, 1,000 | An "a" that means "per" is read as one, and a rewrite loses it. |
| ten–twenty thousand | 10, 20,000 | A scale isn't shared. It's rewritten as "10–20,000", since no "to", "or" or "and" joins the two. |
| twenty, thirty or forty thousand | 20, 30, 40,000 | Only the last two stay in words, so the first is rewritten as "20". |
| fifteen or twenty dozen | 15, 240 | A dozen isn't shared, and the first is rewritten as "15". |

### Fractions

| Text | What's found | Why |
|-|-|-|
| half a hundred and fifty | 50, 50 | A fraction only stands alone before "of". |
| half of a million and fifty | 500,000, 50 | An "and" after thousand or more ends a fraction's scale. |
| we sold a million and two thirds came back | 1,666,666⅔ | The thirds are taken as parts of the million. |
| a million and five tenths | 1,000,000½ | Only halves, thirds and quarters are parts of the million. |
| a million and 3/4 | 1,000,000¾ | A fraction is only part of the million if its halves, thirds or quarters are in words. |
| a thousand and three quarters | 1,000¾ | Only "a half" and "a quarter" are parts of a thousand. |
| two hundred and five thousandths | 0.205 | The "and" is taken to be in the numerator. |
| one hundred and one-thousandth | 1/101,000 | The whole ordinal is taken as a denominator. |

### Ordinals, and words before a noun

| Text | What's found | Why |
|-|-|-|
| one hundredth as large | 100th | It's an ordinal unless it has a hyphen or "of" follows. |
| a third more | 3rd | It looks like "a third party". |
| two hundred first editions | 201st | An ordinal joins the number before it. |
| fifty one-tenth ounce coins | 51, 10th | The "one" of "one-tenth" or "one-third" joins a round number. |
| twenty five-dollar bills | 25 | A hyphen to a noun doesn't split a number. |

### Decimals

| Text | What's found | Why |
|-|-|-|
| two point five hundred | 2, 500 | The count of a "hundred" begins the next number. |
| twelve point one hundred twenty-five | 12, 125 | Hundreds begin the next number even if they were meant as places. |
| ninety-eight point twenty one hundred | 98, 2,100 | All of "twenty one" is the count of the "hundred". |
| zero point three seventy-five | 0.3, 75 | Places are single digits or one number below 100, and not both. |
| two point five thousandths | 2.5 | A decimal isn't a numerator. |
| at one point two thousand people | 1,200 | A scale of a thousand or more multiplies the decimal. |
| at one point 1,200 people | 1.12 | Figures after "point" are a decimal's places. |

### Signs and currencies

| Text | What's found | Why |
|-|-|-|
| ten minus five | 10, -5 | "Minus" is always a sign. |
| an HIV-negative 25-year-old | -25 | "Negative" is always a sign. |
| -USD 5 | 5 | A sign only reaches over letters that are joined to a symbol. |
| -$ 5 | 5 | A sign doesn't reach over a space after the symbol. |
| 10--5 | 10, 5 | Two hyphens are a dash and a sign only after negative figures. |
| -10%--5% | -10, 5 | Two hyphens are only a dash and a sign straight after negative figures, with no "%" between. |

### Figures

| Text | What's found | Why |
|-|-|-|
| 3,14 | 3, 14 | A comma isn't a decimal point. |
| 1 000 | 1, "000" | A space doesn't group digits. |
| 1·5 million | 1, 5,000,000 | Figures are split at a mark that isn't known there. |
| 1 and 1/2in | 1 | Only figures that stand side by side are skipped together. |
| 3 × 10² | 3 | Only the figures with the raised digits are skipped. |
| R2 million five hundred thousand | 500,000 | Only the scales straight after skipped figures are skipped. |
| the B12 hundred-day trial | nothing | It looks like "R3 hundred". |

### Years, in the `:year` mode

| Text | What's found | Why |
|-|-|-|
| in June twenty twenty fifty people came | 20, 2050 | It looks like a day and a year. |
| Sept. twenty nineteen eighty-four | 2019, 84 | A day needs a month's full name straight before it. |
| June twenty two thousand five | 22,005 | A day only stands apart from a paired year. |
| in two thousand nineteen and two thirds of stores | 2019⅔ | Only a paired year ends before "and". |

### Strings of digits, in the `:digits` mode

| Text | What's found | Why |
|-|-|-|
| minus five | "5" | A string of digits has no sign. |
| one-third | "1" | It looks like a digit and an ordinal. |
| half a million | "1000000" | The fraction gives no digits, but "a million" does. |
| oh, two, oh, seven | "2", "7" | A comma ends a string, and "oh" by itself isn't a digit. |
| one eight hundred twenty two forty four | "182244" | Hundreds only keep their zeros before single digits. |
