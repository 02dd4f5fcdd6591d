# Notes

## Rules that must always hold
1. Words that can't form one number are never added together: "five six" is two numbers.
2. Every whole number that the package spells out reads back as exactly that number, in either
   style, any vocabulary and any mode, and is found whole after "between". The one exception is a
   negative number as a string of digits.
3. A value is exact. Nothing is rounded, and nothing overflows.
4. A string of digits keeps every digit, including its leading zeros.
5. A span points at the number's own words. Spans come in order, and never overlap.
6. No text makes reading or rewriting crash or hang.
7. Adding a word to a vocabulary never changes what another word means.
8. No cut drops a number word or uses one twice, and each number has the value of its own words.
9. Rewriting never changes a number. A scan of the new text, in the same mode and vocabulary, finds
   the same values in the same order, and the same digits in each string.
10. Each change lies within one number's own words. All else is kept byte for byte, so undoing every
    change gives back the old text.
11. A program that adds the package as README.md says can build, and can use every public call and
    type, with no edit to its copy and no permission granted. README.md's examples run there as
    shown.
12. With every "and" taken out, a number's British spelling is exactly its American one.

## Other rules
These are the rules that neither SPEC.md nor README.md gives. README.md's misreadings show others.

### Where a number ends
- Case doesn't matter. A number carries on over spaces, hyphens and one line break. A blank line or
  any other punctuation ends it, apart from the commas and currency symbols below.
- Words that can be one number are, unless a rule cuts them: "one hundred and two thousand" is
  102,000. If a number's last word can't be read, its start is returned.
- When a scale can't join a number, the words before it may begin the next one. In every mode, the
  cut never splits a hyphenated number such as "fifty-three", and the first of these settles it:
  1. An "and" after thousand or more.
  2. The last comma or line break straight after thousand or more that leaves one number on each
     side.
  3. Where the two are closest in size, by their ratio. The second number only counts as far as the
     scale that couldn't join.
- The number straight after "between", with or without a sign, is taken to begin a range. A later
  one isn't, even in the same string of digits or after "half of".
  - If a scale can't join it, the second rule above is skipped, and size never passes over an "and"
    or a comma for a later space. So "between nine hundred and twenty five hundred" is 900 and
    2,500.
  - Unless it's a string of digits, or "and" and another number already follow it, it's also cut at
    its first "and" after "hundred", if the rest is larger than what came before, signs aside. So
    "between five hundred and one thousand" is 500 and 1,000, each with the kind and span that it
    would have alone.
- A comma is inside a number only after thousand or more, and the first one has to lead to a scale.
  "Two thousand, five hundred" is one number, and "two thousand, five" is two.
- Scales stack in "two thousand five hundred million" and "a million million", but "five hundred
  thousand one million" is two numbers, and so is "one thousand, five hundred million". A billion is
  10^9.
- A scale by itself, as in "a few hundred", counts as one of it. "Dozen" and "hundreds" don't count.
- A number's last word may have "'s", as in "two million's worth". "One's" by itself isn't a number.
- An ordinal has no sign.

### Fractions and decimals
- Hyphens decide: "twenty-one hundredths" is 21/100, and "twenty one-hundredths" is 20/100. But a
  hyphen before a singular ordinal doesn't keep its numerator from a round number.
- An "and" that could be in a numerator only begins a fraction if the whole phrase would otherwise
  be improper, as in "one hundred and three quarters", or if a hyphen decides.
- "A hundredth" is 1/100. "A third" is 1/3, unless a word other than "of" or a number word follows.
- A fraction after "and" is part of the word before it in two cases, and any other is added as it
  stands. So "a hundred and a half" is 100.5.
  - It's "a half" or "a quarter", after a dozen or any scale from thousand up.
  - It's below one and said in halves, thirds, quarters or fourths, after a million or a larger
    scale. So "a million and three quarters" is 1,750,000, and so is "a million and 3 quarters".
- After thousand or more, a fraction with a scale of its own is a new number, as in "between ten
  thousand and a quarter of a million".
- A fraction or a decimal stands alone if the words after "of" would by themselves make a number
  that adds something to its scale. That number is read whole, so "half of a hundred and fifty" is
  1/2 and 150, and "quarter of a hundred and fifty" is 1/4 and 150.
- Nothing is added after a fraction's scale: "2.5 million three" is two numbers.
- "Half" is a number by itself, and "quarter" isn't, even in "last quarter a million joined".
  Neither is added to anything without a numerator, so "one and half" and "a dozen and half" are two
  numbers.
- These aren't numbers: "second" after a cardinal, "half" after an ordinal (unless it counts a scale
  or a dozen, as in "his first half million"), "seconds" outside "thirty-seconds" and the like, and
  "point" after this, that, which, some or any.
- One numeral may be the places after "point", but only with a whole number before it.
- Only places that are said in words go to a "hundred" after them, so "2.5 hundred" is 250. No whole
  number begins with "oh", so "two point oh hundred" is 2 and 100.

### Figures
- 1,200, -2.5, .5, 3/4 (with either kind of slash), 1 1/2, 2½ and 21st are numbers. A numeral such
  as 007 is a string of digits in every mode, unless it has a sign or is part of a longer number.
- A dash or a point belongs to the figures after it, as in "p≤.05" and "¥-5", unless it comes
  straight after a word or a closing mark, as in "No.5", "3%-5%" and "5€-10€". "+/-5" has no sign.
- A minus sign or a hyphen after a range's dash is the sign of the figures after it, so "−10–−5" is
  -10 and -5.
- A sign reaches over a currency's symbol, and up to three letters that are joined to its front,
  unless they're a number word. So "-$5" and "minus US$5" are -5, and their spans have the currency.
- A numeral is only added to a scale if another scale follows it, as in "3 million 200 thousand".
- Figures that aren't clearly one number are skipped, as 1.2.3, 12/25/2020, 1,00,000, 1e-5, B12 and
  5k are. A suffix counts if the vocabulary has it as a scale. "1,2,3" is a list, "5.e-3" has 5 and
  3, and "1.234.567,89" has 89. These are skipped too:
  - Figures with raised digits straight after them, as in 10² and 10⁻³, in every mode.
  - All of a mixed number with letters or raised digits stuck to its end, as in "2½in" and "1
    1/2in". As a string of digits, the second has the 1.
  - The scales that would have multiplied skipped figures, added ones included. So "R2.5 million",
    "R3 hundred thousand" and "5k million" have no number, in any mode. Figures in the middle of a
    word count no scale, so "a B2B million-dollar deal" has 1,000,000.

### Years
- A year is a number from 1 to 99, and then one from 10 to 99 or "oh" and a digit. Any other
  cardinal from 1000 to 9999 has the kind year too, and everything else is read as in ordinary mode.
- Halves pair from the left. But of three, the last two pair if only they make a year from 1500 to
  2099, as in "twelve nineteen eighty-four".
- Straight after a month's full name, a number up to 31 stands alone if a paired year from 1500 to
  2099 follows it with no punctuation between, not even a hyphen. So "June twenty nineteen
  eighty-four" is 20 and 1984.
- A paired year's last half goes with a scale, "point", an ordinal or a denominator after it, so
  "nineteen eighty-four million" is 19 and 84,000,000.
- "Nineteen hundred and nineteen fourteen" is two years, since the second is later than the first,
  and before 2100. "Two thousand and nineteen fifty" is 2019 and 50.

### Digits
- "Oh", "o", "double", "triple", numerals and whole numbers such as "twelve" all give digits.
  Ordinals and fraction words give none. A comma inside a whole number doesn't end the string.
- "Eight hundred five" is 805, but "eight hundred five five five" is 800555.
- "Oh" by itself is a digit only if it's the whole text.

### Added words
- Only the form that's added is known, so adding "lakh" doesn't make "lakhs" or "lakhth" a number.
- A caller may add "between" or a month's name. It then has just the meaning that it was given.

### Writing in figures
- Whole numbers and whole parts have commas from 1,000 up. A year, a numerator and a denominator
  have none, and a string of digits is just its digits. An ordinal ends in st, nd, rd or th.
- A decimal keeps the places that were said, unless a scale after them is multiplied out, which
  leaves no zeros at its end. So "one thousand point five zero" is 1,000.50.
- A fraction that counts a scale, or is part of one, is multiplied out, and stays in words unless it
  comes out whole. Any other is written unreduced.
- A cardinal or a decimal keeps a last scale of a million or more, if it has no other above hundred.
  That word, a sign and any currency after the sign are outside the change.

### What stays in words
These make README.md's table exact. "Cardinal" is the kind that a scan gives, so a year or a string
of digits isn't one, and a number is compared with the limit without its sign.
- A number that begins with a scale that has no count, even "minus hundred" or "hundredth".
- Two cardinals on one line with only spaces or just a hyphen between them, unless the second has a
  sign. "Ten - twenty" has both, and is rewritten.
- A cardinal straight before "oh", "o", "hundreds", or "twenties" to "nineties", even over a hyphen
  or one line break.
- Two numbers that just "to", "or" or "and" joins, with spaces or hyphens around it, if the second
  ends in a scale and is the larger even without that word, signs aside. Without its last word, "two
  thousand five hundred" is 2,005, "a million" is 1, and "thirty thousandth" is 30. So "one thousand
  to two thousand five hundred" stays, and "three thousand to two thousand five hundred" doesn't.
- A number with a space in it, even after its sign, and a hyphen straight after it.
- A number whose figures would change how it or a neighbor is read, and that neighbor. That's judged
  with the numbers around it in figures too, so "eleven,two hundred" stays whole. If the cause is
  more than four numbers away, along a chain of hyphens, that whole run of number words stays, as
  far as the spaces and other words or marks on either side of it.