# Notes

## Rules that must always hold
1. Words that can't form one number are never added together: "five six" is two numbers.
2. Every whole number that the package spells out reads back as exactly that number, in either
   style, any vocabulary and any mode, and is found whole after "between". The one exception is a
   negative number as a string of digits.
3. A value is exact. Nothing is rounded, and nothing overflows.
4. A string of digits keeps every digit, including its leading zeros.
5. A span points at the number's own words. Spans come in order, and never overlap.
6. No text makes reading or rewriting crash or hang.
7. Adding a word to a vocabulary never changes what another word means.
8. No cut drops a number word or uses one twice, and each number has the value of its own words.
9. Rewriting never changes a number. A scan of the new text, in the same mode and vocabulary, finds
   the same values in the same order, and the same digits in each string.
10. Each change lies within one number's own words. All else is kept byte for byte, so undoing every
    change gives back the old text.
11. A program that adds the package as README.md says can build, and can use every public call and
    type, with no edit to its copy and no permission granted. README.md's examples run there as
    shown.
12. With every "and" taken out, a number's British spelling is exactly its American one.

## Other rules

### Where a number ends
- Case doesn't matter. A number carries on over spaces, hyphens and one line break. A blank line or
  any other punctuation ends it, apart from the commas and currency symbols below.
- Words that can be one number are, unless a rule here cuts them: "one hundred and two thousand" is
  102,000.
- A number straight after "between" is cut at the first "and" after "hundred" where the rest of it
  is larger than what came before, signs aside. So "between five hundred and one thousand" is 500
  and 1,000, each with the kind and span that it would have alone. It isn't cut if "and" and another
  number already follow it, or if it's a string of digits. "Between" cuts at no other "and", so
  "between ten and a quarter of a million" has 10¼ and a million.
- A hyphen to a noun doesn't split a number, so "twenty five-dollar bills" has 25, "twenty
  first-class tickets" has 21st, and "one third-party app" has 1/3.
- If a number's last word can't be read, its start is returned. So "five millions" has 5, and
  "sixteen" has 6 if a line ends after "six-".
- When a scale can't join a number, the words before it may begin the next one. The cut is at an
  "and" after thousand or more if there is one. Failing that, it's at the last comma or line break
  straight after thousand or more that leaves one number on each side. Otherwise it's where the two
  are closest in size, with or without an "and" after "hundred". That holds in every mode.
- Sizes are compared by their ratio, and the second number only counts as far as the scale that
  couldn't join. A hyphenated number such as "fifty-three" is never split.
- For a number straight after "between", with or without a sign, a comma or a line break doesn't
  settle that cut, and size never passes over an "and" or a comma for a later space. So "between
  twelve thousand, five hundred and fifteen thousand" is 12,500 and 15,000, and "between nine hundred
  and twenty five hundred" is 900 and 2,500. That's only for the whole number that comes first, and
  not for one later in a string of digits, or after "half of".
- A comma is inside a number only after thousand or more, and the first one has to lead to a scale.
  "Two thousand, five hundred" is one number, and "two thousand, five" is two.
- Scales stack in "two thousand five hundred million" and "a million million", but "five hundred
  thousand one million" is two numbers. A billion is 10^9.
- A scale's count is split if it's 1 to 19 above a round thousand, or has an "and" or a comma after
  thousand or more. So "two thousand nineteen million" and "one thousand and fifty million" are each
  two numbers.
- A scale by itself, as in "a few hundred", counts as one of it. "Dozen" and "hundreds" don't count.
- A number's last word may have "'s", as in "two million's worth". "One's" by itself isn't a number.
- "Minus" or "negative" before a number is always its sign, so "ten minus five" is 10 and -5. An
  ordinal has no sign.

### Fractions and decimals
- Hyphens decide: "twenty-one hundredths" is 21/100, and "twenty one-hundredths" is 20/100. But a
  hyphen before a singular ordinal doesn't keep its numerator from a round number, so "fifty
  one-tenth" is 51 and 10th, and "one hundred and one-thousandth" is 1/101,000.
- "Two hundred and five thousandths" is 0.205. The "and" only begins a fraction if the whole phrase
  would otherwise be improper, as in "one hundred and three quarters", or if a hyphen decides.
- "One hundredth" is 100th, unless it has a hyphen or "of" follows. "A hundredth" is 1/100.
- "A third" is 1/3, unless a word other than "of" or a number word follows. So it's 3rd in "a third
  party", and in "a third more" too.
- Scales don't change a number's kind: "2.5 million" is a decimal, and "three and a half thousand"
  is a fraction.
- "A million and a half" and "a dozen and a half" add half of the million or the dozen, and so on
  for "a quarter", and for any scale from thousand up. "A hundred and a half" is 100.5.
- After a million or a larger scale, so does any fraction below one that's said in halves, thirds,
  quarters or fourths: "a million and three quarters" is 1,750,000, and so is "a million and 3
  quarters". Any other, such as "five tenths" or 3/4, is added as it stands.
- After thousand or more, a fraction with a scale of its own is a new number, as in "between ten
  thousand and a quarter of a million".
- A fraction or a decimal stands alone if the words after "of" would by themselves make a number
  that adds something to its scale. That number is read whole, so "half of a hundred and fifty" is
  1/2 and 150, and "quarter of a hundred and fifty" is 1/4 and 150. An "and" after thousand or more
  ends the fraction's own scale, as in "a quarter of a million and five hundred thousand".
- Nothing is added after a fraction's scale: "2.5 million three" is two numbers.
- "Half" is a number by itself, and "quarter" isn't, even in "last quarter a million joined". Neither
  is added to anything without a numerator, so "one and half" and "a dozen and half" are two numbers.
- These aren't numbers: "second" after a cardinal, "half" after an ordinal (unless it counts a scale
  or a dozen, as in "his first half million"), "seconds" outside "thirty-seconds" and the like, and
  "point" after this, that, which, some or any.
- After "point" come single digits, or one number from ten to ninety-nine. With a whole number before
  it, so may one numeral, so "one point 1,200" is 1.12.
- The digit, or the number from ten to ninety-nine, that's said in words straight before "hundred" is
  never a decimal's places. It begins the next number, so "two point five hundred" is 2 and 500, but
  "2.5 hundred" is 250. No whole number begins with "oh", so "two point oh hundred" is 2 and 100.

### Figures
- 1,200, -2.5, .5, 3/4 (with either kind of slash), 1 1/2, 2½ and 21st are numbers. A numeral such
  as 007 is a string of digits in every mode, unless it has a sign or is part of a longer number.
- A dash or a point belongs to the figures after it, as in "p≤.05" and "¥-5", unless it comes
  straight after a word or a closing mark, as in "No.5", "3%-5%" and "5€-10€". "+/-5" has no sign.
- A minus sign or a hyphen after a range's dash is the sign of the figures after it, so "−10–−5" is
  -10 and -5. Two hyphens are a dash and a sign only straight after negative figures, so "-10--5" has
  -5, and "pages 10--15" has 15.
- A sign reaches over a currency's symbol, and up to three letters that are joined to its front,
  unless they're a number word. So "-$5" and "minus US$5" are -5, and their spans have the currency.
  The figures have to come straight after the symbol, so "-$ 5" is 5.
- A comma is never a decimal point, and a space never groups digits. So "3,14" is 3 and 14, and
  "1 000" is 1 and 000.
- A numeral is only added to a scale if another scale follows it, as in "3 million 200 thousand".
- Figures that aren't clearly one number are skipped, as 1.2.3, 12/25/2020, 1,00,000, 1e-5, B12 and
  5k are. A suffix counts if the vocabulary has it as a scale. "1,2,3" is a list. Some are split,
  and not skipped: "1·5" has 1 and 5, "5.e-3" has 5 and 3, and "1.234.567,89" has 89.
- Figures with raised digits straight after them, with or without a raised sign, are skipped in every
  mode, as 10² and 10⁻³ are.
- Figures that would be a mixed number, but for letters or raised digits stuck to their end, are
  skipped whole, as "2½in" and "1 1/2in" are. As a string of digits, "1 1/2in" still has the 1.
- When figures are skipped, so are the scales that would have multiplied them, added ones included.
  So "R2.5 million", "R3 hundred thousand" and "5k million" have no number, in any mode. Figures in
  the middle of a word count no scale, so "a B2B million-dollar deal" has 1,000,000.

### Years
- A year is a number from 1 to 99, and then one from 10 to 99 or "oh" and a digit. Any other cardinal
  from 1000 to 9999 has the kind year too, and everything else is read as in ordinary mode.
- Halves pair from the left. But of three, the last two pair if only they make a year from 1500 to
  2099, as in "twelve nineteen eighty-four".
- Straight after a month's full name, a number up to 31 stands alone if a paired year from 1500 to
  2099 follows it with no punctuation between, not even a hyphen. So "June twenty nineteen
  eighty-four" is 20 and 1984.
- A paired year ends before "and", so no fraction is added to it. Its last half does go with a scale,
  "point", an ordinal or a denominator, so "nineteen eighty-four million" is 19 and 84,000,000.
- "Nineteen hundred and nineteen fourteen" is two years, since the second is later than the first,
  and before 2100. "Two thousand and nineteen fifty" is 2019 and 50.

### Digits
- "Oh", "o", "double", "triple", numerals and whole numbers such as "twelve" all give digits. Signs,
  ordinals and fraction words give none, and a comma ends the string, unless it's inside a whole
  number. But "one-third" has the digit 1, and "half a million" has the digits of a million.
- A string has no sign, so `parse` refuses "minus five", and `scan` finds the digit 5.
- "Eight hundred five" is 805, but "eight hundred five five five" is 800555.
- "Oh" by itself is a digit only if it's the whole text.

### Added words
- Only the form that's added is known, so adding "lakh" doesn't make "lakhs" or "lakhth" a number.
- `add` refuses a word that a scan would split, and README.md says which those are.
- A caller may add "between" or a month's name. It then has just the meaning that it was given.

### Spelling
- Neither style has commas. The American style is the default, and has no "and".
- The British style has "and" before a number's last one to ninety-nine, if "hundred" or a larger
  scale comes before it: "two hundred and five", "one million and forty".
- Earlier in a number, it has "and" only between "hundred" and one to ninety-nine, as in "one million
  two hundred and three thousand". That's left out before the number's first scale of a thousand or
  more, because a spelled amount must never be read as two. So 203,000 is "two hundred three
  thousand", and 123,456 is "one hundred twenty-three thousand four hundred and fifty-six".

### Writing in figures
- Whole numbers and whole parts have commas from 1,000 up. A year, a numerator and a denominator have
  none, and a string of digits is just its digits. An ordinal ends in st, nd, rd or th.
- A decimal keeps the places that were said, unless a scale after them is multiplied out, which
  leaves no zeros at its end. So "one thousand point five zero" is 1,000.50.
- A fraction is written as it was said, unreduced. One that counts a scale, or is part of one, is
  multiplied out, and stays in words unless it comes out whole.
- A cardinal or a decimal keeps a last scale of a million or more, if it has no other above hundred.
  That word, a sign and any currency after the sign are outside the change.

### What rewriting leaves as it is
"Cardinal" is the kind that a scan gives, so a year or a string of digits isn't one.
- A cardinal, an ordinal or a fraction below the limit, signs aside. The limit is ten by default.
- A number that has a figure or a group, or begins with a scale that has no count, as "hundred",
  "minus hundred" and "hundredth" do.
- Two cardinals on one line with only spaces or just a hyphen between them, unless the second has a
  sign. "Ten - twenty" has both, and is rewritten.
- A cardinal straight before "oh", "o", "hundreds", or "twenties" to "nineties", even over a hyphen
  or one line break.
- Two numbers that just "to", "or" or "and" joins, with spaces or hyphens around it, if the second
  ends in a scale and is the larger even without that word, signs aside. Without its last word, "two
  thousand five hundred" is 2,005, "a million" is 1, and "thirty thousandth" is 30. So "one thousand
  to two thousand five hundred" stays, and "three thousand to two thousand five hundred" doesn't.
- A number with a space in it, even after its sign, and a hyphen straight after it.
- A number whose figures would change how it or a neighbor is read, and that neighbor. That's judged
  with the numbers around it in figures too, so "eleven,two hundred" stays whole. If the cause is more
  than four numbers away, along a chain of hyphens, that whole run of number words stays, as far as the
  spaces and other words or marks on either side of it.

### Limits
- Spelling stops at vigintillion, so 10^66 and above are refused. Reading has no limit.
- `add` refuses a scale above 10^1000.
- A decimal may have any number of digits, and needn't be fast. Its time grows with the square of
  its length, and README.md gives some times.
