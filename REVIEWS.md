# Reviews

Since these reviews, the first one's bugs 1 to 3 and the second one's bugs 1 and 2 have been fixed.
That also changed how "at one point two hundred people" and "twelve point one hundred twenty-five"
are read. The owner has decided that the rest stay as they are, and README.md lists them.

## 2027-01-07, at 454a6e4

I tried about 500 phrases by hand, and phrases built from known answers: cardinals, ordinals,
fractions, decimals, ranges, lists, dates and strings of digits. I compared about 48,000 spellings of
up to 66 digits, in both styles, with a separate speller, and read the British ones back after
"between". I rewrote and rescanned 400,000 random texts, timed about 1,700 repeated patterns in each
mode and 21 MB of prose, and ran slow/another_program.sh.

Nothing panicked or was slow, no rewrite changed what a scan finds, and spelling was as NOTES.md
says. The bugs are all in reading. Each shows in the demo, in ordinary mode, with no warning.

### Bugs, worst first

1. **A list of British amounts is cut inside a number, and not at the comma.**
   - Input: "one hundred thousand, two hundred and fifty thousand or five hundred thousand pounds"
   - Right: 100,000, 250,000 and 500,000, as it gives without the "and". SPEC.md asks it to separate
     neighboring numbers, and nobody would read this list another way.
   - Got: 100,200, 50,000 and 500,000. `rewrite` gives "100,200 and 50,000 or 500,000 pounds".
   - Likewise "fifty thousand, one hundred and fifty thousand" is 50,100 and 50,000, even with a line
     break for the comma. Of 5,823 rising pairs of round amounts with a comma between them, 471 were
     misread with British "and"s, and none without. The cut does fit "closest in size" in NOTES.md.
2. **A negative number at the end of a range loses its sign.**
   - Input: "95% CI −0.8–−0.2", with true minus signs (U+2212) around an en dash
   - Right: 95, -0.8 and -0.2. NOTES.md gives a dash to the figures after it, unless it comes
     straight after a word or a closing mark, and a range's dash is neither.
   - Got: 95, -0.8 and +0.2. "−10–−5" and "-10--5" are both -10 and +5.
3. **When figures are skipped, their scale is returned as the amount.**
   - Input: "a loss of R2.5 million", "EUR2.5 million" or "-USD5 million"
   - Right: the amount that's written, or no number. NOTES.md skips unclear figures, and counts a
     scale as one only when it's "by itself, as in 'a few hundred'". These scales have a count.
   - Got: the cardinal 1,000,000 for each. With "lakh" added, "Rs 1,20,000 lakh" is 100,000.
4. **A count of millions is split if it's 1 to 19 above a round thousand.**
   - Input: "two thousand nineteen million"
   - Right: 2,019,000,000, as "two thousand twenty million" is 2,020,000,000. NOTES.md says that
     scales stack, and that words that can be one number are.
   - Got: 2,000 and 19,000,000. Of the counts from 1,000 to 9,999, said without "and", just those 171
     are split. It happens with an added scale too, as in "two thousand fifteen crore".

### For the owner to decide

These follow a rule, or could fairly be meant, but could put a wrong figure in a document. The
misreadings that README.md lists are settled already, and aren't repeated.

| Text | What happens | Why it could hurt |
|-|-|-|
| between one hundred and fifty thousand pounds and two hundred thousand pounds | It's rewritten as "between 100 and 50,000 pounds and 200,000 pounds". | The range has both its ends, but a unit hides the second. So does "and about two hundred thousand", or "and $200,000". |
| At one point two hundred people were waiting. | It's rewritten as "At 120 people were waiting." | It's everyday prose. "At one point 1,200 people" has 1.12, and "boiling point one hundred degrees" becomes "boiling 10 degrees". |
| twelve point one hundred twenty-five | It's rewritten as "1,210 25". | The speaker meant 12.125. "Zero point three seventy-five" becomes "0.3 75". |
| one thousand and fifty million pounds | 1,000 and 50,000,000 | It's the British way to say 1,050 million, and is cut with no "between". |
| ten–twenty thousand; twenty through thirty thousand | They're rewritten as "10–20,000" and "20 through 30,000". | They share a scale, as they would with "to". |
| two hundred first editions | It's rewritten as "201st editions". | The ordinal goes with the noun. |
| -$ 5; minus $ 5 | 5 | A space after the symbol turns a loss into a gain. |
| "twenty" and "five" on two lines | They're rewritten as "25", on one line. | A column of numbers is added up, and loses a row. |
| 203,000, spelled in the British style | two hundred three thousand | It looks wrong on a cheque. This is the open question in NOTES.md. |

## 2027-01-07, a second review, at 4d747ec

The code hasn't changed, so the bugs above still stand. I tried about 550 phrases by hand, and about
250,000 built from known answers: mixed numbers, and pairs of years, ordinals, fractions, decimals
and cardinals, joined by a space, a hyphen, a comma or "and". I tried adding over 50 words, of every
kind and in several scripts. With those, I rewrote and rescanned 90,000 random phrases over the three
modes, and timed ten repeated patterns, some with the largest scale or group. I compared `to_float`,
`to_int` and the printed value with Python's on 100,263 fractions, including ties and the limits.

Those values all matched, nothing panicked, and no random rewrite changed a scan or gave up. The
slowest rewrite was 14 s, for 200 KB of a 10^1000 scale as one string of digits, a cost that
README.md warns of. Bugs 1 to 3 show in the demo, with no warning.

### Bugs, worst first

1. **British numbers side by side are cut at their own "and".**
   - Input: "two hundred and fifty three hundred"
   - Right: 250 and 300, as it gives without the "and". NOTES.md cuts at an "and" only after thousand
     or more, "and otherwise where the two are closest in size". The first review's bug 1 follows
     that rule, but this breaks it.
   - Got: 200 and 5,300. `rewrite` gives "200 and 5,300".
   - Likewise "one hundred and twenty" and "one hundred and thirty", on two lines, become "100 and
     2,130". Of 6,561 pairs from 110, 120 and so on to 990, leaving out round hundreds, 5,832 were
     misread with "and", and 234 without.
2. **A decimal is multiplied by the "hundred" of the decimal after it.**
   - Input: "temperatures ninety-eight point six one hundred point four", on one line or two
   - Right: 98.6 and 100.4, as "ninety-eight point six ninety-nine point four" is 98.6 and 99.4, and
     "one point five two point five" is 1.5 and 2.5. SPEC.md asks it to separate neighboring numbers.
   - Got: 9,861 and 0.4. `rewrite` gives "temperatures 9,861 0.4".
   - "One hundred one point five one hundred two point five" becomes three numbers, "100 151 2.5". Of
     5,041 pairs from 97.0 to 104.0, 2,911 were misread.
3. **The hyphen of "one-third" or "one-tenth" is ignored after a round number.**
   - Input: "fifty one-tenth ounce coins", or in year mode, "in twenty twenty one-third of voters"
   - Right: 50 and 1/10, and 2020 and 1/3. NOTES.md says that hyphens decide, and they do for
     "one-quarter", "one-half" and "two-thirds" in those places.
   - Got: 51 and 10th, which is rewritten as "fifty one-10th ounce coins", and 2021 and 3rd.
   - In digits mode, "one-third" has the digit 1, though NOTES.md says that fraction words give none.
   - Likewise "one hundred and one-thousandth" is 1/101,000, and "two hundred and one-thousandth" is
     201,000th. They should be 100.001 and 200.001, as "one hundred and two-thousandths" is 100.002.
4. **Many words in Indian scripts can't be added.**
   - Input: `vocabulary.add("लाख", :scale(5))`, which is "lakh" in Hindi
   - Right: it's added, as "एक", "万" and "zwölf" are. It's one word, and has no other meaning.
   - Got: the error `"लाख" isn't a single word`. So do "करोड़", "दो", the Bengali "লাখ" and the Tamil
     "கோடி".

### For the owner to decide

As above, these follow a rule, or could fairly be meant.

| Text | What happens | Why it could hurt |
|-|-|-|
| p is between 0 and 1/2; between zero and one half | Only 1/2 is found. With a limit of 0, the second becomes "between 0 1/2". | Nobody says a mixed number with a zero, and the range loses an end. |
| Sales peaked in two thousand nineteen and two thirds of stores closed (`:year`) | It's rewritten as "Sales peaked in 2,019 2/3 of stores closed". | Only a paired year ends before "and". In ordinary mode, "in 2019 and two thirds" is one number too. |
| They cost ten dollars a thousand. | It's rewritten as "They cost 10 dollars 1,000." | The "a" means "per", and is lost. "$2.50 a thousand" becomes "$2.50 1,000". |
| twenty, thirty or forty thousand; fifteen or twenty dozen | They're rewritten as "20, thirty or forty thousand" and "15 or twenty dozen". | The first number shares the scale or the dozen. |
| prizes of 1 million, 500 thousand and 250 thousand | 1,500,000 and 250,000 | A falling list is added up. So is "1m, 500k, 250k", with "m" and "k" added. |
| twenty thousand-two hundred fifty thousand | 20,200 and 50,000 | The hyphen marks a range, but the cut goes by size. |
| two point five thousandths of an inch | 2.5 | It's 1,000 times too large. "Two thousandths" is 0.002. |
| an HIV-negative 25-year-old; a non-negative 32-bit integer | -25; -32 | "Negative" is the end of another word, and not a sign. |
| 1·5 million; 5.e-3; 1.234.567,89 | 1 and 5,000,000; 5 and 3; 89 | Pieces of a number are returned, where 1e-5 and 1.2.3 are skipped. |
| oh, two, oh, seven (`:digits`) | "2" and "7" | A code that's dictated with pauses loses its zeros. |
| one eight hundred twenty two forty four (`:digits`) | "182244" | The 800 of a phone number only keeps its zeros before single digits. |
| half a million people called (`:digits`) | It's rewritten as "half 1000000 people called". | The scan has twice the amount. "Half a dozen" has nothing. |
