# Reviews

## 2027-01-07, at 454a6e4

I tried about 500 phrases by hand, and phrases built from known answers: cardinals, ordinals,
fractions, decimals, ranges, lists, dates and strings of digits. I compared about 48,000 spellings of
up to 66 digits, in both styles, with a separate speller, and read the British ones back after
"between". I rewrote and rescanned 400,000 random texts, timed about 1,700 repeated patterns in each
mode and 21 MB of prose, and ran slow/another_program.sh.

Nothing panicked or was slow, no rewrite changed what a scan finds, and spelling was as NOTES.md
says. The bugs are all in reading. Each shows in the demo, in ordinary mode, with no warning.

### Bugs, worst first

1. **A list of British amounts is cut inside a number, and not at the comma.**
   - Input: "one hundred thousand, two hundred and fifty thousand or five hundred thousand pounds"
   - Right: 100,000, 250,000 and 500,000, as it gives without the "and". SPEC.md asks it to separate
     neighboring numbers, and nobody would read this list another way.
   - Got: 100,200, 50,000 and 500,000. `rewrite` gives "100,200 and 50,000 or 500,000 pounds".
   - Likewise "fifty thousand, one hundred and fifty thousand" is 50,100 and 50,000, even with a line
     break for the comma. Of 5,823 rising pairs of round amounts with a comma between them, 471 were
     misread with British "and"s, and none without. The cut does fit "closest in size" in NOTES.md.
2. **A negative number at the end of a range loses its sign.**
   - Input: "95% CI −0.8–−0.2", with true minus signs (U+2212) around an en dash
   - Right: 95, -0.8 and -0.2. NOTES.md gives a dash to the figures after it, unless it comes
     straight after a word or a closing mark, and a range's dash is neither.
   - Got: 95, -0.8 and +0.2. "−10–−5" and "-10--5" are both -10 and +5.
3. **When figures are skipped, their scale is returned as the amount.**
   - Input: "a loss of R2.5 million", "EUR2.5 million" or "-USD5 million"
   - Right: the amount that's written, or no number. NOTES.md skips unclear figures, and counts a
     scale as one only when it's "by itself, as in 'a few hundred'". These scales have a count.
   - Got: the cardinal 1,000,000 for each. With "lakh" added, "Rs 1,20,000 lakh" is 100,000.
4. **A count of millions is split if it's 1 to 19 above a round thousand.**
   - Input: "two thousand nineteen million"
   - Right: 2,019,000,000, as "two thousand twenty million" is 2,020,000,000. NOTES.md says that
     scales stack, and that words that can be one number are.
   - Got: 2,000 and 19,000,000. Of the counts from 1,000 to 9,999, said without "and", just those 171
     are split. It happens with an added scale too, as in "two thousand fifteen crore".

### For the owner to decide

These follow a rule, or could fairly be meant, but could put a wrong figure in a document. The
misreadings that README.md lists are settled already, and aren't repeated.

| Text | What happens | Why it could hurt |
|-|-|-|
| between one hundred and fifty thousand pounds and two hundred thousand pounds | It's rewritten as "between 100 and 50,000 pounds and 200,000 pounds". | The range has both its ends, but a unit hides the second. So does "and about two hundred thousand", or "and $200,000". |
| At one point two hundred people were waiting. | It's rewritten as "At 120 people were waiting." | It's everyday prose. "At one point 1,200 people" has 1.12, and "boiling point one hundred degrees" becomes "boiling 10 degrees". |
| twelve point one hundred twenty-five | It's rewritten as "1,210 25". | The speaker meant 12.125. "Zero point three seventy-five" becomes "0.3 75". |
| one thousand and fifty million pounds | 1,000 and 50,000,000 | It's the British way to say 1,050 million, and is cut with no "between". |
| ten–twenty thousand; twenty through thirty thousand | They're rewritten as "10–20,000" and "20 through 30,000". | They share a scale, as they would with "to". |
| two hundred first editions | It's rewritten as "201st editions". | The ordinal goes with the noun. |
| -$ 5; minus $ 5 | 5 | A space after the symbol turns a loss into a gain. |
| "twenty" and "five" on two lines | They're rewritten as "25", on one line. | A column of numbers is added up, and loses a row. |
| 203,000, spelled in the British style | two hundred three thousand | It looks wrong on a cheque. This is the open question in NOTES.md. |
