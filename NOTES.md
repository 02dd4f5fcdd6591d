# Notes

## Open questions
- How large a number should the package spell? English dictionaries stop at vigintillion, so it
  refuses 10^66 and above. Reading has no limit.

## Rules that must always hold
1. Words that can't form one number are never added together: "five six" is two numbers.
2. Every whole number that the package spells out reads back as exactly that number.
3. A value is exact. Nothing is rounded, and nothing overflows.
4. A string of digits keeps every digit, including its leading zeros.
5. A span points at the number's own words. Spans come in order, and never overlap.
6. No text makes the parser crash or hang.
7. Adding a word to a vocabulary never changes what another word means.
