# Notes

## Open questions about the spec
None.

## Rules that must always hold
1. If my issued number worked with the old module, it still works: the new scheme accepts it, or it's on the exception list. So long as it comes in whole, `--width` never refuses it, even if it's shorter than the width.
2. An exception lets in that one number and no other, not even one that's padded to it.
3. A number is on the exception list only if it was issued, the old module accepted it and the new scheme doesn't.
4. Apart from the bug, the changeover changes no answer: a number is cleaned as it always was, and one with no leading zero has the same check digit.
5. `exceptions` prints a list exactly when my file has at least one number and every other line is a number or blank, whatever the old module says of those numbers. If it stops for lines that aren't numbers, it names all of them and no others.
6. The counts of mistakes are exact, and no undetected mistake is left out. Each comes with two numbers that are both accepted and differ by just that mistake.
7. `slips` prints a slip exactly when `check`, with the same list, accepts both my number and the typed one, and its totals are exact.
8. No number that `complete --issued` prints equals, is one slip from, or differs only by leading zeros from an issued number or another that it prints, in its scheme.
9. Each body is either printed or named, and is held back only for the reason given. If its message can't be written, the exit code is 3.
10. Padding only ever adds zeros at the front, and a line that shows a padded number also shows the one that came in.
11. `--width N` accepts a number of N digits that has lost leading zeros, in two cases. One that `complete` printed may have lost any of them, so long as a digit is left. One that `exceptions` listed has to have lost them all and have two digits left, and with that list it's also shown whole.

## Other rules
Numbers:
- Two numbers are the same if their schemes and cleaned digits are, so an exception for `0123` also covers `01-23`. Slips and clashes are only looked for within a scheme.
- A number needs at least one digit before its check digit, which may be a zero that `--width` added. There's no longest number.
- `mod11` has weights 2 to 7 from the right, and writes a check value of 10 as 0, as the old module did. So it misses some substitutions.
- A slip may involve the check digit, and a swap is of two different digits.
- Counts are printed with commas between the thousands, and line numbers without.

Reading files:
- A line ends with LF or CR LF. Blank lines are skipped, and so is a byte order mark at the start of a file. Input is read to its end before any line is judged.
- A line with an unknown scheme, a zero byte or any other line break (a lone CR, VT, FF, NEL, U+2028 or U+2029) stops every command that reads it, before anything is printed. Skipping it could leave an issued number off the list. The first such line is reported alone, without any lines that aren't numbers.
- Text that the cleaning refuses isn't a number, and nor is a scheme with nothing after it. `compare` counts it as refused by both old and new, and `check` refuses it. Among `complete`'s bodies, the first such line stops the run and is reported alone.
- Only `exceptions` refuses a file with no numbers. The other commands take one, even as ISSUED.
- A missing or damaged exception list stops `check` and `slips`, which read it after their numbers. Without `--exceptions`, there are no exceptions.
- An option that's given twice is refused.

`compare` and `exceptions`:
- An issued number that the old module refuses, even one of a single digit, gets no exception. If its table accepts it, `compare` says so, and `check` accepts it.
- If only the old module accepts a number and the bug doesn't explain that, `compare` says "for an unknown reason". The number still gets an exception.
- The list is JSON, in the order of the file.
- No other command asks the old module's schemes, so that they can be retired.

`check --width`:
- A number that's longer than N is never cut short. A shorter one is padded, and judged by its table alone. So with `weighted731 00123` listed and `--width 5`, `0123` is refused.
- If its table refuses the padded number, but the one that came in may have been issued, that one is checked as it is without `--width`. It may have been issued if it's listed, or if it's valid both with and without its leading zeros, so that the old module accepted it too.
- Such a number is printed as it came, unless it's valid and its padded form is listed. Then the line shows both, and says plain "accepted".

`mistakes`:
- It counts numbers with leading zeros too, so the old module may refuse a pair that it prints.
- It needs memory in proportion to the square of the length, and time nearly in proportion to its cube. If memory runs out, it prints no counts.

`slips`:
- It counts a repeated number once, at its first line, and leaves refused numbers out of the totals. It lists a number's slips by the typed number, smallest first, and the totals in the order luhn, mod11, weighted731, verhoeff.
- A slip is "through an exception" if either of its numbers is accepted only by exception. One between two issued numbers is listed and counted from each side.

`complete`:
- Without `--issued`, it doesn't know which bodies are already in use, so a body whose number is listed would get a second check digit.
- With it, every number in ISSUED is taken, even a refused one, and so is each one printed earlier in the run. One that's held back isn't.
- "Is taken" wins over "is one slip from", which names the smallest such number. Both win over "differs only by leading zeros from", which names the shortest.
- ISSUED is read first. Every line of it that isn't a number is named, as in `issued line 4`.
- It prints all its numbers before it names any body, and stops at the first message that it can't write. If it gives up before that, even for lost output, it names no body as held back.
- It refuses one file or stream for both of its inputs before it reads anything, even an empty one such as /dev/null. If standard input is a terminal, /dev/tty counts as a name for it.
