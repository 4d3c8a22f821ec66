# Reviews

## 2027-01-06, at 2cad6e6
No bug found.

### What was tried
- A separate model of the four schemes and the old bug agreed with `exceptions` and `compare` on every number of up to 5 digits, with `mistakes` at lengths 2 to 5, and with `slips` and `complete --issued` on 30 crowded random files with repeats.
- `check` accepted every such number that the old module accepts, at widths 2 to 8, 13 and 100, and every valid one at its own width with any of its leading zeros dropped.
- Odd input: line endings, byte order marks, UTF-16, spreadsheet formats, bad and repeated options, and a list that was damaged, doubled or cut at every byte.
- Odd files: links, pipes, closed streams, a file replaced or emptied during a run, the program piped into itself, and a missing main.foreign. README.md's examples print what it shows.
- Size: 5 million numbers took 23 s to list and 13 s to check. `slips` and `complete --issued` took under 3 s on 200,000 in each scheme. A number of 20 million digits, a million bad lines and `mistakes` at length 1,000 each took 3 s or less.

### For the owner to decide
These follow from the rules as they're written, so they aren't counted as bugs, but each could hurt a user. The worst come first.

1. **`--width` lets through typing mistakes that the scheme would catch.** `weighted731 0125`, mistyped as `0123`, is refused. Once it has lost its zero, `check --width 4` prints `weighted731 123: accepted`, even if 123 was never issued. The ticket's words would give `0123 (from 123): refused`. On 2,000 numbers of 8 digits with bodies under 200,000 and their zeros dropped, 7.5% of substitutions passed in `weighted731` and 10.4% in `verhoeff`. With the zeros kept, none did. `mistakes` and `slips` don't count these. This is NOTES.md's first open question: is any issued number shorter than N?
2. **`--width` can show another customer's number.** With `luhn 18` issued, `complete --issued` gives the body `luhn 001` the number `0018`. `check --width 4` then prints the first customer's `luhn 18` as `luhn 0018 (from 18): accepted`. Should `complete --issued` hold back a number that differs from a taken one only by leading zeros?
3. **A spreadsheet's `.0` becomes a digit.** `luhn 0364`, exported as `364.0`, gives `luhn 3640: accepted`, with or without `--width 4`, since the old cleaning skips dots. Of the first 20,000 numbers of 8 digits, written that way, `--width 8` accepted from 10% (`luhn`) to 35% (`weighted731`) as a different number. Also, an empty cell that's exported as `0` gives `luhn 0000 (from 0): accepted`.
4. **A damaged issued file can still give a short list, with exit code 0.** `weighted731 0123 2020-01-05`, which README.md warns of, leaves 0123 off the list. So does a file that's cut short at `weighted731 012`. The only sign from `exceptions` is the counts in its summary.
5. **`--width` refuses some real customers.** With `weighted731 00123` and `verhoeff 00000` listed, `--width 5` refuses them when they come in as `0123` and `0` (NOTES.md's second open question). And `weighted731 0125`, which `complete` printed, is refused with `--width 6`: the short numbers that are protected are those that worked with the old module.
6. **Standard input can be named twice under two names.** `echo 'weighted731 013' | tmp/main complete - --issued /dev/stdin` reads it all as ISSUED, prints nothing and exits with 0. With `-` for both, it exits with 2.

The owner has already settled two more: `check` trusts its list (`luhn 19`, added by hand, is accepted), and `mistakes` doesn't count the slips that exceptions let through.

## 2027-01-06, at 21f8732
No bug found. The code is the same as in the review above, so this one looked where that didn't.

### What was tried
- Longer numbers, against the real C module called directly and a separate model of the schemes: 4,000 issued numbers of up to 100 digits, with up to 49 leading zeros, separators and look-alike letters, and 445 with lengths around each power of two from 256 to 1,048,576. Both lists were exact and in order.
- Every `--width` from 2 to 100. None locked out one of those 4,000, and `complete`'s numbers came back whole, however many zeros they had lost.
- One command against another: `slips` agreed with `check` on 185,837 slips. All 32,522 pairs from `mistakes` at lengths 2 to 33, 64 and 100 showed their mistake and passed `check`.
- The C code: a million random texts under the address and undefined-behavior sanitizers, and its process killed, crashed or paused during a run. Each such run gave the full answer, or printed nothing on standard output and failed.
- Signals, a terminal as input, non-blocking pipes that stalled for 35 s, a slow reader of 100,000 messages, and limits on open files and file size. No output was lost with exit code 0 or 1.
- Lists that are JSON of the wrong shape (missing, repeated or unknown keys, nulls, numbers for digits, one list inside another), odd spellings of N and LENGTH, odd file names, and starting the program through a link.
- A busy machine: `exceptions` on 200,000 numbers took 0.9 s when idle, and at most 6.4 s with every core loaded. Twelve runs at once on 600,000 were all right, but took 58 s, where one takes 3 s. `slips` took 8 s on 200,000 numbers of 30 digits.

### For the owner to decide
The six above still stand. These also follow from the rules as they're written, and the worst come first.

1. **Two runs of `complete --issued` at once can give out the same number, and `slips` won't show it.** With 200,000 numbers in `issued` and `luhn 555` in `bodies`, two runs of `complete bodies --issued issued >> issued` at once both added `luhn 5553` and exited with 0. README.md does say to add the printed numbers before the next run. But `slips` counts a repeated number once, as its ticket asks, so it gives no sign that two customers share one. The same goes for `01-23` and `O123`. Should `slips` name repeats?
2. **Empty input gives a good-looking empty list, with exit code 0.** If the command before `exceptions -` in a pipe fails, the list is empty, and would lock out every customer who needs an exception. `exceptions issued > issued` does the same. The only sign from `exceptions` is `0 issued` in its summary. Should it refuse a file with no numbers?
3. **`--width` often doesn't put back an old customer's zeros.** With `verhoeff 00012340` listed, `12340` and `--width 8` give `verhoeff 12340: accepted`. That line shows a number that was never issued, and doesn't mention the exception. Of the old module's 8-digit numbers for bodies 1 to 20,000, all stayed unpadded in `verhoeff`, and 44% in `weighted731`. Nobody was refused, but those lines can't be matched to the issued file by their digits. It's another cost of NOTES.md's open questions.
4. **The old cleaning turns more ordinary text into numbers.** `complete` reads the range `luhn 100-199` as one body and prints `luhn 1001999`, and gives `luhn I/O` the number `109`, with exit code 0. With `--width 4`, the amount `luhn 0.00` is accepted as `0000`.
5. **If standard error can't be written, held-back bodies aren't named.** `complete --issued` with `2> /dev/full` still exits with 1, and not 3.
6. **Many examples from `mistakes weighted731` don't work in the old module.** At length 8, it refuses a number in 36 of the 70 pairs, as in `00000721 -> 00000271`, because of their leading zeros. `check` accepts them all, so they're right, but they could puzzle someone who tries them before the changeover. A comment in src/counting.stet says that examples avoid leading zeros.
