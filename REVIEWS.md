# Reviews

## 2027-01-06, at 2cad6e6
No bug found.

### What was tried
- A separate model of the four schemes and the old bug agreed with `exceptions` and `compare` on every number of up to 5 digits, with `mistakes` at lengths 2 to 5, and with `slips` and `complete --issued` on 30 crowded random files with repeats.
- `check` accepted every such number that the old module accepts, at widths 2 to 8, 13 and 100, and every valid one at its own width with any of its leading zeros dropped.
- Odd input: line endings, byte order marks, UTF-16, spreadsheet formats, bad and repeated options, and a list that was damaged, doubled or cut at every byte.
- Odd files: links, pipes, closed streams, a file replaced or emptied during a run, the program piped into itself, and a missing main.foreign. README.md's examples print what it shows.
- Size: 5 million numbers took 23 s to list and 13 s to check. `slips` and `complete --issued` took under 3 s on 200,000 in each scheme. A number of 20 million digits, a million bad lines and `mistakes` at length 1,000 each took 3 s or less.

### For the owner to decide
These follow from the rules as they're written, so they aren't counted as bugs, but each could hurt a user. The worst come first.

1. **`--width` lets through typing mistakes that the scheme would catch.** `weighted731 0125`, mistyped as `0123`, is refused. Once it has lost its zero, `check --width 4` prints `weighted731 123: accepted`, even if 123 was never issued. The ticket's words would give `0123 (from 123): refused`. On 2,000 numbers of 8 digits with bodies under 200,000 and their zeros dropped, 7.5% of substitutions passed in `weighted731` and 10.4% in `verhoeff`. With the zeros kept, none did. `mistakes` and `slips` don't count these. This is NOTES.md's first open question: is any issued number shorter than N?
2. **`--width` can show another customer's number.** With `luhn 18` issued, `complete --issued` gives the body `luhn 001` the number `0018`. `check --width 4` then prints the first customer's `luhn 18` as `luhn 0018 (from 18): accepted`. Should `complete --issued` hold back a number that differs from a taken one only by leading zeros?
3. **A spreadsheet's `.0` becomes a digit.** `luhn 0364`, exported as `364.0`, gives `luhn 3640: accepted`, with or without `--width 4`, since the old cleaning skips dots. Of the first 20,000 numbers of 8 digits, written that way, `--width 8` accepted from 10% (`luhn`) to 35% (`weighted731`) as a different number. Also, an empty cell that's exported as `0` gives `luhn 0000 (from 0): accepted`.
4. **A damaged issued file can still give a short list, with exit code 0.** `weighted731 0123 2020-01-05`, which README.md warns of, leaves 0123 off the list. So does a file that's cut short at `weighted731 012`. The only sign from `exceptions` is the counts in its summary.
5. **`--width` refuses some real customers.** With `weighted731 00123` and `verhoeff 00000` listed, `--width 5` refuses them when they come in as `0123` and `0` (NOTES.md's second open question). And `weighted731 0125`, which `complete` printed, is refused with `--width 6`: the short numbers that are protected are those that worked with the old module.
6. **Standard input can be named twice under two names.** `echo 'weighted731 013' | tmp/main complete - --issued /dev/stdin` reads it all as ISSUED, prints nothing and exits with 0. With `-` for both, it exits with 2.

The owner has already settled two more: `check` trusts its list (`luhn 19`, added by hand, is accepted), and `mistakes` doesn't count the slips that exceptions let through.
