# Check Digit Changeover

Customer numbers end in a check digit, which exposes typing mistakes. `changeover` helps you replace an old C module's check digit routines with small tables, without locking out a customer.

The old module has a bug: it drops leading zeros before it calculates. That's harmless in the schemes `luhn` and `mod11`, but gives wrong check digits in `weighted731` and `verhoeff`. So the program lists the issued numbers that pass only because of the bug, and goes on accepting them as exceptions.

## Running a changeover
Build the program with `stet build`, which needs a C compiler. That writes tmp/main, and tmp/main.foreign, which has to stay beside it. Read [the limits](#limits) before you use real numbers.

**1. Put every issued number in a file.** Each line is a scheme and then a number. The old module still cleans each number: it skips spaces, tabs, `-`, `.` and `/`, and reads `O` and `o` as 0, and `I` and `l` as 1.

    $ printf 'luhn 7992-7398-713\nweighted731 01-23\n' > tmp/issued

**2. See where the old module and the tables disagree.**

    $ tmp/main compare tmp/issued
    line 2: weighted731 0123: accepted only by the old module, which drops leading zeros
    2 numbers compared
      1 accepted by both
      1 accepted only by the old module, which drops leading zeros

**3. Make the exception list, once.** You get no list from a file with no numbers, or until you've mended every line that isn't a number.

    $ tmp/main exceptions tmp/issued > tmp/list.json
    2 issued, 2 accepted by the old module, 1 listed

**4. See which slips would get through.** A slip is one digit typed as another, or two neighbors swapped. `slips` tries them all in your numbers, and also names any of your numbers that would be refused.

    $ tmp/main slips tmp/issued --exceptions tmp/list.json
    line 2: weighted731 0123 -> 0103: reaches nobody, through an exception
    line 2: weighted731 0123 -> 0125: reaches nobody, through an exception
    line 2: weighted731 0123 -> 0723: reaches nobody, through an exception
    line 2: weighted731 0123 -> 4123: reaches nobody, through an exception
    luhn: 1 number
      substitutions: 99 possible, 0 undetected, 0 through an exception, 0 to another customer
      neighbor swaps: 9 possible, 0 undetected, 0 through an exception, 0 to another customer
    weighted731: 1 number
      substitutions: 36 possible, 4 undetected, 4 through an exception, 0 to another customer
      neighbor swaps: 3 possible, 0 undetected, 0 through an exception, 0 to another customer

**5. Check numbers with the list from now on.** The file `-` is standard input.

    $ printf 'weighted731 0123\nweighted731 00123\n' | tmp/main check - --exceptions tmp/list.json
    line 1: weighted731 0123: accepted by exception
    line 2: weighted731 00123: refused

If a spreadsheet has dropped leading zeros, `--width N` puts them back. N is how many digits your numbers have, with the check digit, from 2 to 100. A short number that may have been issued as it is still passes.

    $ printf 'weighted731 125\nweighted731 123\n' | tmp/main check - --exceptions tmp/list.json --width 4
    line 1: weighted731 0125 (from 125): accepted
    line 2: weighted731 0123 (from 123): accepted

**6. Issue new numbers.** `complete` adds a check digit to each body, which is a number without one. With `--issued`, it holds back any number that's taken, is one slip from a taken one, or differs from one only by leading zeros. Add the new numbers to your file before the next run.

    $ printf 'weighted731 012\nweighted731 013\n' | tmp/main complete - --issued tmp/issued > tmp/new
    changeover: line 1: weighted731 0125 is one slip from 0123
    $ tee -a tmp/issued < tmp/new
    weighted731 0136

To judge a scheme itself, `mistakes` counts its slips over all numbers of one length. It shows each one that's missed with two numbers that both pass.

    $ tmp/main mistakes luhn 3
    substitutions: 2,700 possible, 2,700 caught, 0 undetected
    neighbor swaps: 180 possible, 176 caught, 4 undetected
      at digit 1, 09 typed as 90, in 1 number: 091 -> 901
      at digit 1, 90 typed as 09, in 1 number: 901 -> 091
      at digit 2, 09 typed as 90, in 1 number: 109 -> 190
      at digit 2, 90 typed as 09, in 1 number: 190 -> 109

The exit code is 1 if a command finds a difference, a refused number, a slip that reaches another customer or a body to hold back. It's 2 for a bad argument or file, and 3 if the output, or a held-back body's message, couldn't be written.

## Limits
- **A number that's missing from your file, or cut short, isn't protected.**
- **A second column of digits becomes part of the number,** so remove it first. `weighted731 0123 2020-01-05` is read as 012320200105, and 0123 gets no exception. `slips` names such a number unless it happens to be accepted, as about one in ten is.
- **The cleaning skips dots and dashes,** so a spreadsheet's `364.0` is read as 3640, and the range `100-199` as one number.
- **`check` trusts its list.** It accepts a number that's added by hand, even one that the old module refused.
- **Each exception lets through slips that `mistakes` doesn't count.** Above, both 0123 and 0125 pass, though the scheme catches every substitution. `slips` shows these.
- **`--width` gives a mistyped short number two chances to pass** in `weighted731` and `verhoeff`, padded and as it came. `mistakes` and `slips` don't count that. An empty cell that's exported as `0` can pass too.
- **`--width` may refuse a listed number** that has lost only some of its zeros, or has just one digit left.
- **`--width` may show one issued number as another,** if they differ only by leading zeros. `complete --issued` makes no new such pairs.
- **Two runs of `complete --issued` at once can give out the same number,** and `slips` doesn't name repeats.
- **`complete` can't read its bodies and the issued numbers from one file or stream,** under any name.
- **`slips` and `complete --issued` slow down with the square of a number's length.** They take about 3 seconds on 200,000 numbers of 8 digits, or on one of 10,000 digits. The other commands take a few seconds on a million numbers, or for the mistakes at a length of 1,000.

## What's proved
A number is "valid" if its scheme's table accepts it, and "listed" if it's on the exception list. Leading zeros count, so `luhn 18` isn't `luhn 0018`. These hold whenever a command exits with 0 or 1:

- **No line is lost.** Each one that isn't blank is read once, in order.
- **`compare` prints every difference and no other,** and its totals are exact.
- **`exceptions` locks nobody out, and lists nothing extra.** It lists just the numbers in your file that the old module accepts and that aren't valid, and the list reads back the same.
- **`check` gives the right verdict.** A number that's checked as it came is accepted exactly when it's valid or listed, and any other exactly when it's valid once padded. An exception covers only its exact number.
- **`--width` only adds zeros at the front,** and shows what came in too. It never refuses a whole number that's listed, or that's valid with no leading zero.
- **`--width N` accepts an N-digit number from `complete`,** however many leading zeros it has lost, if a digit is left. One of N digits that's listed because of the bug is accepted and shown whole, if it has lost them all and two digits are left.
- **`slips` prints a slip exactly when `check`, without `--width`, would accept both numbers.** It names each refused number, and its totals are exact.
- **`complete` prints only valid numbers,** each a body with one more digit, and leaves out only those that it names as held back.
- **With `--issued`, no new number equals, is one slip from, or differs only by leading zeros from an issued or another new one,** in its scheme. A body is held back only for the reason given.
- **The counts from `mistakes` are exact,** for every scheme and length. Each slip that's missed has one line, with two valid numbers that differ by just that slip.

It's also proved that a command exits with 1 in just the cases given above, and gives up only for a cause, such as a bad line, a damaged list or a failure to read or write. If `exceptions` or `slips` stops at lines that aren't numbers, it names all of them and no others. If a held-back body's message can't be written, the exit code is 3.

The proofs take the old module's answers as they come, and its schemes aren't asked about text that its cleaning refuses. They take the tables, and the step that reads them, as the meaning of "valid", so a wrong entry would leave every proof true. They start after the command line is parsed, and rely on Stet's libraries. They don't rule out a panic or running out of memory.

## What's only tested
- The C code is only tested, both its cleaning and the exact effect of its bug. Each number that it cleans, like each one in a list, is checked to be digits as the program runs.
- The tables are tested against the published formulas and the old module.
- Tests show that the bug accounts for every number that `exceptions` lists, and that no width refuses a whole valid number with a leading zero that the old module accepted.
- Tests cover the command line, the refusal of one file for both of `complete`'s inputs, and which characters are line breaks.
- Tests cover the words for `compare`'s outcomes and whether it blames the bug, and the order of the exception list and of the totals in `slips`.
- Tests cover which fault is reported first, which lines `complete` names when it gives up, what else reaches standard error, and the other exit codes for giving up.

In case a claim is wrong, `mistakes`, `slips`, `complete --issued` and `check --width` are also tested against slow models.

## Where things are
- legacy/ is the old module, which src/legacy.stet and src/legacy.c call in a sandbox.
- src/schemes.stet declares the tables, and src/tables.stet reads them.
- src/commands.stet has the six commands, and leads to the module that does each one's work. src/promises.stet says what they promise, and the lemmas are in src/proofs/.
- Each command's tests are in src/end_to_end/, and the scripts in test/ try the built program.
- NOTES.md has the rules that must always hold, and the details that this page leaves out.
