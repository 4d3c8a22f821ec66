# Check Digit Changeover

`changeover` replaces an old C module's hand-coded check digit routines with small tables. It compares their answers, lists the issued numbers that pass only because of the old module's bug, and counts the typing mistakes that each scheme catches. It also shows which slips get through on your own numbers, and keeps new numbers clear of them.

The bug is that the old module drops leading zeros before it calculates. That's harmless in `luhn` and `mod11`, but gives wrong check digits in `weighted731` and `verhoeff`. The module's input cleaning is still used: it skips spaces, tabs, `-`, `.` and `/`, and reads `O` and `o` as 0, and `I` and `l` as 1.

## Running it
Build it with `stet build`, which needs a C compiler. That writes tmp/main, and tmp/main.foreign, which has to stay beside it.

Each line of input is a scheme and then a number. The file `-` is standard input.

    $ printf 'luhn 7992-7398-713\nweighted731 01-23\n' > tmp/issued
    $ tmp/main compare tmp/issued
    line 2: weighted731 0123: accepted only by the old module, which drops leading zeros
    2 numbers compared
      1 accepted by both
      1 accepted only by the old module, which drops leading zeros

Make the exception list once, as JSON, and check numbers with it from then on. `complete` gives new numbers their check digits.

    $ tmp/main exceptions tmp/issued > tmp/list.json
    2 issued, 2 accepted by the old module, 1 listed
    $ printf 'weighted731 0123\nweighted731 00123\n' | tmp/main check - --exceptions tmp/list.json
    line 1: weighted731 0123: accepted by exception
    line 2: weighted731 00123: refused
    $ echo 'weighted731 013' | tmp/main complete -
    weighted731 0136

**Warning:** `check` trusts its list. A number that's added to it by hand is accepted, even one that the old module refused.

A spreadsheet drops leading zeros, and `check --width N` puts them back. N is how many digits your numbers have, with the check digit, from 2 to 100. A shorter number gets zeros in front, and a longer one is never cut short.

    $ printf 'weighted731 125\nweighted731 127\nweighted731 0125\nweighted731 123\n' | tmp/main check - --width 4
    line 1: weighted731 0125 (from 125): accepted
    line 2: weighted731 0127 (from 127): refused
    line 3: weighted731 0125: accepted
    line 4: weighted731 123: accepted

Line 4 isn't padded, because 0123 isn't valid and 123 may be an issued number. Where the padded number isn't valid, one that's listed, or that both the old module and its table accept, is checked as it came. A padded number is never accepted by exception, since an exception covers only its exact number.

**Warning:** so with `--width`, a mistyped short number has two chances to pass in `weighted731` and `verhoeff`, padded and as it came. `mistakes` and `slips` don't count that.

If a number passes as it came, with no exception, and its padded form is listed, the line shows that form, so that you can match it to your issued file.

    $ echo 'weighted731 123' | tmp/main check - --width 4 -e tmp/list.json
    line 1: weighted731 0123 (from 123): accepted

**Warning:** if two issued numbers differ only by leading zeros, `--width` may show one as the other. `complete --issued` makes no new such pairs.

**Warning:** the cleaning skips dots and dashes, so a spreadsheet's `364.0` is read as 3640, and the range `100-199` as one number. With `--width`, an empty cell exported as `0` can be accepted.

A line that isn't a number may hide one that's in use. So `exceptions` prints no list until you've mended every such line, and names them all on standard error.

    $ printf 'weighted731 0123,Smith\nluhn 18\nluhn\n' | tmp/main exceptions -
    changeover: line 1: it isn't a number
    changeover: line 3: it isn't a number

Nor does it print a list from a file that's empty or all blank, as a failed export leaves. It says `the file has no numbers`, and exits with 2.

**Warning:** a second column of digits stays part of the number, since nothing tells it from a number written in groups. `weighted731 0123 2020-01-05` is read as 012320200105, so 0123 gets no exception. Remove any such column first. `slips`, below, names each issued number that would be refused, so run it with your list. It can't name a joined number that happens to be accepted, as about one in ten is.

`mistakes` counts over all valid numbers of one length, including the check digit. Each undetected mistake comes with a number that was meant and the one that was typed, both of which are accepted.

    $ tmp/main mistakes luhn 3
    substitutions: 2,700 possible, 2,700 caught, 0 undetected
    neighbor swaps: 180 possible, 176 caught, 4 undetected
      at digit 1, 09 typed as 90, in 1 number: 091 -> 901
      at digit 1, 90 typed as 09, in 1 number: 901 -> 091
      at digit 2, 09 typed as 90, in 1 number: 109 -> 190
      at digit 2, 90 typed as 09, in 1 number: 190 -> 109

**Warning:** `mistakes` counts from the tables alone, and each exception lets through slips that it doesn't count. With `weighted731 0123` listed, `check` accepts both it and `0125`, though `mistakes` says that the scheme catches every substitution.

`slips` shows that on your own numbers. A slip is one substitution or neighbor swap. It makes every slip in each issued number, and lists those that `check` would accept with the same list. It names each number that `check` would refuse, and counts a repeated one once.

    $ printf 'weighted731 0123\nweighted731 0125\nluhn 19\n' | tmp/main slips - -e tmp/list.json
    line 1: weighted731 0123 -> 0103: reaches nobody, through an exception
    line 1: weighted731 0123 -> 0125: reaches line 2, through an exception
    line 1: weighted731 0123 -> 0723: reaches nobody, through an exception
    line 1: weighted731 0123 -> 4123: reaches nobody, through an exception
    line 2: weighted731 0125 -> 0123: reaches line 1, through an exception
    line 3: luhn 19: refused
    weighted731: 2 numbers
      substitutions: 72 possible, 5 undetected, 5 through an exception, 2 to another customer
      neighbor swaps: 6 possible, 0 undetected, 0 through an exception, 0 to another customer

With `--issued`, `complete` holds back a body whose number is taken, is one slip from one that's taken, or differs from one only by leading zeros, and names it on standard error. Every number in that file is taken, and so is each one that this run has printed. Add the printed numbers to the file before the next run. The bodies can't come from that same file or stream, under any name.

    $ printf 'weighted731 012\nweighted731 013\nweighted731 12\n' | tmp/main complete - --issued tmp/issued
    weighted731 0136
    changeover: line 1: weighted731 0125 is one slip from 0123
    changeover: line 3: weighted731 123 differs only by leading zeros from 0123

**Warning:** two runs of `complete --issued` at once can give out the same number, and `slips` doesn't name repeats.

The exit code is 1 if `compare` found a difference, `check` or `slips` refused a number, a slip reaches another customer or `complete` held a body back. It's 2 for a bad argument or file, and 3 if the output, or the message for a held-back body, couldn't be written.

A million numbers take a few seconds, and so do the mistakes for a length of 1,000. `slips` and `complete --issued` take about 3 seconds on 200,000 numbers of 8 digits. Their time grows with the square of a number's length, so one of 10,000 digits takes about as long.

## Where things are
- legacy/ is the old module. src/legacy.stet and src/legacy.c call it, in a sandbox.
- src/schemes.stet declares the tables, and src/tables.stet is the one routine that reads them.
- src/exceptions.stet makes and applies the list, and src/counting.stet counts mistakes.
- src/checking.stet gives `check`'s verdicts, and src/padding.stet decides which numbers to pad.
- src/slips.stet tries the slips in issued numbers, and src/issuing.stet decides which new numbers to hold back.
- src/promises.stet says what each command promises, and src/brute_force.stet what a count of mistakes means. The lemmas are in src/proofs/.
- NOTES.md has the rules, and what was decided where the spec is silent.

## What's proved
A number is "valid" if its scheme's table accepts it, and "listed" if it's on the exception list. Two numbers are the same only if their schemes and cleaned digits are, leading zeros included, so `luhn 18` isn't `luhn 0018`. The rules for each command hold whenever it exits with 0 or 1.

Reading files, and giving up:
- **No line is lost.** Each line that isn't blank is read once and in order, with its own scheme, text and line number. A line with an unknown scheme, a zero byte or a stray line break stops the command.
- **If `exceptions` or `slips` gives up at lines that aren't numbers, it names all of them and no others,** once each and in order. It prints nothing on standard output, and exits with 2.
- **A command gives up only for a reason:** one of those above, a line that isn't a number in `complete`, a file with no numbers in `exceptions`, one file or stream for both of `complete`'s inputs, a damaged list, or a failure to read or print.

`exceptions` and `compare`:
- **No number in your issued file is locked out.** `exceptions` prints a list only if the file has at least one number, and every line is blank or was read as a number. Each of those numbers that the old module accepts is valid or listed.
- **Nothing extra is listed.** Each listed number is in your file, is accepted by the old module, and isn't valid. Reading the printed JSON gives the same list.
- **`compare` prints a line for each difference and no other.** Each total is the number of lines with that outcome, and the totals add up to the numbers read. It exits with 1 exactly when there's a difference.

`check`:
- **It prints the right verdict for each line.** A number that's checked as it came is accepted exactly when it's valid or listed, and any other exactly when it's valid once padded. It exits with 1 exactly when a line is refused, and never asks the old module's schemes.
- **An exception covers only that exact number,** as it came in. So a listed number that has lost only some of its zeros, or has just one digit left, may be refused, even with `--width`.
- **A number of N digits that's listed because of the bug is shown whole and accepted with `--width N`,** after losing all its leading zeros, if two digits are left. That the bug accounts for every number that `exceptions` lists is only tested.
- **A number of N digits that `complete` printed is accepted with `--width N`,** however many of its leading zeros were dropped, so long as a digit is left.
- **Padding only adds zeros at the front,** and a line that shows a padded number also shows the one that came in.
- **No width locks out an issued number that worked with the old module,** if it comes in whole and you give `check` your list. That's proved for listed numbers, and for valid ones with no leading zero. For a valid one with a leading zero, `check` works out whether the old module would accept it, and that's only tested.

`mistakes`, which leaves out exceptions and `--width`:
- **Its counts are exact,** for every scheme and length: they're what trying every number would give. A substitution or swap that turns any valid number into another has one line, and no other mistake has one.
- **Each of those lines shows its mistake.** Its two numbers are valid, have the length that was asked for, and differ by just the digits that the line names, at the place that it names. The search for them always finds such a pair.

`slips`:
- **It prints a slip exactly when `check` would accept both numbers,** with the same list and no `--width`. Each is printed once, under its number's first line and smallest first, and each refused number is named. It exits with 1 exactly when a number is refused or a slip reaches another in the file, and never asks the old module's schemes.
- **Its totals are exact.** They count the printed slips. In each accepted number, "possible" counts nine substitutions for each digit, and one swap for each two different neighbors.

`complete`:
- **Each number that it prints is valid,** and is a cleaned body with one more digit. Without `--issued`, it prints one for every body.
- **With `--issued`, no number that it prints equals, is one slip from, or differs only by leading zeros from one in that file or another that it prints,** in its scheme.
- **Each body is either printed or named as held back,** in order. It's held back only for one of those three reasons, and the message gives the first that's true. It names the smallest number that's one slip away, or the shortest with other zeros. It exits with 1 exactly when it holds one back.
- **If a held-back body's message can't be written, it exits with 3.**

### Where the proofs stop
- They know your issued numbers only as the cleaning reads them from your file. One that's missing, cut short or joined to a second column isn't protected.
- They cover which lines and bodies are named in messages, and that those for bodies are written. That the others reach standard error, and that nothing else does, is only tested.
- They take the old module's answers as they come, and say nothing about the C code. Its schemes aren't asked about text that its cleaning refuses.
- They take the tables, which one each scheme uses, and the step that reads one digit by a table, as the meaning of "valid". A wrong entry would leave every proof true.
- They start after the command line is parsed, and rely on Stet's libraries for files, JSON and big numbers.
- They don't rule out a run that panics or runs out of memory, which ends with another exit code.

## What's checked at run time
- What the C code returns for a cleaned number, and each number in an exception list, has to be digits.
- The two numbers for each undetected mistake are still checked on every run, though that check is proved to pass.

## What's only tested
- The C code: the cleaning of every byte, and the bug's exact effect.
- That the tables match the published formulas and, apart from the bug, the old module. That's on every number of up to four digits with no leading zero, on generated numbers, and on some of 70,000 digits.
- Which characters count as line breaks.
- The words for `compare`'s outcomes, and whether it blames a difference on the bug.
- That the exception list is in the order of the file.
- That `complete` refuses one file or stream for both of its inputs, and takes two different ones.
- Which file's fault is reported when two have one, and which lines `complete` names when it gives up.
- That the schemes' totals in `slips` come in the order luhn, mod11, weighted731, verhoeff.
- Parsing the command line, including which values of `--width` are refused, what's written to standard error, and the exit code of a run that gives up for any other reason.

The counts are tested as well as proved, in case the claim is wrong: against trying every number of up to 5 digits, against `mod11`'s formula at lengths up to 30, and against the schemes' known properties at lengths up to 40. So are `slips` and `complete --issued`, against slow models on short numbers, and against counts that were worked out separately for 200,000. `check --width` is tested against a slow model that asks the real old module.
