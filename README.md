# Check Digit Changeover

`changeover` replaces an old C module's hand-coded check digit routines with small tables. It compares their answers, lists the issued numbers that pass only because of the old module's bug, and counts the typing mistakes that each scheme catches.

The bug is that the old module drops leading zeros before it calculates. That's harmless in `luhn` and `mod11`, but gives wrong check digits in `weighted731` and `verhoeff`. The module's input cleaning is still used: it skips spaces, tabs, `-`, `.` and `/`, and reads `O` and `o` as 0, and `I` and `l` as 1.

## Running it
Build it with `stet build`, which needs a C compiler. That writes tmp/main, and tmp/main.foreign, which has to stay beside it.

Each line of input is a scheme and then a number. The file `-` is standard input.

    $ printf 'luhn 7992-7398-713\nweighted731 01-23\n' > tmp/issued
    $ tmp/main compare tmp/issued
    line 2: weighted731 0123: accepted only by the old module, which drops leading zeros
    2 numbers compared
      1 accepted by both
      1 accepted only by the old module, which drops leading zeros

Make the exception list once, as JSON, and check numbers with it from then on. `complete` gives new numbers their check digits.

    $ tmp/main exceptions tmp/issued > tmp/list.json
    2 issued, 2 accepted by the old module, 1 listed
    $ printf 'weighted731 0123\nweighted731 00123\n' | tmp/main check - --exceptions tmp/list.json
    line 1: weighted731 0123: accepted by exception
    line 2: weighted731 00123: refused
    $ echo 'weighted731 013' | tmp/main complete -
    weighted731 0136

`mistakes` counts over all valid numbers of one length, including the check digit. Each undetected mistake comes with a number that was meant and the one that was typed, both of which are accepted.

    $ tmp/main mistakes luhn 3
    substitutions: 2,700 possible, 2,700 caught, 0 undetected
    neighbor swaps: 180 possible, 176 caught, 4 undetected
      at digit 1, 09 typed as 90, in 1 number: 091 -> 901
      at digit 1, 90 typed as 09, in 1 number: 901 -> 091
      at digit 2, 09 typed as 90, in 1 number: 109 -> 190
      at digit 2, 90 typed as 09, in 1 number: 190 -> 109

The exit code is 1 if `compare` found a difference or `check` refused a number, and 2 for a bad argument or file. A million numbers take 2 or 3 seconds, and so do the mistakes for a length of 1,000.

## Where things are
- legacy/ is the old module. src/legacy.stet and src/legacy.c call it, in a sandbox.
- src/schemes.stet declares the tables, and src/tables.stet is the one routine that reads them.
- src/exceptions.stet makes and applies the list, and src/counting.stet counts mistakes.
- NOTES.md has the rules, and what was decided where the spec is silent.

## What's proved
Here "valid" means that the scheme's table accepts the number.
- **No issued number is locked out.** The old module is asked about every issued number that was read. Each one that it accepts is valid or is on the printed list.
- **The list has nothing else on it,** and its JSON reads back as the same list.
- **An exception covers only that exact number:** the same scheme and the same digits, leading zeros included.
- Checking never asks the old module's schemes, skips no number that was read, and notes a refusal exactly when something isn't a number, or is neither valid nor listed.
- Completing a body keeps its digits, and gives a valid number.

## What's checked at run time
The two numbers for each undetected mistake are checked on every run: both have to be valid, and differ by just that mistake. If they didn't, the program would stop without reporting anything. That check is proved right, but the search for the numbers is only tested.

## What's only tested
- The C code, and that the tables match both the published formulas and, apart from the bug, the old module.
- That the counts are exact and leave no mistake out. They're compared with trying every number of up to 5 digits, and with the schemes' known properties at 40 digits.
- Reading the input's lines, blaming a difference on the bug, the wording of the reports, and the exit codes.
