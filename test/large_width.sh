#!/bin/sh
# Runs large files of numbers that have lost their zeros through check --width, in $PROGRAM.
set -eu
. "$(dirname "$0")/helpers.sh"

issue_zero_padded_numbers

# Once a spreadsheet has dropped their zeros, the old numbers are all shown whole.
sed -E 's/ 0+/ /' issued | expect_exit 0 "$PROGRAM" check - --exceptions list --width 8
cut -d' ' -f3,4 out | cmp - issued

# With their zeros dropped, all the numbers that `complete` printed still pass, at the widest width.
seq -f 'verhoeff %099g' 0 99999 | "$PROGRAM" complete - > wide
sed -E 's/ 0+([0-9])/ \1/' wide > dropped
expect_exit 0 "$PROGRAM" check dropped --width 100
cut -d' ' -f3,4 out | cmp - wide
