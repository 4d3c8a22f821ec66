#!/bin/sh
# Runs 200,000 zero-padded numbers of 8 digits through slips, in $PROGRAM.
set -eu
. "$(dirname "$0")/helpers.sh"

issue_zero_padded_numbers

expect_findings slips issued --exceptions list
cat > totals <<'END'
verhoeff: 200,000 numbers
  substitutions: 14,400,000 possible, 1,622,230 undetected, 1,622,230 through an exception, 22,230 to another customer
  neighbor swaps: 1,180,003 possible, 138,436 undetected, 138,436 through an exception, 6,202 to another customer
END
tail -n 3 out | cmp - totals
same "slips listed" "$(grep -c -- '->' out)" 1760666
same "slips to another customer" "$(grep -c 'reaches line' out)" 28432

# A number has no limit on its length.
{ printf 'verhoeff '; seq 1 1500 | tr -d '\n'; } | "$PROGRAM" complete - > long
expect_exit 0 "$PROGRAM" slips long
expect_text out 'substitutions: 44,046 possible, 0 undetected'
