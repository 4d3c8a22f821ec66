#!/bin/sh
# Runs complete --issued, in $PROGRAM, with 200,000 bodies and as many issued numbers.
set -eu
. "$(dirname "$0")/helpers.sh"

issue_zero_padded_numbers

# The first half of these bodies are in use. Each one is printed or named.
seq -f 'verhoeff %07.0f' 100001 300000 > bodies
expect_findings complete bodies --issued issued
same "held back" "$(grep -c '' err)" 100095
same "printed" "$(grep -c '' out)" 99905

# No slip leads from a new number to any customer, so the count is that of the old numbers alone.
cat issued out > grown
expect_findings slips grown --exceptions list
same "slips to another customer" "$(grep -c 'reaches line' out)" 28432

# Without their zeros, the old bodies would give the old numbers without theirs.
seq -f 'verhoeff %.0f' 1 200000 > short_bodies
expect_findings complete short_bodies --issued issued
test ! -s out
same "held back for zeros" "$(grep -c 'differs only by leading zeros' err)" 200000
awk '{ print "verhoeff", $NF }' err | cmp - issued

# A number has no limit on its length.
{ printf 'verhoeff '; seq 1 1500 | tr -d '\n'; } > long_body
expect_exit 0 "$PROGRAM" complete long_body --issued issued
"$PROGRAM" complete long_body | cmp - out
