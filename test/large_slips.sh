#!/bin/sh
# Runs 200,000 zero-padded numbers of 8 digits through slips, complete and check, in $PROGRAM.
set -eu
. "$(dirname "$0")/helpers.sh"

# Each command has a minute, and has something to report.
expect_findings() { expect_exit 1 timeout 60 "$PROGRAM" "$@"; }

# The old module dropped the zeros, so it gave each body the check digit of its shorter form.
seq 1 200000 | sed 's/^/verhoeff /' | "$PROGRAM" complete - |
  awk '{ printf "verhoeff %08d\n", $2 }' > issued
expect_exit 0 "$PROGRAM" exceptions issued
mv out list
same summary "$(cat err)" "200,000 issued, 200,000 accepted by the old module, 200,000 listed"

expect_findings slips issued --exceptions list
cat > totals <<'END'
verhoeff: 200,000 numbers
  substitutions: 14,400,000 possible, 1,622,230 undetected, 1,622,230 through an exception, 22,230 to another customer
  neighbor swaps: 1,180,003 possible, 138,436 undetected, 138,436 through an exception, 6,202 to another customer
END
tail -n 3 out | cmp - totals
same "slips listed" "$(grep -c -- '->' out)" 1760666
same "slips to another customer" "$(grep -c 'reaches line' out)" 28432

# The first half of these bodies are in use. Each one is printed or named.
seq -f 'verhoeff %07.0f' 100001 300000 > bodies
expect_findings complete bodies --issued issued
same "held back" "$(grep -c '' err)" 100095
same "printed" "$(grep -c '' out)" 99905

# No slip leads from a new number to any customer.
cat issued out > grown
expect_findings slips grown --exceptions list
same "slips to another customer" "$(grep -c 'reaches line' out)" 28432

# Without their zeros, the old bodies would give the old numbers without theirs.
seq -f 'verhoeff %.0f' 1 200000 > short_bodies
expect_findings complete short_bodies --issued issued
test ! -s out
same "held back for zeros" "$(grep -c 'differs only by leading zeros' err)" 200000
awk '{ print "verhoeff", $NF }' err | cmp - issued

# Once a spreadsheet has dropped their zeros, the old numbers are all shown whole.
sed -E 's/ 0+/ /' issued | expect_exit 0 "$PROGRAM" check - --exceptions list --width 8
cut -d' ' -f3,4 out | cmp - issued

# A number has no limit on its length here either.
{ printf 'verhoeff '; seq 1 1500 | tr -d '\n'; } | "$PROGRAM" complete - --issued issued > long
expect_exit 0 "$PROGRAM" slips long
expect_text out 'substitutions: 44,046 possible, 0 undetected'
