#!/bin/sh
# Runs a whole changeover of a million numbers through the built program, $PROGRAM.
set -eu
. "$(dirname "$0")/helpers.sh"

# Of all the numbers of six digits, a tenth pass. Of the 10,000 bodies that start with a zero, 7,928
# get another check digit from the old module.
seq -w 0 999999 | sed 's/^/weighted731 /' > issued
expect_exit 0 "$PROGRAM" exceptions issued
mv out list
same summary "$(cat err)" "1,000,000 issued, 100,000 accepted by the old module, 7,928 listed"

expect_exit 1 "$PROGRAM" compare issued
mv out compared
expect_exit 1 "$PROGRAM" check issued --exceptions list
mv out checked
same "lines checked" "$(grep -c '' checked)" 1000000
same "valid numbers" "$(grep -c 'accepted$' checked)" 100000
grep '^line.*which drops leading zeros$' compared | cut -d: -f2 > old_only
grep 'by exception$' checked | cut -d: -f2 > excepted
same "exceptions used" "$(grep -c '' excepted)" 7928
cmp old_only excepted

# Every line that isn't a number is named, however many there are.
sed 's/$/,Smith/' issued > with_names
expect_exit 2 "$PROGRAM" exceptions with_names
test ! -s out
seq 1 1000000 | sed "s/.*/changeover: line &: it isn't a number/" | cmp - err

# A number has no limit on its length.
{ printf 'verhoeff '; seq 1 200000 | tr -d '\n'; } | "$PROGRAM" complete - > long
expect_exit 0 "$PROGRAM" check long

# Both numbers of every reported mistake are accepted.
expect_exit 0 "$PROGRAM" mistakes mod11 200
awk '/->/ { print "mod11", $(NF - 2); print "mod11", $NF }' out > pairs
test -s pairs
expect_exit 0 "$PROGRAM" check pairs

# No width locks out an issued number that the old module accepted.
grep 'accepted$' checked | cut -d: -f2 | sort > valid
grep '^line.*only by the new scheme$' compared | cut -d: -f2 | sort > new_only
comm -23 valid new_only | cat - old_only > in_use
expect_exit 0 "$PROGRAM" check in_use --exceptions list --width 7
same "numbers in use" "$(grep -c ': accepted' out)" 100000
