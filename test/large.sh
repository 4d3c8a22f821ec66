#!/bin/sh
# Runs a whole changeover of a million numbers through the built program, $PROGRAM.
set -eu

same() { [ "$2" = "$3" ] || { echo "$1: expected $3, but got $2"; exit 1; }; }

# Of all the numbers of six digits, a tenth pass. Of the 10,000 bodies that start with a zero, 7,928
# get another check digit from the old module.
seq -w 0 999999 | sed 's/^/weighted731 /' > issued
"$PROGRAM" exceptions issued > list 2> summary
same summary "$(cat summary)" "1,000,000 issued, 100,000 accepted by the old module, 7,928 listed"

"$PROGRAM" compare issued > compared && exit 1
"$PROGRAM" check issued --exceptions list > checked && exit 1
same "lines checked" "$(grep -c '' checked)" 1000000
same "valid numbers" "$(grep -c 'accepted$' checked)" 100000
grep '^line.*which drops leading zeros$' compared | cut -d: -f2 > old_only
grep 'by exception$' checked | cut -d: -f2 > excepted
same "exceptions used" "$(grep -c '' excepted)" 7928
cmp old_only excepted

# Every line that isn't a number is named, however many there are.
sed 's/$/,Smith/' issued > with_names
code=0
"$PROGRAM" exceptions with_names > no_list 2> named || code=$?
same "exit code" "$code" 2
test ! -s no_list
seq 1 1000000 | sed "s/.*/changeover: line &: it isn't a number/" | cmp - named

# A number has no limit on its length.
{ printf 'verhoeff '; seq 1 200000 | tr -d '\n'; } | "$PROGRAM" complete - > long
"$PROGRAM" check long > /dev/null

# Both numbers of every reported mistake are accepted.
"$PROGRAM" mistakes mod11 200 > mistakes
awk '/->/ { print "mod11", $(NF - 2); print "mod11", $NF }' mistakes > pairs
test -s pairs
"$PROGRAM" check pairs > /dev/null

# With their zeros dropped, all the numbers that `complete` printed still pass, at the widest width.
seq -f 'verhoeff %099g' 0 99999 | "$PROGRAM" complete - > wide
sed -E 's/ 0+([0-9])/ \1/' wide > dropped
"$PROGRAM" check dropped --width 100 > padded
cut -d' ' -f3,4 padded | cmp - wide

# Nor does a width lock out any issued number that the old module accepted.
grep 'accepted$' checked | cut -d: -f2 | sort > valid
grep '^line.*only by the new scheme$' compared | cut -d: -f2 | sort > new_only
comm -23 valid new_only | cat - old_only > in_use
"$PROGRAM" check in_use --exceptions list --width 7 > still_working
same "numbers in use" "$(grep -c ': accepted' still_working)" 100000
