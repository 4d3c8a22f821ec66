#!/bin/sh
# Tests the output and exit codes of the built program, $PROGRAM. It runs in an empty folder.
set -eu
. "$(dirname "$0")/helpers.sh"

printf 'luhn 0018\nweighted731 01-23\n' > issued
expect_exit 1 "$PROGRAM" compare issued
expect_text out 'line 2: weighted731 0123: accepted only by the old module'

expect_exit 2 "$PROGRAM" compare missing
expect_text err 'no such file or folder'

echo 'weighted731 013' | expect_exit 2 "$PROGRAM" complete - --issued /dev/stdin
test ! -s out
expect_text err 'the same file or stream'

# Output that was lost mustn't look like a result.
cp issued twin
onto_full_disk() { "$@" > /dev/full; }
for command in 'compare issued' 'exceptions issued' 'check issued' 'complete issued' \
  'mistakes luhn 3' 'slips issued' 'complete issued --issued twin'
do
  expect_exit 3 onto_full_disk "$PROGRAM" $command
  expect_text err 'the output is incomplete'
done

# Exit code 1 says that the bodies that weren't printed were named.
errors_onto_full_disk() { "$@" 2> /dev/full; }
with_errors_closed() { "$@" 2>&-; }
echo 'luhn 18' > taken
printf 'luhn 1\nluhn 2\n' > bodies
for failing in errors_onto_full_disk with_errors_closed; do
  expect_exit 3 $failing "$PROGRAM" complete bodies --issued taken
  test "$(cat out)" = 'luhn 26'
done

# With nothing to name, nothing is lost.
echo 'luhn 2' | expect_exit 0 errors_onto_full_disk "$PROGRAM" complete - --issued taken
test "$(cat out)" = 'luhn 26'

expect_exit 0 "$PROGRAM" --help
expect_text out usage
