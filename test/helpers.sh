# What the scripts share. This file has no #! line, so it isn't run as a test itself.

give_up() {
  echo "$1"
  exit 1
}

# same WHAT ACTUAL EXPECTED
same() { [ "$2" = "$3" ] || give_up "$1: expected $3, but got $2"; }

# expect_exit CODE COMMAND... runs the command, and saves what it prints in the files out and err.
expect_exit() {
  expected_code=$1
  shift
  code=0
  "$@" > out 2> err || code=$?
  [ "$code" = "$expected_code" ] ||
    give_up "$*: expected exit code $expected_code, but got $code: $(head err)"
}

# expect_text FILE PATTERN
expect_text() { grep -q -- "$2" "$1" || give_up "expected '$2' in $1, but got: $(head "$1")"; }

# Runs a command of $PROGRAM that has something to report, and gives it a minute.
expect_findings() { expect_exit 1 timeout 60 "$PROGRAM" "$@"; }

# Writes 200,000 zero-padded numbers of 8 digits to the file issued, and their exceptions to list.
issue_zero_padded_numbers() {
  # The old module dropped the zeros, so it gave each body the check digit of its shorter form.
  seq 1 200000 | sed 's/^/verhoeff /' | "$PROGRAM" complete - |
    awk '{ printf "verhoeff %08d\n", $2 }' > issued
  expect_exit 0 "$PROGRAM" exceptions issued
  mv out list
  same summary "$(cat err)" "200,000 issued, 200,000 accepted by the old module, 200,000 listed"
}
