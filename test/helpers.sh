# What the scripts share. This file has no #! line, so it isn't run as a test itself.

give_up() {
  echo "$1"
  exit 1
}

# same WHAT ACTUAL EXPECTED
same() { [ "$2" = "$3" ] || give_up "$1: expected $3, but got $2"; }

# expect_exit CODE COMMAND... runs the command, and saves what it prints in the files out and err.
expect_exit() {
  expected_code=$1
  shift
  code=0
  "$@" > out 2> err || code=$?
  [ "$code" = "$expected_code" ] ||
    give_up "$*: expected exit code $expected_code, but got $code: $(head err)"
}

# expect_text FILE PATTERN
expect_text() { grep -q -- "$2" "$1" || give_up "expected '$2' in $1, but got: $(head "$1")"; }
