#!/bin/sh
# Gives complete, in $PROGRAM, each pair of names for its two inputs. It has to refuse them exactly
# when they lead to one file or stream.
set -eu
. "$(dirname "$0")/helpers.sh"

echo 'weighted731 013' > file
cp file twin
ln -s file soft_link
ln file hard_link
ln -s /dev/stdin stdin_link
mkfifo fifo
ln -s fifo fifo_link

# Descriptor 3 is a copy of standard input. The time limit catches a wait on the named pipe.
complete() { expect_exit "$1" timeout 20 "$PROGRAM" complete "$2" --issued "$3" 3<&0; }

# run CODE BODIES ISSUED
# Standard input is a pipe, a file, a file that's open for writing too, or the named pipe.
run() {
  echo "$2 --issued $3, from $input"
  case $input in
    pipe) cat twin | complete "$@" ;;
    file) complete "$@" < file ;;
    writable) complete "$@" <> file ;;
    fifo) complete "$@" <> fifo ;;
  esac
}

expect_refused() {
  for bodies in "$@"; do
    for issued in "$@"; do
      run 2 "$bodies" "$issued"
      test ! -s out
      expect_text err "^changeover: BODIES and --issued can't"
    done
  done
}

expect_completed() {
  run 0 "$1" "$2"
  same output "$(cat out err)" 'weighted731 0136'
}

stdin_names='- /dev/stdin /dev/fd/0 /dev/fd/3 stdin_link'
file_names='file ./file soft_link hard_link'

input=pipe
expect_refused $stdin_names
expect_refused $file_names
expect_refused fifo fifo_link
for stream in $stdin_names; do
  for name in $file_names; do
    expect_completed "$stream" "$name"
    expect_completed "$name" "$stream"
  done
done

for input in file writable; do
  expect_refused $stdin_names $file_names
  for name in $stdin_names $file_names; do
    expect_completed "$name" twin
    expect_completed twin "$name"
  done
done

input=fifo
expect_refused $stdin_names fifo fifo_link

# Two pipes are two streams.
cat file | { cat twin | expect_exit 0 "$PROGRAM" complete - --issued /dev/fd/4; } 4<&0
same "output from two pipes" "$(cat out err)" 'weighted731 0136'
