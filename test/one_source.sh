#!/bin/sh
# Gives complete, in $PROGRAM, each pair of names for its two inputs. It has to refuse them exactly
# when they lead to one file or stream.
set -eu

echo 'weighted731 013' > file
cp file twin
ln -s file soft_link
ln file hard_link
ln -s /dev/stdin stdin_link
mkfifo fifo
ln -s fifo fifo_link

# Descriptor 3 is a copy of standard input. The time limit catches a wait on the named pipe.
complete() { timeout 20 "$PROGRAM" complete "$1" --issued "$2" 3<&0 > out 2> err; }

# Standard input is a pipe, a file, a file that's open for writing too, or the named pipe.
run() {
  code=0
  case $input in
    pipe) cat twin | complete "$1" "$2" ;;
    file) complete "$1" "$2" < file ;;
    writable) complete "$1" "$2" <> file ;;
    fifo) complete "$1" "$2" <> fifo ;;
  esac || code=$?
}

give_up() {
  echo "$1 --issued $2, from $input: exit code $code, with: $(cat out err)"
  exit 1
}

expect_refused() {
  for bodies in "$@"; do
    for issued in "$@"; do
      run "$bodies" "$issued"
      [ "$code" = 2 ] && [ ! -s out ] && grep -q "^changeover: BODIES and --issued can't" err ||
        give_up "$bodies" "$issued"
    done
  done
}

expect_completed() {
  run "$1" "$2"
  [ "$code" = 0 ] && [ "$(cat out err)" = 'weighted731 0136' ] || give_up "$1" "$2"
}

stdin_names='- /dev/stdin /dev/fd/0 /dev/fd/3 stdin_link'
file_names='file ./file soft_link hard_link'

input=pipe
expect_refused $stdin_names
expect_refused $file_names
expect_refused fifo fifo_link
for stream in $stdin_names; do
  for name in $file_names; do
    expect_completed "$stream" "$name"
    expect_completed "$name" "$stream"
  done
done

for input in file writable; do
  expect_refused $stdin_names $file_names
  for name in $stdin_names $file_names; do
    expect_completed "$name" twin
    expect_completed twin "$name"
  done
done

input=fifo
expect_refused $stdin_names fifo fifo_link

# Two pipes are two streams.
input='two pipes'
code=0
cat file | { cat twin | "$PROGRAM" complete - --issued /dev/fd/4 > out 2> err; } 4<&0 || code=$?
[ "$code" = 0 ] && [ "$(cat out err)" = 'weighted731 0136' ] || give_up - /dev/fd/4
