#!/bin/sh
# Checks the exit codes of the built program, $PROGRAM, and its use from a shell's pipes.
set -eu

# Runs a command, saves what it prints in the files out and err, and checks its exit code.
expect_exit() {
  expected_code=$1
  shift
  code=0
  "$@" > out 2> err || code=$?
  if [ "$code" != "$expected_code" ]; then
    echo "$*: expected exit code $expected_code, but got $code: $(cat err)"
    exit 1
  fi
}

expect_text() {
  grep -qF -- "$2" "$1" || { echo "expected '$2' in $1, but got: $(cat "$1")"; exit 1; }
}

printf 'alloc 1 8 r0\nroot r0 null\n' > in
expect_exit 0 "$PROGRAM" in
expect_text out '2 events'

expect_exit 0 "$PROGRAM" in --annotate annotated
expect_text annotated 'root r0 null # dead: 1'

# README.md's way to drop a line that was cut short leaves a whole trace as it is.
printf 'alloc 1 8 r0\nalloc 12 8 r1\n' > whole
{ cat whole; printf 'root r1 1'; } > cut
for trace in cut whole; do
  head -n "$(wc -l < $trace)" $trace | expect_exit 0 "$PROGRAM" -a -
  cmp out whole
done

printf 'root r1 1\n' >> in
expect_exit 1 "$PROGRAM" in
expect_text err 'line 3: object 1 died at line 2'

# A line is rejected as soon as it arrives, though its writer keeps the pipe open.
mkfifo pipe
exec 3<> pipe
cat in >&3
expect_exit 1 timeout 20 "$PROGRAM" pipe
cat in >&3
expect_exit 1 timeout 20 "$PROGRAM" < pipe
exec 3>&-

expect_exit 2 "$PROGRAM" missing
expect_text err 'no such file or folder'

expect_exit 0 "$PROGRAM" --help
expect_text out usage
