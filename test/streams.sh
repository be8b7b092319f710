#!/bin/sh
# Tries $PROGRAM with its standard streams redirected, in an empty folder.
set -eu

# Runs a command that has to exit with 2 and give this reason.
expect_trouble() {
  reason=$1
  shift
  status=0
  "$PROGRAM" "$@" 2> errors || status=$?
  if [ "$status" -ne 2 ] || ! grep -q "$reason" errors; then
    echo "$*: expected \"$reason\", but it exited with $status and said \"$(cat errors)\"" >&2
    exit 1
  fi
}

# No output replaces its input, whichever way each of them is named.
echo 'initial +01:00 CET' > build.in
"$PROGRAM" build build.in -o trim.in
for command in build trim; do
  cp "$command.in" file
  ln -sf file symbolic
  ln -f file hard
  inputs='file ./file symbolic hard /dev/stdin'
  if [ "$command" = build ]; then inputs="$inputs -"; fi
  for input in $inputs; do
    for output in file ./file symbolic hard; do
      expect_trouble 'would replace the input' "$command" "$input" -o "$output" < file
      cmp "$output" "$command.in"
    done

    # Any other file can be made, and then replaced.
    rm -f other
    "$PROGRAM" "$command" "$input" -o other < file
    "$PROGRAM" "$command" "$input" -o other < file
    cmp other trim.in
  done
done

# Output that's lost is trouble, and never looks like a whole answer.
new_york="$(dirname "$0")/data/New_York"
if [ -c /dev/full ]; then
  expect_trouble 'disk is full' compare "$new_york" trim.in > /dev/full
  mkdir left right
  cp trim.in left/CET
  expect_trouble 'disk is full' compare-tree left right > /dev/full
  expect_trouble 'disk is full' to-local "$new_york" @0 > /dev/full
  expect_trouble 'disk is full' to-utc "$new_york" 2024-11-03T01:30 > /dev/full
  expect_trouble 'disk is full' inspect "$new_york" > /dev/full
  expect_trouble 'disk is full' --help > /dev/full
  for command in build inspect trim to-local to-utc compare trim-tree compare-tree; do
    expect_trouble 'disk is full' "$command" --help > /dev/full
    expect_trouble 'disk is full' "$command" -h > /dev/full
    expect_trouble 'disk is full' help "$command" > /dev/full
  done
fi

# A warning changes neither the file nor the exit code, wherever it goes.
printf 'initial -05:00 EST\nrule EST5EDT,M3.2.0,M11.1.0\n' > rule.in
"$PROGRAM" build rule.in -o warned 2> errors
grep -q '^tztrim: warning:' errors
if [ -c /dev/full ]; then
  "$PROGRAM" build rule.in -o full 2> /dev/full
  cmp warned full
fi
"$PROGRAM" build rule.in -o closed 2>&-
cmp warned closed
python3 -c '
import os, subprocess, sys
reader, writer = os.pipe()
os.close(reader)
subprocess.run(sys.argv[1:], stderr=writer, check=True)
' "$PROGRAM" build rule.in -o unread
cmp warned unread
for output in both /dev/stdout /dev/stderr; do
  "$PROGRAM" build rule.in -o "$output" > both 2>&1
  cmp warned both
done
"$PROGRAM" build rule.in -o /dev/stdout 2>&1 | cmp warned -
"$PROGRAM" build rule.in -o /dev/stdout 2> errors | cmp warned -
grep -q '^tztrim: warning:' errors
