#!/bin/sh
# Tries $PROGRAM with its standard streams redirected, in an empty folder.
set -eu

# Runs a command that has to exit with 2 and give this reason.
expect_trouble() {
  reason=$1
  shift
  status=0
  "$PROGRAM" "$@" 2> errors || status=$?
  if [ "$status" -ne 2 ] || ! grep -q "$reason" errors; then
    echo "$*: expected \"$reason\", but it exited with $status and said \"$(cat errors)\"" >&2
    exit 1
  fi
}

echo 'initial +01:00 CET' > list
expect_trouble 'would replace the input' build - -o list < list
test "$(cat list)" = 'initial +01:00 CET'
