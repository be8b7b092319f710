#!/bin/sh
# Tries the built program, $PROGRAM, in an empty folder.
set -eu
new_york="$(dirname "$0")/data/New_York"

"$PROGRAM" --help | grep -q usage
"$PROGRAM" inspect "$new_york" > list
grep -qx 'rule EST5EDT,M3.2.0,M11.1.0' list
