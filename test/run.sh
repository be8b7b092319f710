#!/bin/sh
# Tries the built program, $PROGRAM, in an empty folder.
set -eu
new_york="$(dirname "$0")/data/New_York"

"$PROGRAM" --help | grep -q usage
"$PROGRAM" inspect "$new_york" > list
grep -qx 'rule EST5EDT,M3.2.0,M11.1.0' list

# A million transitions go through every command. The rule predicts all but the first.
awk 'BEGIN {
  print "initial +00:00 AAA"
  for (year = 2000; year < 502000; year++) {
    print year "-03-01T02:00:00Z +01:00 BBB dst"
    print year "-10-27T01:00:00Z +00:00 AAA"
  }
  print "rule AAA0BBB,J60,J300"
}' > large.txt
"$PROGRAM" build large.txt -o large --fat
"$PROGRAM" inspect large | grep -v '^#' | cmp - large.txt
"$PROGRAM" trim large -o small
"$PROGRAM" inspect small | grep -q '^# 64-bit section: .* 1 transition,'
"$PROGRAM" compare large small
"$PROGRAM" compare --32-bit large large --to 2037
test "$("$PROGRAM" to-local large 400000-07-01T00:00Z)" = '400000-07-01T01:00:00+01:00 BBB dst'
test "$("$PROGRAM" to-utc large 400000-10-27T01:30 | wc -l)" -eq 2
mkdir tree
cp large tree
"$PROGRAM" trim-tree tree -o image
cmp small image/large
"$PROGRAM" compare-tree tree image

# With leap seconds, all of the million are kept. These two differ only in how the rule is spelled.
mkdir twins
echo 'leap 78796800 1' >> large.txt
"$PROGRAM" build large.txt -o twins/short
sed 's/^rule AAA0/rule AAA+0/' large.txt | "$PROGRAM" build - -o twins/long
"$PROGRAM" trim-tree twins --merge -o merged
cmp twins/short merged/long
