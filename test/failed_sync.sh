#!/bin/sh
# Makes a real disk fail $PROGRAM's last sync, in an empty folder.
set -eu
if ! strace -o /dev/null -e inject=fsync:error=EIO true 2> /dev/null; then
  echo 'strace is missing, or may not trace' > "$SKIP_FILE"
  exit 0
fi

# The first sync is the new file's, and the second is its name's.
fail_syncs() {
  status=0
  strace -o /dev/null -e "inject=fsync:error=EIO:when=$1" "$PROGRAM" build list -o "$2" 2> errors ||
    status=$?
  test "$status" -eq 2
}

describe() { stat -c '%N %a %y %s' disk/*; ls -A disk; cat disk/old; }

echo 'initial +01:00 CET' > list
"$PROGRAM" build list -o new
mkdir disk
echo old > disk/old
chmod 640 disk/old
touch -d 2020-01-01 disk/old
ln -s old disk/link
ln -s missing disk/broken
describe > before

# With 2+2, the sync that follows the old file's return fails too.
for when in 2 2+2; do
  for output in old link broken missing; do
    fail_syncs "$when" "disk/$output"
    describe | cmp before -
    target=$(readlink "disk/$output" || echo "$output")
    test "$(cat errors)" = "tztrim: \"disk/$target\": the system reported an error"
  done
done

fail_syncs 2+ disk/missing
describe | cmp before -
fail_syncs 2+ disk/old
grep -q 'the output was written' errors
cmp new disk/old

# Another run saves the output while this one waits for its sync to fail.
echo old > shared
fail_syncs 2:delay_enter=2s shared &
for _ in $(seq 100); do cmp -s new shared && break; sleep 0.05; done
echo 'initial +02:00 EET' | "$PROGRAM" build - -o shared
wait $!
"$PROGRAM" inspect shared | grep -q EET
