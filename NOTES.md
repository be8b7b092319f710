# Notes

## Rules that must always hold
- **Trimming.** Within the kept years, a trimmed file gives exactly the same offset and abbreviation as its original. If the original is a version 1 file, so does the trimmed file's 32-bit section, wherever 32-bit times reach.
- **Size.** A trimmed file doesn't end with a transition that its closing rule could stand in for, unless common readers need it.
- **Images.** An image has exactly the chosen zones, and each name keeps every promise that `trim` makes about that name's original. `--merge` never gives it more files or more bytes. The same zones and options always give the same image, in whatever order the disk lists them.
- **Readers.** A built file says what was listed, to this program and to other readers of TZif. Within the kept years, a reader in README.md that's right about an original is right about its trimmed or merged file, in both directions. The only exceptions are the limits that README.md gives for other readers.
- **Local times.** A repeated local time yields both instants, and a skipped one yields none.
- **Comparing.** A comparison misses no disagreement within its years, and reports none that isn't there. That holds for the instants that `compare` lists, with or without `--32-bit`, and for the chosen zones that `compare-tree` lists, where a zone that one side lacks counts too.
- **Invalid files.** A damaged file is refused with a reason. Transitions that are out of order, or at the same instant, make a file or a list invalid, and are never sorted.
- **Failed runs.** A failed run leaves the user's files as they were and adds none, or else says what the disk made it leave. `trim-tree` never changes a file that was there before.
- **Warnings.** A warning never changes the file that's written or the exit code.

## Other rules

### Reading
- Damage in either section makes a file invalid, as do extra bytes at its end and a rule that disagrees with the last transition. The two sections needn't agree with each other.
- With no rule, the last transition's type stays in effect. With a rule and no transitions, the rule overrides the initial type.
- A rule with daylight-saving time has to give its dates, so `EST5EDT` alone is refused. Each season runs from a year's start date to that year's end date, or to the next year's if the end comes first.
- The times that users see and give never count leap seconds, except in `leap` lines. A transition on a leap second is refused.
- Dates are Gregorian in every year, and there's a year 0.
- `compare` counts years in UTC. It counts a difference in the offset, the abbreviation or the daylight-saving flag, but not in the leap table.
- A list's lines may end with LF, CR LF or CR. An abbreviation's bytes other than letters, digits, + and - are written there as %XX, and an empty one as `""`.

### Trimming
- `trim` widens the years at both ends, by the zone's largest offset east of UTC plus its largest offset west. That's its span. It doesn't mark the time outside the span as unknown, and it keeps the whole leap table.
- A span that ends before the last transition keeps the rule only if that saves a transition. Otherwise its transitions, if it has any, end with a marker, which changes nothing and shows where the span ends.
- After a bad join, `trim` lists the rule's next change even if the original doesn't. If the rule has no other change in the span, an end marker replaces the rule. `trim` fails if that change would be a 257th type, and adds none on a second that a leap second removes.
- If a leap second removes the second where `trim` would add a marker, the span grows by a second. If it removes the one where the rule changes, the 32-bit section has that change a second later.

### Writing for other readers
- Files are written in the lowest version that can hold them, but at least version 2, or 3 if a rule's time is past 24:00. They're written without the standard/wall and UT/local indicators.
- Where a zone needs a first transition, `trim` puts it where the span starts, and `build` puts it 2^59 seconds before 1970. So does `trim` without `--from`, if the file has other transitions. In a zone with only a rule, that transition changes the answers before it, so `compare` can tell such a file from its rebuilt copy.
- A 32-bit section gets dateutil's marker if it has standard time but ends in daylight-saving time. `trim` leaves that out if the section's last transition comes after the years.
- A fat file gets standard time before its span if the span begins in daylight-saving time that ends by putting the clocks back, within the span and within 32-bit time.
- A file may store its final daylight-saving type twice, since Python's reader otherwise runs off the end of some files, such as London's for 1942.
- A rule's change at the very midnight that ends its year counts as inside that year, both for `build`'s warning and for `trim`.
- If `build` has reasons to warn both that a file may not load and that its rule may be misread, its one line gives both, in that order. It leaves the warning out if standard error leads to the output itself, as with `-o /dev/stdout 2>&1`, where it would damage the file.

### Saving
- The output of `build` or `trim` replaces any file of that name, all or nothing. If the name is a symbolic link, the file that it leads to is replaced. An input that comes by `< file` is protected like one that's named.
- An old file that's put back after a failed sync is a copy, with the same permissions and modification time, and isn't a hard link to the old file's other names. If another run has saved something different there since, that stays.
- `trim-tree` prints its report just before its folder appears, so only the exit code says that it did.
- If a file or a folder can't be taken back, the message ends "the output was written, and couldn't be taken back". If the disk won't even show which, it says "the output may have been written". `trim-tree`'s message also says if its hidden folder may be there.
- A killed run or a failing disk may leave a hidden `.NAME.….saving~` file, which the next save removes.

### Trees
- `--only` and `--except` ignore slashes at the end of NAME, and otherwise match it as it's spelled, so `./Europe` and an empty NAME cover nothing.
- An `--only` whose zones are all excepted still covers a zone. So does one that covers something excepted which can't be read.
- A folder on the way to an `--only` NAME has to be readable, unless NAME is excepted.
- A loop of links is a broken link. A chosen link that leads into a folder which may not be searched can't be read.
- Names are sorted by their bytes, and printed on standard output as those bytes, even a newline or bytes that aren't UTF-8.
- A zone that passes over a smaller file under `--merge` gets the smallest of the image's files that keeps its promises, which may be its own. A version 1 zone may still lend its own file to any zone.
- For a shared file, a name's promises are about its answers within the years, and its leap table. Its closing rule, its markers and its transitions are those of the zone that lent it.
