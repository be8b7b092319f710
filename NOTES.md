# Notes

## Open questions
- Should `trim` also guard against Go's memory of the present season (README.md, "Rules")? It only goes wrong while Go runs in the season in which a zone joined its rule. Guarding would add a transition to files that are read rightly on every later day, such as Ciudad Juárez's, so for now it's a limit.

## Rules that must always hold
1. Within the kept span, a trimmed file gives exactly the same offset and abbreviation as the original.
2. A trimmed file doesn't end with a transition that its closing rule could stand in for, unless common readers need it.
3. A repeated local time yields both instants, and a skipped one yields none.
4. Transitions that are out of order make the file invalid.
5. A comparison misses no instant where two files disagree, and reports none where they agree.
6. A file that I write says what I listed, to this program, and to other readers of TZif except for the limits in README.md.
7. A damaged file is refused with a reason, and a failed run leaves my files as they were, or says that it couldn't.
8. Within the kept span, wherever 32-bit times reach, a reader of the 32-bit section gets the same answers from a trimmed version 1 file as from the original.
9. `compare --32-bit` misses no instant where RIGHT's 32-bit section disagrees with LEFT, and reports none where they agree.
10. A warning never changes the file that's written or the exit code.
11. A trimmed tree has exactly the chosen zones, and each name keeps every promise that `trim` makes about that name's original.
12. `compare-tree` lists every chosen zone that's missing from one side or disagrees within the years, and no other.
13. `trim-tree` never changes a file that was there before, and a failed run leaves nothing new, or says what the disk made it leave.
14. With `--merge`, an image has the same names as without it, and never more files or more bytes.
15. The same zones and options always give the same image, in whatever order the disk lists them.
16. Within the kept years, each of the readers in README.md that's right about the original is right about the trimmed or merged file, in both directions, except for the limits given there.

## Other rules
- Two transitions at the same instant are out of order. `build` never sorts a list.
- Damage in either section makes a file invalid, as do extra bytes at its end and a rule that disagrees with the last transition. The two sections needn't agree with each other.
- With no rule, the last transition's type stays in effect. With a rule and no transitions, the rule overrides the initial type.
- A rule with daylight-saving time has to give its dates, so `EST5EDT` alone is refused. Each season runs from a year's start date to that year's end date, or to the next year's if the end comes first.
- If a zone begins in daylight-saving time, or has only a rule, some readers need a first transition. `trim` adds one where its span starts, and `build` adds one 2^59 seconds before 1970. So does `trim` without `--from`, if the file has other transitions. In a zone with only a rule, that transition changes the answers before it, so `compare` can tell such a file from its rebuilt copy.
- `trim` keeps a span's years both in UTC and on local clocks. It widens the span at both ends, by the zone's largest offset east of UTC plus its largest offset west. `compare` counts years in UTC.
- A trimmed file doesn't mark the time outside its span as unknown, and nothing is promised there.
- A span that ends before the last transition keeps the rule only if that saves a transition. Otherwise its transitions, if it has any, end with one that changes nothing and marks the end of the span.
- If other readers would misread the place where a trimmed file joins its rule, `trim` lists the rule's next change too, even if the original doesn't. If the rule has no other change in the span, an end marker replaces the rule. A local time that's skipped has no right answer, so it doesn't count as misread. `trim` fails if that change would be a 257th type, and adds none on a second that a leap second removes.
- Files are written in the lowest version that can hold them, but at least version 2, or 3 if a rule's time is past 24:00. They're written without the standard/wall and UT/local indicators.
- If a 32-bit section has standard time but ends in daylight-saving time, it gets a marker at its last second, for dateutil. `trim` leaves that out if the section's last transition comes after the years.
- If a span begins in daylight-saving time that ends by putting the clocks back, within the span and within 32-bit time, a fat file has that standard time before the span, for dateutil.
- A file may store its final daylight-saving type twice, since Python's reader otherwise runs off the end of some files, such as London's for 1942.
- The times that users see and give never count leap seconds, except in `leap` lines. `trim` keeps the whole leap table, `compare` doesn't compare it, and a transition on a leap second is refused.
- If a leap second removes the second where `trim` would add a transition, the span grows by a second. If it removes the one where the rule changes, the 32-bit section has that change a second later.
- `compare` counts a difference in the offset, the abbreviation or the daylight-saving flag.
- `build` leaves out its warning if standard error leads to the output itself, as with `-o /dev/stdout 2>&1`, since rule 10 comes first.
- If `build` has reasons to warn both that a file may not load and that its rule may be misread, its one line gives both, in that order.
- A rule's change at the very midnight that ends its year counts as inside that year, both for `build`'s warning and for `trim`.
- A list's lines may end with LF, CR LF or CR.
- In a list, an abbreviation's bytes other than letters, digits, + and - are written as %XX, and an empty one as `""`.
- Dates are Gregorian in every year, and there's a year 0.
- The output of `build` or `trim` replaces any file of that name, all or nothing, but is refused if it's the input, even one that comes by `< file`. If the name is a symbolic link, the file that it leads to is replaced.
- If the disk fails to sync that output's name, the run removes it, or saves a copy of the old file in its place, with the same permissions and modification time. That copy isn't a hard link to the old file's other names. If another run has saved something different there since, that stays.
- If the output can't be taken back, the message ends "the output was written, and couldn't be taken back". If the disk won't even show which, it says "the output may have been written". A killed run or a failing disk may also leave a hidden `.NAME.….saving~` file, which the next save removes.
- `--only` and `--except` ignore slashes at the end of NAME, and otherwise match it as it's spelled, so `./Europe` and an empty NAME cover nothing.
- An `--only` whose zones are all excepted still covers a zone. So does one that covers something excepted which can't be read.
- A loop of links is a broken link. A chosen link that leads into a folder which may not be searched can't be read.
- A folder on the way to an `--only` NAME has to be readable, unless NAME is excepted.
- Names are printed on standard output as their own bytes, even a newline or bytes that aren't UTF-8.
- `trim-tree` prints its report just before FOLDER appears, so only the exit code says that it did. A report that's lost to a closed pipe fails the run with 2.
- If the disk fails to sync FOLDER's name, `trim-tree` takes FOLDER away again and exits with 2. If it can't, its message ends as for `trim`. The message also says if the hidden folder may be there.
- A killed `trim-tree` may leave a hidden `.partial-tree-of-…` folder beside FOLDER, which the next run that makes FOLDER removes.
- With `--merge`, chosen zones are alike if `compare` finds no difference between their originals in the years. Each gets the smallest of the files that they'd have had without it, and of equally small ones, that of the name which sorts first by bytes.
- Each name's promises come before merging. Where that file would break rule 11 for a zone, the zone gets the smallest of the image's files that doesn't, which may be its own. So a version 1 zone only takes a file with a full 32-bit section, though it may lend its own to any zone.
- A file that Python can't load is only lent to a zone whose own file has each of the same faults.
- For a shared file, rule 11 is about what it answers within the years, and its leap table. Its closing rule, its markers and its transitions are those of the zone that lent it.
