# tztrim

Builds, inspects, trims and compares TZif time zone files (RFC 9636, versions 1 to 4), and converts times with them. Build it with `stet release -o out/tztrim`.

## Using it

**Trim** a file to a span of years. Final transitions that the closing rule predicts are dropped too, which takes this file from 3,552 bytes to 138. Leave out `--from` or `--to` to keep that end open. Outside its span, a trimmed file may give wrong answers.

    $ tztrim trim test/data/New_York --from 2020 --to 2040 -o small.tzif

**Inspect** a file. With `--32-bit`, this lists the section that old readers use.

    $ tztrim inspect small.tzif
    # TZif version 2
    # 32-bit section: 51 bytes, 0 transitions, 1 type, 0 leap records
    # 64-bit section: 63 bytes, 1 transition, 1 type, 0 leap records
    initial -05:00 EST
    2019-12-31T19:00:00Z -05:00 EST
    rule EST5EDT,M3.2.0,M11.1.0

**Convert** in either direction. An instant ends with `Z` or an offset, or is `@` and Unix seconds.

    $ tztrim to-local small.tzif 2024-03-10T07:00:00Z
    2024-03-10T03:00:00-04:00 EDT dst
    $ tztrim to-utc small.tzif 2024-11-03T01:30
    2024-11-03T05:30:00Z -04:00 EDT dst
    2024-11-03T06:30:00Z -05:00 EST
    $ tztrim to-utc small.tzif 2024-03-10T02:30
    tztrim: the clocks skip 2024-03-10T02:30

**Compare** two files, over all time or between `--from` and `--to`. Each line includes both of its ends. After 100 lines, or `--limit`, it says where the next difference starts.

    $ tztrim compare test/data/New_York small.tzif --from 2019
    2019-03-10T07:00:00Z to 2019-11-03T05:59:59Z: -04:00 EDT dst | -05:00 EST

With `--32-bit`, the second file is read by its 32-bit section alone, to show what an old reader will get wrong. That section has no rule, so its last type stays in effect forever, and differences after January 2038 are listed if the years include them. The first file is read as usual, and may be the same one.

    $ tztrim compare --32-bit test/data/New_York test/data/New_York --from 2020 --to 2038
    2038-03-14T07:00:00Z to 2038-11-07T05:59:59Z: -04:00 EDT dst | -05:00 EST

**Build** a file from a list in the form that `inspect` prints. Name the list's file, or `-` for standard input.

    $ printf 'initial +05:30 IST\n1986-01-01T00:00+05:30 +05:45 NPT\nrule NPT-5:45\n' | tztrim build - -o nepal.tzif

| A line of the list | What it says |
|-|-|
| `initial OFFSET ABBREVIATION [dst]` | The time before the first transition. This line is required. |
| `INSTANT OFFSET ABBREVIATION [dst]` | A transition. Each has to be later than the one before. |
| `rule TZ-STRING` | The closing rule. It applies from the last transition on, and has to agree with it. |
| `leap TIME CORRECTION` | A leap-second record, with both numbers as TZif stores them. |
| `# …` | A comment. |

`build` and `trim` leave the 32-bit section empty to save space. **If your device reads only that section, add `--fat`,** which fills it in as far as January 2038. A version 1 file has only that section, so `trim` treats it as if you'd given `--fat`. The result has a later version, so **trimming it again needs `--fat`.**

**Trim a tree** into a new folder, with `--from`, `--to` and `--fat` as for `trim`. Zones whose trimmed bytes are equal become hard links to one file, and the last line counts each such file once. The folder appears whole or not at all. It mustn't exist yet or be inside the source, and its parent has to exist.

    $ tztrim trim-tree /usr/share/zoneinfo -o image --from 2027 --to 2040 \
        --except right --except posix --except localtime
    skipped iso3166.tab
    skipped leap-seconds.list
    skipped leapseconds
    skipped tzdata.zi
    skipped zone.tab
    skipped zone1970.tab
    zones 599, files 129, bytes 17294

Add **`--merge`** to let zones that are alike share a file too, even if their trimmed bytes differ. Chosen zones are alike if `compare` finds no difference between their originals in those years. They share the smallest of their files, or of equally small ones, the one whose zone's name sorts first.

    $ tztrim trim-tree /usr/share/zoneinfo -o merged --from 2027 --to 2040 --merge \
        --except right --except posix --except localtime | tail -1
    zones 599, files 96, bytes 12424

`compare` doesn't see all that `trim` keeps, so a zone passes over a smaller file in these cases:

- Their leap seconds differ, as those of `right/UTC` and `UTC` do.
- They differ in the hours that are outside the years in UTC, but inside them on either zone's clocks.
- The zone is a version 1 file, and the smaller file's 32-bit section is empty.
- The smaller file leaves part of the years to a rule that other readers misread, where the zone's own file doesn't (see "Other readers").
- Python can't load the smaller file, for a reason that the zone's own doesn't share.

**Compare two trees,** with `--from`, `--to` and `--32-bit` as for `compare`. This lists each zone that only one tree has, and the first difference of each that disagrees. So checking the image prints nothing, unless you ask about more than was kept.

    $ tztrim compare-tree /usr/share/zoneinfo image --from 2027 --to 2040 \
        --except right --except posix --except localtime
    $ tztrim compare-tree /usr/share/zoneinfo image --from 2026 --only Europe/Paris --only localtime
    Europe/Paris: 2026-03-29T01:00:00Z to 2026-10-25T00:59:59Z: +02:00 CEST dst | +01:00 CET
    localtime: only in left

A tree's zones are its regular files that begin with `TZif`, and its symbolic links to such files, wherever those are. Anything else but a folder is skipped, including a link to a folder. `--only NAME` and `--except NAME` cover that name and all below it. Both can be repeated, and `--except` wins. It's trouble if an `--only` covers no zone, if no zone is chosen, or if anything chosen is an invalid zone or can't be read.

The exit code is 0 for success, 1 if the files or trees disagree or the local time is skipped, and 2 for an invalid file or any other trouble, such as output lost to a full disk. A closed pipe, as after `| head`, ends a command quietly with 141, except that `trim-tree` fails with 2 and makes nothing. NOTES.md has the finer rules.

## Limits

`build` and `trim` refuse to write over their input. But **`build` can't tell that a list which is piped in, partly read or opened with `<>` is its own output, and will replace it.**

If the disk fails as `build` or `trim` finishes, the old output is put back, or the new one is removed. **If the disk won't allow even that, the message says that the output was written.** `trim-tree` does likewise.

An abbreviation may be of any length. With absurdly long ones, reading a file can take 256 times its size in memory, and comparing two 1 MB files takes a second, which grows with the square of their size.

`trim-tree` fails if more zones share a file than the disk allows hard links to it, which is 65,000 on ext4. `--merge` reads all the distinct trimmed files into memory, at about 7 KB for each that has a daylight-saving rule. A killed run may leave a hidden `.partial-tree-of-…` folder beside its output, until the next run makes that output, and a chosen zone inside a folder with such a name is refused. Where a tree's paths are longer than the system's 4,095 bytes, reading is slow, and a symbolic link can't be read.

## Other readers

Files are tested with glibc (2.36), Python's `zoneinfo` (3.11), Go (1.26) and Python's dateutil (2.9), which reads only the 32-bit section and so needs `--fat`. Within the kept years, one that's right about an original is right about its trimmed or merged file, in both directions, apart from the limits in this section. A local time that the clocks skip has no right answer, so a reader's guess at one may change.

### Rules

The three that read a closing rule misread its daylight-saving time in four cases:

- Before 1970 (glibc and Go).
- In a file with leap seconds (all).
- If a change can fall outside its own year, in UTC or on the zone's clocks, as in the all-year rule `EST5EDT,J1/0,J365/25`. Also if the start and the end can coincide, or don't come in the same order every year (all).
- If a day is `J59`, or a plain number with no `J` or `M` (Python).

`trim` never drops a transition in favor of the rule there. `build` writes just what you list, so **list the transitions themselves for any such time that matters.** For example, with only `initial -05:00 EST` and `rule EST5EDT,M3.2.0,M11.1.0`, July 1969 is EDT to tztrim and Python, but EST to glibc.

`build` warns of such a rule, in one line on standard error that gives each reason: the list has no transition from 1970 on, it has leap seconds, or the rule's dates are of those kinds. It still writes the same file, and exits with 0.

    $ printf 'initial -05:00 EST\nrule EST5EDT,M3.2.0,M11.1.0\n' | tztrim build - -o rule.tzif
    tztrim: warning: other readers may misread the rule, since it applies before 1970: list the transitions that matter

Go and Python can also misread the hours where a zone **joins its rule,** at its last transition, if that isn't a change that the rule makes itself. Go does so if the offset changes in mid-season, east of UTC, and Python if the rule puts its clocks back just then. `build` warns of that too, and the cure is to list the rule's next change. `trim` does that for you.

Go remembers the rule's answer for the present season. So while it's running in the very season in which a zone joined its rule, it gives that answer for the earlier part of that season too. Neither `build` nor `trim` allows for that, since it depends on the day that the file is read.

### Files that Python can't load

`build` also warns, in the same line, if an abbreviation isn't UTF-8, or if a number in the rule has too many or too few digits. Minutes and seconds need just two, and a week or a weekday just one. A month may have up to two, and hours or a day of the year up to three.

### The 32-bit section

dateutil uses standard time from a section's last transition on, and only learns how much daylight-saving time saves by seeing it start. So where it needs them, `build` and `trim` add a marker at the last 32-bit second, and `trim` puts standard time before the span. It can still be wrong:

- From that last second on, which is 2038-01-19T03:14:07Z.
- For an hour or two at either end of daylight-saving time that isn't one plain step from standard time and back, since it then guesses from earlier years. Europe/Minsk, trimmed from 1990, is an hour out at 1991-09-29T00:30Z. So are other Soviet zones trimmed from 1991, and parts of Indiana in October 2006.
- For an hour or two when the clocks first go back, if a list, or a span with no `--from` after 1901, begins in daylight-saving time.

### Other limits

glibc, Python and Go misread the time before a file's first transition if that's daylight-saving time, and glibc ignores a rule if there are no transitions. `build` and `trim` add a first transition to prevent that. But **give `--from` to trim a file that has only a rule,** since otherwise there's nowhere to put one, and glibc goes on ignoring the rule. In a file with leap seconds, a reader that ignores them reaches that transition late. So right/Australia/Sydney, trimmed from 2024, is an hour out to Python and Go for the first 27 seconds of that year on its clocks.

Python also needs offsets of less than 24 hours, doesn't subtract leap seconds, and can give the wrong offset and abbreviation around two changes that are so close that they're out of order on local clocks. It gives the wrong abbreviations if a file has more than 128 bytes of them, and `build` doesn't warn of that.

Python's fallback reader, which it only uses without its C module, can miss that a file's last transition repeats local times. That happens if it's the only transition, or if a daylight-saving rule follows that wouldn't have made it. `trim` keeps no predicted transition for its sake, so that reader is wrong for an hour of November 2022 once Ciudad Juárez's file is trimmed.

If a leap table's first correction isn't 1 or -1, the correction before it is unknown. tztrim takes it to be one nearer to 0, and glibc takes it to be 0, so they place earlier transitions that many seconds apart. `build` accepts such transitions.

## What's proved, and what's tested

These are proved for every zone and every 64-bit instant. They're about files as tztrim reads them. What other readers make of a file is only tested.

**Files**
- Any file that `build` or `trim` saves is accepted by tztrim, and reads back with the same types, transitions, rule and leap seconds that were saved.
- With `--fat`, or if it was trimmed from a version 1 file, a file's 32-bit section gives the same offset, abbreviation and daylight-saving flag wherever its times reach. That this section has the leap seconds too, and what it needs for dateutil, is only tested.
- A built file gives the answers of the list as it was parsed. For a list with a rule and no transitions, that only holds from 2^59 seconds before 1970 on, and its `initial` line applies before then.
- A zone is accepted just when its transitions are strictly in order and its rule agrees with the last one. No file makes the reader panic or loop forever, though a huge one could use up memory.
- A run saves at most one file or tree, and doesn't fail once that save has succeeded. Undoing a save that fails is only tested.
- Only `build` warns, and only after its file is saved. It decides to just when the rule has daylight-saving time and one of the three reasons under "Rules" holds, or when it finds a bad join or something that Python can't load. Finding those last two is only tested.

**Trimming**
- A trimmed file gives the original's offset, abbreviation and daylight-saving flag throughout the years from `--from` to `--to`, whether they're counted in UTC or on the zone's clocks. The trimming itself never panics.
- It keeps no transition from outside those years, give or take two of the zone's offsets and a second. If the rule predicts the rest of that time from some transition on, it keeps no later one, except in the four cases under "Rules". After what it takes to be a bad join, it may also keep or add the next change.
- The only other transitions that it adds are markers: one at either edge of that time, or without `--from`, one 2^59 seconds before 1970. A marker at an edge comes before all of the years or after them, on the zone's clocks as well as in UTC. That doesn't allow for readers that ignore leap seconds.

**Answers**
- A lookup gives the initial type before the first transition, each transition's type until the next, and the rule's answer from the last one on.
- A rule's two changes fall on the days that POSIX names, and from 1970 to 2369 its seasons are exactly those that NOTES.md describes. Picking each season's type is only tested. A zone's answers after its last transition repeat every 400 years.
- Dates follow the Gregorian calendar, and a span of years covers exactly the instants whose date in UTC is in those years.
- A local time yields exactly the instants at which the clocks show it, in order: both for a repeated time, and none for a skipped one.
- Each difference that `compare` lists is real, inside the span, and as long as it can be there. They're in order and don't overlap, and none is missed before the point where it says there are more. With `--32-bit`, that holds of the first file and the second's 32-bit section.

**Trees**
- The tree that `trim-tree` sets out to save has exactly the zones that its search found. That those are the zones you chose, and putting the tree on the disk, are only tested.
- Without `--merge`, each name gets its own original, trimmed and saved as above.
- With `--merge`, each name keeps its original's leap seconds, and its offset, abbreviation and flag throughout the years, in UTC and on its clocks. If the name needs a 32-bit section, that gives the same three answers as far as it reaches.
- Merging keeps the same names and makes no new file, so the image never has more files or bytes. That alike zones do get merged, and which file they share, are only tested.
- Merging leaves no instant of the years to a rule in one of the four cases under "Rules", unless the name's own trimmed file does too. Even then, a reader may get one rule right and the other wrong.
- Given two trees' zones and the years, `compare-tree` picks for its list just the zones that one side lacks or that disagree in those years. Unless it meets trouble, it exits with 1 just when it has picked any.

**Checked at run time.** The writer stops with a panic, before anything is saved, if an abbreviation has a zero byte or was laid out beyond reach, or if a 32-bit time is out of range. It checks that each time converts back from leap seconds, and fails if one doesn't.

**Only tested**
- Reading a rule's text, a list, a time or the command line, and all that's printed. Drawn rules are parsed and set against a plain model.
- That `to-local`, `to-utc` and `compare-tree` hand the right zones, times and years to the proved code, and the exit codes of `to-utc` and `compare`.
- That the layout in the proofs is really TZif's, and the arithmetic of leap seconds. Files are laid out by hand for this, and given to other readers.
- That the writer accepts all that it should, including any abbreviations that can fit, and picks the right version. The proofs only cover the files that it does write.
- That each kind of damage is refused with its reason, and that files from other writers are read correctly.
- That an output can't replace its input, that lost output is reported, that a warning stays out of the file and may be lost without harm, and that a save which fails leaves the old file or says that it couldn't. Each call to a simulated disk is failed in turn, and so is a real disk's last sync.
- What counts as a zone in a tree, which names `--only` and `--except` choose, each refusal, the order of the lines, the hard links and permissions, and that the bytes are the same as `trim`'s. A script sets odd trees and the installed one against a plain model.
- That `--merge` gives the same image in any order. Drawn zones and the installed ones are set against plain models, and merged trees are checked with the C library's reader and Python's.
- That a tree appears whole or not at all, replaces nothing, and leaves nothing if the run fails, or says what it left. Simulations try kills, power cuts, a failing disk and two runs at once.
- Which rules other readers misread, on which the warning, trimming and merging all depend, and when a trimmed file needs its markers. One script rebuilds and trims every zone that's installed. Another builds and trims 300 made-up lists, and needs no installed zones. Both check the results with the C library's reader and Python's.
- That `trim` mends each bad join, that `build` warns of just those, and that `--merge` lends no file that can't be loaded. Scripts ask `zoneinfo`, Go and dateutil about each change in installed and made-up zones, in both directions, and have them load every spelling of a rule's numbers. They leave out a reader that isn't installed.
- Speed. Scripts take a million transitions through each command, and 10,000 zones through those for trees. slow/memory.py, which is run by hand, measures memory.
