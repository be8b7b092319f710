# tztrim

tztrim is for people who build devices that have little storage, but still need to know when local clocks change. It cuts the usual time zone files (TZif, RFC 9636, versions 1 to 4) down to the years that a device will run in, and checks that they still give the same answers. It also builds, inspects and compares single files, and converts times with them.

## Making an image for a device

Build the program and put it on your path. The examples then run in an empty folder.

    $ stet release -o out/tztrim
    $ export PATH="$PWD/out:$PATH"
    $ cd "$(mktemp -d)"

An *image* is a folder of trimmed zones. This makes one for 2027 to 2040 from the installed zones. The figures on this page are for **release 2025b** of the tz database, as Debian packs it, so yours may differ.

    $ tztrim trim-tree /usr/share/zoneinfo -o image --from 2027 --to 2040 --merge \
        --except right --except posix --except localtime
    skipped iso3166.tab
    skipped leap-seconds.list
    skipped leapseconds
    skipped tzdata.zi
    skipped zone.tab
    skipped zone1970.tab
    zones 599, files 96, bytes 12424

Zones that share a file are hard links to it, and the last line counts each file once. Now check the image against its source. This prints nothing if they agree.

    $ tztrim compare-tree /usr/share/zoneinfo image --from 2027 --to 2040 \
        --except right --except posix --except localtime

Otherwise it lists each zone that only one side has, and the first difference of each that disagrees. **Outside the kept years, a trimmed file may give wrong answers,** as Paris does here.

    $ tztrim compare-tree /usr/share/zoneinfo image --from 2026 --only Europe/Paris --only localtime
    Europe/Paris: 2026-03-29T01:00:00Z to 2026-10-25T00:59:59Z: +02:00 CEST dst | +01:00 CET
    localtime: only in left

Before you ship an image, look up [your device's reader](#limits-of-your-devices-reader).

### The options

**`--from` and `--to`** give the first and the last year. Leave one out to keep that end open.

**`-o`** names the new folder, which appears whole or not at all. It mustn't exist yet or be inside the source, and its parent has to exist.

**`--only NAME` and `--except NAME`** cover that name and all below it. Both can be repeated, and `--except` wins. A zone is a regular file that begins with `TZif`, or a symbolic link to one, wherever that is. Anything else but a folder is skipped, including a link to a folder. A run fails if an `--only` covers no zone, if no zone is chosen, or if anything chosen is an invalid zone or can't be read.

**`--fat`** fills in each file's 32-bit section as far as January 2038. That section is otherwise left empty, so **add `--fat` if your device reads only that section,** and check the image with `--32-bit`. A version 1 file has no other section, so it's always trimmed as if you'd given `--fat`. The result has a later version, so **trimming it again needs `--fat`.**

**`--merge`** lets zones share a file if they're alike, which means that `compare` finds no difference between their originals in the years. Without it, only equal bytes are shared, and the image above has 129 files and 17,294 bytes. Alike zones get the smallest of their files, and a tie goes to the name that sorts first. But a zone passes over a smaller file in these cases:

- Their leap seconds differ, as those of `right/UTC` and `UTC` do.
- They differ in hours that are outside the years in UTC, but inside them on either zone's clocks.
- The zone is a version 1 file, and the smaller file's 32-bit section is empty.
- The smaller file leaves part of the years to a [doubtful rule](#limits-of-your-devices-reader), where the zone's own file doesn't.
- Python can't load the smaller file, for a reason that the zone's own doesn't share.

## Working with one file

A file lists a zone's *transitions*, and may end with a *closing rule* that predicts all later ones. **`trim`** keeps a span of years, and drops the final transitions that the rule predicts. That takes this file from 3,552 bytes to 138. **`inspect`** lists a file, or with `--32-bit`, its 32-bit section.

    $ ny=/usr/share/zoneinfo/America/New_York
    $ tztrim trim $ny --from 2020 --to 2040 -o small.tzif
    $ tztrim inspect small.tzif
    # TZif version 2
    # 32-bit section: 51 bytes, 0 transitions, 1 type, 0 leap records
    # 64-bit section: 63 bytes, 1 transition, 1 type, 0 leap records
    initial -05:00 EST
    2019-12-31T19:00:00Z -05:00 EST
    rule EST5EDT,M3.2.0,M11.1.0

**`to-local` and `to-utc`** convert times. An instant ends with `Z` or an offset, or is `@` and Unix seconds.

    $ tztrim to-local small.tzif 2024-03-10T07:00:00Z
    2024-03-10T03:00:00-04:00 EDT dst
    $ tztrim to-utc small.tzif 2024-11-03T01:30
    2024-11-03T05:30:00Z -04:00 EDT dst
    2024-11-03T06:30:00Z -05:00 EST
    $ tztrim to-utc small.tzif 2024-03-10T02:30
    tztrim: the clocks skip 2024-03-10T02:30

**`compare`** lists where two files disagree, over all time or between `--from` and `--to`. Each line includes both of its ends. After 100 lines, or `--limit`, it says where the next difference starts. With `--32-bit`, it reads the first file as usual and the second by its 32-bit section alone, as `compare-tree` does. That section has no rule, so its last type stays in effect forever.

    $ tztrim compare $ny small.tzif --from 2019
    2019-03-10T07:00:00Z to 2019-11-03T05:59:59Z: -04:00 EDT dst | -05:00 EST
    $ tztrim compare --32-bit $ny $ny --from 2020 --to 2038
    2038-03-14T07:00:00Z to 2038-11-07T05:59:59Z: -04:00 EDT dst | -05:00 EST

**`build`** makes a file from a list in the form that `inspect` prints. Name the list's file, or `-` for standard input. Like `trim`, it takes `--fat`.

    $ printf 'initial +05:30 IST\n1986-01-01T00:00+05:30 +05:45 NPT\nrule NPT-5:45\n' | tztrim build - -o nepal.tzif

| A line of the list | What it says |
|-|-|
| `initial OFFSET ABBREVIATION [dst]` | The time before the first transition. This line is required. |
| `INSTANT OFFSET ABBREVIATION [dst]` | A transition. Each has to be later than the one before. |
| `rule TZ-STRING` | The closing rule. It applies from the last transition on, and has to agree with it. |
| `leap TIME CORRECTION` | A leap-second record, with both numbers as TZif stores them. |
| `# …` | A comment. |

Every command exits with 0 for success, 1 if the files or trees disagree or the local time is skipped, and 2 for any trouble, such as an invalid file or lost output. A closed pipe ends a command quietly with 141, except that `trim-tree` fails with 2 and makes nothing. NOTES.md has the finer rules.

## Limits of your device's reader

Files are tested with [glibc](#glibc) 2.36, [Python's zoneinfo](#pythons-zoneinfo) 3.11, [Go](#go) 1.26 and [dateutil](#dateutil) 2.9. Within the kept years, a reader that's right about an original is right about its trimmed or merged file, in both directions, apart from the limits under its name. A skipped local time has no right answer, so a reader's guess at one may change. The limits use these terms:

- A rule with daylight-saving time is **doubtful** before 1970, in a file with leap seconds, and if it has unusual dates. `trim` never drops a transition in favor of a doubtful rule.
- A rule's dates are **unusual** if a change can fall outside its own year, in UTC or on the zone's clocks, as in `EST5EDT,J1/0,J365/25`. So are a start and an end that can coincide or swap places, and a day that's `J59` or a plain number.
- A zone **joins** its rule at its last transition. A join can be bad if it isn't a change that the rule makes itself. The cure is to list the rule's next change, which `trim` does for you.

`build` writes just what you list, so **list the transitions themselves wherever a doubtful rule matters.** It warns of a doubtful rule, a bad join or a file that Python can't load, in one line on standard error that gives each reason, and still exits with 0.

### glibc

- It misreads a doubtful rule, unless the only trouble is a `J59` or a plain number. Build a list with only `initial -05:00 EST` and `rule EST5EDT,M3.2.0,M11.1.0`, and July 1969 is EDT to tztrim, but EST to glibc.
- It ignores the rule of a file with no transitions, and misreads the time before the first transition if that's daylight-saving time. `build` and `trim` add a first transition to prevent both. But **give `--from` to trim a file that has only a rule,** since otherwise there's nowhere to put one.
- If a leap table's first correction isn't 1 or -1, the one before it is unknown. glibc takes it to be 0, and tztrim takes it to be one nearer to 0, so they place earlier transitions that many seconds apart. `build` accepts such transitions.

### Python's zoneinfo

- It misreads a rule with unusual dates, or in a file with leap seconds.
- It misreads the hours around a join if the rule puts its clocks back just then.
- It misreads the time before the first transition if that's daylight-saving time, so `build` and `trim` add one. But it doesn't subtract leap seconds, and so reaches that transition late in a file that has them. right/Australia/Sydney, trimmed from 2024, is an hour out for the first 27 seconds of that year on its clocks.
- It can't load a file if an abbreviation isn't UTF-8, or if a number in the rule has the wrong number of digits. Minutes and seconds need just two, and a week or a weekday just one. A month may have up to two, and hours or a day of the year up to three.
- It needs offsets of less than 24 hours, and gives the wrong abbreviations if a file has more than 128 bytes of them. `build` warns of neither.
- It can give the wrong offset and abbreviation around two changes that are so close that they're out of order on local clocks.
- Without its C module, it can miss that the last transition repeats local times, if that's the only one or if a daylight-saving rule follows that wouldn't have made it. `trim` keeps nothing for its sake, so it's wrong for an hour of November 2022 in Ciudad Juárez's trimmed file.

### Go

- It misreads a doubtful rule, unless the only trouble is a `J59` or a plain number.
- It misreads the hours around a join if the offset changes in mid-season, east of UTC.
- It remembers the rule's answer for the present season. So while it runs in the very season in which a zone joined its rule, it gives that answer for the earlier part of that season too. Neither `build` nor `trim` allows for that, since it depends on the day that the file is read.
- It misreads the time before the first transition if that's daylight-saving time, so `build` and `trim` add one. But it ignores leap seconds, and so reaches that transition late in a file that has them, by 27 seconds in 2024.

### dateutil

It reads only the 32-bit section, so **it needs `--fat`.** It uses standard time from the last transition on, and only learns how much daylight-saving time saves by seeing it start. So where it needs them, `build` and `trim` add a marker at the last 32-bit second, and `trim` puts standard time before the span. Even so:

- It can be wrong from that last second on, which is 2038-01-19T03:14:07Z.
- It can be wrong for an hour or two at either end of daylight-saving time that isn't one plain step from standard time and back. Europe/Minsk, trimmed from 1990, is an hour out at 1991-09-29T00:30Z. So are other Soviet zones trimmed from 1991, and parts of Indiana in October 2006.
- It can be wrong for an hour or two when the clocks first go back, if a list, or a span with no `--from` after 1901, begins in daylight-saving time.
- It ignores leap seconds, and so reaches an added first transition late in a file that has them.

## Limits of tztrim itself

- `build` and `trim` refuse to write over their input. But **`build` can't tell that a list which is piped in, partly read or opened with `<>` is its own output, and will replace it.**
- If the disk fails as a save finishes, the old output is put back, or the new one is removed. **If the disk won't allow even that, the message says that the output was written.**
- An abbreviation may be of any length. With absurdly long ones, reading a file can take 256 times its size in memory, and comparing two 1 MB files takes a second, which grows with the square of their size.
- `trim-tree` fails if more zones share a file than the disk allows hard links, which is 65,000 on ext4.
- `--merge` holds all the distinct trimmed files in memory, at about 7 KB for each that has a daylight-saving rule.
- A killed `trim-tree` may leave a hidden `.partial-tree-of-…` folder beside its output, until the next run makes that output. A chosen zone inside a folder with such a name is refused.
- Where a tree's paths are longer than the system's 4,095 bytes, reading is slow, and a symbolic link can't be read.

## What's proved

`stet prove` proves these for every zone and every 64-bit instant. They're about files as tztrim reads them. A zone's *answer* is its offset, abbreviation and daylight-saving flag.

**Trimming**
- A trimmed file gives the original's answers throughout the kept years, both in UTC and on the zone's clocks. The trimming itself never panics.
- It keeps no transition from outside those years, give or take two of the zone's offsets and a second. It keeps none after one from which the rule predicts the rest, unless the rule is doubtful there. After what it takes to be a bad join, it may also keep or add the next change.
- The only other transitions that it adds are markers, at either edge of that time or, without `--from`, 2^59 seconds before 1970. A marker at an edge is outside the years, on the zone's clocks as well as in UTC, if leap seconds aren't ignored.

**Images**
- The image that `trim-tree` sets out to save has exactly the zones that its search found. Without `--merge`, each name gets its own original, trimmed.
- With `--merge`, each name keeps its original's leap seconds, and its answers throughout the years. If it needs a 32-bit section, that gives the same answers as far as it reaches. The image never has more files or bytes.
- Merging leaves no instant of the years to a doubtful rule, unless the name's own trimmed file does too. Even then, a reader may get one rule right and the other wrong.
- Given two trees' zones and the years, `compare-tree` picks just those that one side lacks or that disagree. Unless it meets trouble, it exits with 1 just when it has picked any.

**Files**
- Any file that's saved reads back with the same types, transitions, rule and leap seconds. If it was made with `--fat` or trimmed from a version 1 file, its 32-bit section gives the same answers wherever its times reach.
- A built file gives the answers of the list as it was parsed. With a rule and no transitions, that only holds from 2^59 seconds before 1970 on, and the `initial` line applies before then.
- A zone is accepted just when its transitions are strictly in order and its rule agrees with the last one. No file makes the reader panic or loop forever, though a huge one could use up memory.
- A run saves at most one file or tree, and doesn't fail once that save has succeeded.
- Only `build` warns, and only after its file is saved. It decides to just when the rule applies where it's doubtful, or when it finds a bad join or something that Python can't load.

**Answers**
- A lookup gives the initial type before the first transition, each transition's type until the next, and the rule's answer from the last one on. Those last answers repeat every 400 years.
- A rule's changes fall on the days that POSIX names, and from 1970 to 2369 its seasons are exactly those that NOTES.md describes. Dates are Gregorian, and a span of years covers exactly the instants whose date in UTC is in them.
- A local time yields exactly the instants at which the clocks show it, in order.
- Each difference that `compare` lists is real, inside the years, and as long as it can be there. They're in order and don't overlap, and none is missed before it says that there are more. That holds with `--32-bit` too.

A few rules are **checked on every run** instead. Before anything is saved, the writer panics if an abbreviation has a zero byte or was laid out beyond reach, or if a 32-bit time is out of range. It fails if a time doesn't convert back from leap seconds.

## What's only tested

`stet test --scripts` runs these tests.

- **All that other readers do is only tested.** That includes which dates are unusual, which joins are bad, which files Python can't load and when a file needs its markers. Scripts ask the real readers about installed and made-up zones, and leave out a reader that isn't installed.
- Tests cover reading a rule, a list, a time or the command line, picking each season's type, and all that's printed. They also check that `to-local`, `to-utc` and `compare-tree` hand the right zones, times and years to the proved code, and the exit codes of `to-utc` and `compare`.
- Files that are laid out by hand or come from other writers show that the layout in the proofs is really TZif's, that leap seconds are counted rightly and reach the 32-bit section, and that each kind of damage is refused with its reason.
- The proofs only cover the files that do get written. Tests show that the writer accepts all that it should, and picks the right version.
- Plain models check which zones are found and chosen, each refusal, the order of the lines, and an image's hard links and permissions on the disk. They also check that alike zones do get merged, which file they share, and that the order of the zones doesn't matter.
- Tests check that an output can't replace its input, that lost output is reported, and that a warning does no harm. Simulated kills, power cuts, failing disks and runs at once check that a save is all or nothing, or says what it left. So does a real disk whose last sync fails.
- For speed, scripts take a million transitions through each command, and 10,000 zones through those for trees. slow/memory.py, which is run by hand, measures memory.
