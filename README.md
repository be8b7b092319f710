# tztrim

Builds, inspects, trims and compares TZif time zone files (RFC 9636, versions 1 to 4), and converts times with them. Build it with `stet release -o out/tztrim`.

## Using it

**Trim** a file to a span of years. Final transitions that the closing rule predicts are dropped too, which takes this file from 3,552 bytes to 138. Leave out `--from` or `--to` to keep that end open. Outside its span, a trimmed file may give wrong answers.

    $ tztrim trim test/data/New_York --from 2020 --to 2040 -o small.tzif

**Inspect** a file. With `--32-bit`, this lists the section that old readers use.

    $ tztrim inspect small.tzif
    # TZif version 2
    # 32-bit section: 51 bytes, 0 transitions, 1 type, 0 leap records
    # 64-bit section: 63 bytes, 1 transition, 1 type, 0 leap records
    initial -05:00 EST
    2020-01-01T00:00:00Z -05:00 EST
    rule EST5EDT,M3.2.0,M11.1.0

**Convert** in either direction. An instant ends with `Z` or an offset, or is `@` and Unix seconds.

    $ tztrim to-local small.tzif 2024-03-10T07:00:00Z
    2024-03-10T03:00:00-04:00 EDT dst
    $ tztrim to-utc small.tzif 2024-11-03T01:30
    2024-11-03T05:30:00Z -04:00 EDT dst
    2024-11-03T06:30:00Z -05:00 EST
    $ tztrim to-utc small.tzif 2024-03-10T02:30
    tztrim: the clocks skip 2024-03-10T02:30

**Compare** two files, over all time or between `--from` and `--to`. Each line includes both of its ends. After 100 lines, or `--limit`, it says where the next difference starts.

    $ tztrim compare test/data/New_York small.tzif --from 2019
    2019-03-10T07:00:00Z to 2019-11-03T05:59:59Z: -04:00 EDT dst | -05:00 EST

**Build** a file from a list in the form that `inspect` prints. Name the list's file, or `-` for standard input.

    $ printf 'initial +05:30 IST\n1986-01-01T00:00+05:30 +05:45 NPT\nrule NPT-5:45\n' | tztrim build - -o nepal.tzif

| A line of the list | What it says |
|-|-|
| `initial OFFSET ABBREVIATION [dst]` | The time before the first transition. This line is required. |
| `INSTANT OFFSET ABBREVIATION [dst]` | A transition. Each has to be later than the one before. |
| `rule TZ-STRING` | The closing rule. It applies from the last transition on, and has to agree with it. |
| `leap TIME CORRECTION` | A leap-second record, with both numbers as TZif stores them. |
| `# …` | A comment. |

`build` and `trim` leave the 32-bit section empty to save space. **If your device reads only that section, add `--fat`,** which fills it in as far as January 2038.

The exit code is 0 for success, 1 if the files disagree or the local time is skipped, and 2 for an invalid file or any other trouble. NOTES.md has the finer rules.

## Other readers

glibc and Python's `zoneinfo` misread a daylight-saving rule in some cases:

- Before 1970 (glibc).
- In a file with leap seconds (both).
- If a change can fall outside its own year, in UTC or on the zone's clocks, as in the all-year rule `EST5EDT,J1/0,J365/25`. Also if the start and the end can coincide, or don't come in the same order every year (both).
- If a day is `J59`, or a plain number with no `J` or `M` (Python).

`trim` never drops a transition in favor of the rule there. `build` writes just what you list, so **list the transitions themselves for any such time that matters.** For example, with only `initial -05:00 EST` and `rule EST5EDT,M3.2.0,M11.1.0`, July 1969 is EDT to tztrim and Python, but EST to glibc.

Python also needs offsets of less than 24 hours, doesn't subtract leap seconds, and can give the wrong abbreviation between two changes that are so close that they're out of order on local clocks.

## What's proved, and what's tested

These are proved for every zone and every 64-bit instant. They're about a zone in memory, after it's read and before it's written.

- A trimmed zone gives the original's offset, abbreviation and daylight-saving flag throughout the span, whether that's counted in UTC or on the zone's clocks. The trimming itself never panics.
- A local time yields exactly the instants at which the clocks show it, in order: both for a repeated time, and none for a skipped one.
- The check that files and lists go through accepts a zone just when its transitions are strictly in order and its rule agrees with the last one.
- Each difference that a comparison lists is real, and it misses none before the point where it says there are more.
- A lookup gives the initial type before the first transition, each transition's type until the next, and the rule's answer from the last one on.

The rest is only tested: reading and writing TZif and lists, the calendar (including which instants a span of years covers), when a rule changes the clocks, that trimming drops all the final transitions it should, the command line, and that a failed save leaves the old file. One script rebuilds and trims every zone that's installed, and checks the results with the C library's reader and Python's. Another takes a million transitions through each command.
