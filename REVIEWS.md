# Reviews

## 2027-01-07, at da7d3eb

Four bugs were found. In each, tztrim reads its own file correctly, but Python's usual `zoneinfo` reader (3.11.7) doesn't, in a case that README.md's "Other readers" leaves out. None touches the installed zones outside right/, in the spans that were tried.

**Tried**
- The installed tree (2025b), with and without `--merge`, for each year from 1900 to 2040 and 21 longer spans, about half with `--fat`. It was set against a separate model, glibc and Python. Go read six more merged images, and found no difference.
- 2,500 made-up trees of 14 zones, with changes near New Year, respelled rules and version 1 files. Their answers and the choice of shared file were set against the model, and glibc and Python read them.
- Odd names, pipes, devices, broken and looping links, cut and doubled files, an output that's reached through a link, and the program piped into itself.
- Kills, two runs at once, a lost report, a failed write, and a source that's named like the hidden folder. Nothing was lost, and no partial image appeared.
- `--merge` on 10,000 alike zones (5 s), and on 20 zones of 200,000 transitions each (8 s).
- Not tried: unreadable files, since the review ran as root.

### Bugs, worst first

**1. After `trim`, Python is an hour out where a zone joins its rule just as that rule puts clocks back.**

    printf '%s\n' 'initial +01:00 CET' '2027-10-31T01:00Z +02:00 EET' \
      '2028-03-26T01:00Z +03:00 EEST dst' 'rule EET-2EEST,M3.5.0/3,M10.5.0/4' | tztrim build - -o a
    tztrim trim a --from 2027 -o b

Ask Python for `datetime(2027, 10, 31, 3, 30, tzinfo=zone)`. The right answer is +02:00 EET, since the clocks show that time just once. `to-utc` says so, and so does Python given `a`. Given `b`, it says **+03:00 EEST**. `trim` dropped the 2028 transition, which rule 2 says to keep if common readers need it, so rule 1 fails for that reader. The same happens with `initial +02:00 CEST dst`. Building the list that `inspect b` prints gives a file that's misread in the same way, with no warning (rule 6). In made-up trees, `--merge` also lent such a file to a zone whose own was read correctly.

**2. After `trim`, Python is an hour out at the start of the span, for right/ zones that have summer time at New Year.**

    tztrim trim /usr/share/zoneinfo/right/Australia/Sydney --from 2024 --to 2025 -o b

Ask Python for `datetime(2024, 1, 1, tzinfo=zone)`. The right answer is +11:00 AEDT, which it gives for the original. For `b` it says **+10:00 AEST**, through 00:00:26. README.md says that `trim` adds a first transition to prevent this misreading. It also says that Python ignores leap seconds, but Sydney's clocks don't change within months of that day. Auckland, Adelaide, Hobart and others do the same.

**3. `build` accepts rules and abbreviations that stop Python from loading the file.**

    printf '%s\n' 'initial -05:00 EST' '2020-01-01T00:00Z -05:00 EST' \
      'rule EST5EDT,M3.2.0/2:0,M11.1.0' | tztrim build - -o b

By rule 6, other readers should get what was listed, or else the list should be refused or the limit given. `build` exits with 0 and no warning, and Python raises **`ValueError: Malformed transition rule`**. It also refuses the rules `EST5:0`, `EST5EDT,M3.02.0,M11.1.0` and `EST5EDT,J0060,J300`. With `initial +01:00 M%C9Z`, it raises `UnicodeDecodeError`.

**4. With more than 128 bytes of abbreviations, Python gives the wrong ones.**

Build `initial +00:00 Z00` with 32 transitions, from `2001-01-01T00:00Z +00:00 Z01` to `2032-01-01T00:00Z +00:00 Z32`. June 2000 should be Z00 (rule 6), as it is to tztrim and glibc. Python says **Z02**, and `build` gave no warning. With one transition fewer, all are right.

### For the owner to decide

Each of these is as README.md or NOTES.md describes, and each was seen. Should any be refused, warned of or changed?

1. **A zone that's been cut to nothing drops out of the image.** With an empty `Paris` in the source, `trim-tree` prints `skipped Paris` and exits with 0, and `compare-tree` finds nothing wrong. A zone that's cut to 100 bytes is refused.
2. **`cat list | tztrim build - -o list` replaces the list,** and exits with 0.
3. **Trimming empties a full 32-bit section without a word,** unless there's `--fat` or the file is version 1. A reader of that section then sees Paris as +00:00.
4. **Outside its span, a trimmed file is wrong without a word.** Paris, trimmed to 2027–2040, gives CET for July 2026.
5. **An `--except` that covers nothing is ignored,** unlike an `--only`. Writing `./right` for `right` takes README.md's image from 17,306 bytes to 54,402.
6. **`--merge` keeps some alike zones apart** (the open question in NOTES.md), even installed ones. From 1996 on, `compare` finds no difference between Indian/Chagos and Asia/Kashgar, yet they get two files.
7. **`--merge` can lend a rule that Python misreads, if the zone's own rule is also on README.md's list.** Give A the rule `AAA3BBB,J59/2,J300` and B `AAA3BBB,58,J300`, both from 2020 on, and keep 2027. Python reads A's own file correctly, but after merging it has A an hour ahead at 2027-02-27T12:00Z.
8. **`--merge` can fail where a plain run works.** 65,001 alike zones in two files pass the limit on hard links once they're merged. The message is only `"9998": the path or the operation is invalid`.
9. **`trim` doesn't warn of the misreadings that README.md lists.** A file with only `EST5EDT,M3.2.0,M11.1.0`, trimmed with just `--to`, is EST to glibc in July 2027. Ciudad Juárez, trimmed from 2020, is an hour out to Python's fallback reader at 2022-11-30T06:30Z.
