# Reviews

## 2027-01-07, at da7d3eb

Four bugs were found. In each, tztrim reads its own file correctly, but Python's usual `zoneinfo` reader (3.11.7) doesn't, in a case that README.md's "Other readers" leaves out. None touches the installed zones outside right/, in the spans that were tried.

**Tried**
- The installed tree (2025b), with and without `--merge`, for each year from 1900 to 2040 and 21 longer spans, about half with `--fat`. It was set against a separate model, glibc and Python. Go read six more merged images, and found no difference.
- 2,500 made-up trees of 14 zones, with changes near New Year, respelled rules and version 1 files. Their answers and the choice of shared file were set against the model, and glibc and Python read them.
- Odd names, pipes, devices, broken and looping links, cut and doubled files, an output that's reached through a link, and the program piped into itself.
- Kills, two runs at once, a lost report, a failed write, and a source that's named like the hidden folder. Nothing was lost, and no partial image appeared.
- `--merge` on 10,000 alike zones (5 s), and on 20 zones of 200,000 transitions each (8 s).
- Not tried: unreadable files, since the review ran as root.

### Bugs, worst first

**1. After `trim`, Python is an hour out where a zone joins its rule just as that rule puts clocks back.**

    printf '%s\n' 'initial +01:00 CET' '2027-10-31T01:00Z +02:00 EET' \
      '2028-03-26T01:00Z +03:00 EEST dst' 'rule EET-2EEST,M3.5.0/3,M10.5.0/4' | tztrim build - -o a
    tztrim trim a --from 2027 -o b

Ask Python for `datetime(2027, 10, 31, 3, 30, tzinfo=zone)`. The right answer is +02:00 EET, since the clocks show that time just once. `to-utc` says so, and so does Python given `a`. Given `b`, it says **+03:00 EEST**. `trim` dropped the 2028 transition, which rule 2 says to keep if common readers need it, so rule 1 fails for that reader. The same happens with `initial +02:00 CEST dst`. Building the list that `inspect b` prints gives a file that's misread in the same way, with no warning (rule 6). In made-up trees, `--merge` also lent such a file to a zone whose own was read correctly.

**2. After `trim`, Python is an hour out at the start of the span, for right/ zones that have summer time at New Year.**

    tztrim trim /usr/share/zoneinfo/right/Australia/Sydney --from 2024 --to 2025 -o b

Ask Python for `datetime(2024, 1, 1, tzinfo=zone)`. The right answer is +11:00 AEDT, which it gives for the original. For `b` it says **+10:00 AEST**, through 00:00:26. README.md says that `trim` adds a first transition to prevent this misreading. It also says that Python ignores leap seconds, but Sydney's clocks don't change within months of that day. Auckland, Adelaide, Hobart and others do the same.

**3. `build` accepts rules and abbreviations that stop Python from loading the file.**

    printf '%s\n' 'initial -05:00 EST' '2020-01-01T00:00Z -05:00 EST' \
      'rule EST5EDT,M3.2.0/2:0,M11.1.0' | tztrim build - -o b

By rule 6, other readers should get what was listed, or else the list should be refused or the limit given. `build` exits with 0 and no warning, and Python raises **`ValueError: Malformed transition rule`**. It also refuses the rules `EST5:0`, `EST5EDT,M3.02.0,M11.1.0` and `EST5EDT,J0060,J300`. With `initial +01:00 M%C9Z`, it raises `UnicodeDecodeError`.

**4. With more than 128 bytes of abbreviations, Python gives the wrong ones.**

Build `initial +00:00 Z00` with 32 transitions, from `2001-01-01T00:00Z +00:00 Z01` to `2032-01-01T00:00Z +00:00 Z32`. June 2000 should be Z00 (rule 6), as it is to tztrim and glibc. Python says **Z02**, and `build` gave no warning. With one transition fewer, all are right.

### For the owner to decide

Each of these is as README.md or NOTES.md describes, and each was seen. Should any be refused, warned of or changed?

1. **A zone that's been cut to nothing drops out of the image.** With an empty `Paris` in the source, `trim-tree` prints `skipped Paris` and exits with 0, and `compare-tree` finds nothing wrong. A zone that's cut to 100 bytes is refused.
2. **`cat list | tztrim build - -o list` replaces the list,** and exits with 0.
3. **Trimming empties a full 32-bit section without a word,** unless there's `--fat` or the file is version 1. A reader of that section then sees Paris as +00:00.
4. **Outside its span, a trimmed file is wrong without a word.** Paris, trimmed to 2027–2040, gives CET for July 2026.
5. **An `--except` that covers nothing is ignored,** unlike an `--only`. Writing `./right` for `right` takes README.md's image from 17,306 bytes to 54,402.
6. **`--merge` keeps some alike zones apart** (the open question in NOTES.md), even installed ones. From 1996 on, `compare` finds no difference between Indian/Chagos and Asia/Kashgar, yet they get two files.
7. **`--merge` can lend a rule that Python misreads, if the zone's own rule is also on README.md's list.** Give A the rule `AAA3BBB,J59/2,J300` and B `AAA3BBB,58,J300`, both from 2020 on, and keep 2027. Python reads A's own file correctly, but after merging it has A an hour ahead at 2027-02-27T12:00Z.
8. **`--merge` can fail where a plain run works.** 65,001 alike zones in two files pass the limit on hard links once they're merged. The message is only `"9998": the path or the operation is invalid`.
9. **`trim` doesn't warn of the misreadings that README.md lists.** A file with only `EST5EDT,M3.2.0,M11.1.0`, trimmed with just `--to`, is EST to glibc in July 2027. Ciudad Juárez, trimmed from 2020, is an hour out to Python's fallback reader at 2022-11-30T06:30Z.

## 2027-01-07, second review, at 0f4ecf3

Three more bugs were found. In the first two, tztrim reads its own file correctly, but another reader is an hour out on installed zones, where it reads the original correctly. **Both touch the 2027–2040 image,** the first only with `--fat`. Below, `$zones` is the installed tree (2025b).

**Tried,** where the first review hadn't
- Python's dateutil (2.9.0), which reads only the 32-bit section, on five `--fat` images and five made from version 1 files.
- Go (1.26) on 119 images, converting in both directions.
- Twelve trees from `zic` (slim, fat, cut by `-r`, with leap seconds), and those that come with Go and dateutil. Only files whose rule disagrees with their last transition were refused. This `zic` (2.36) does write such files: America/Ojinaga with `-b slim`, and 167 names with `-b slim -r @1800000000`.
- About 2,000 runs that each had one system call fail. Also unreadable files and folders, a read-only output, closed streams and 255-byte names.
- 6,000 made-up lists at the edges of 32-bit and 64-bit time, through `build`, `inspect`, `trim`, `compare` and both conversions, and then with bytes damaged. There was no panic and no wrong round trip.
- Odd spellings of times and options. A million leap records, transitions or differences took a second at most.

### Bugs, worst first

**1. After `trim`, a reader of the 32-bit section is an hour out for months, if the span ends in daylight-saving time.**

    tztrim trim $zones/Australia/Sydney --from 1990 --to 2000 --fat -o b

Ask dateutil for `datetime(2000, 11, 15, tzinfo=timezone.utc).astimezone(tz.tzfile("b"))`. The right answer is +11:00 AEDT, which it gives for the original (rule 1). For `b` it says **+10:00 AEST**, from late August to the end of the span. README.md says that `--fat` is for just such a reader, and lists no limit. `compare --32-bit` and `compare-tree --32-bit`, which are there "to show what an old reader will get wrong", find nothing.

- It breaks rule 8 too. Take the 32-bit section of each installed zone as a version 1 file, and trim those to 2027–2030. Then 16 of the 447 are wrong in late 2030, including Sydney, Auckland, Santiago and Dublin.
- With `--from 2027 --to 2040 --fat`, Santiago, Easter, Chatham, Norfolk and Lord_Howe are wrong from September or October 2037 on. With `--to 2030`, Casablanca and El_Aaiun are wrong in late December 2030.
- A smaller case, inside the span: Europe/Minsk, trimmed as Sydney is above, is **+03:00 EEST** at 1991-09-29T00:30Z, where the original is +02:00 EET.

**2. After `trim`, Go converts some local times to the wrong instant.**

    tztrim trim $zones/Asia/Gaza --from 2027 --to 2040 -o b

Load `b` with `time.LoadLocationFromTZData`, and ask for `time.Date(2040, 10, 20, 1, 0, 0, 0, zone)`. The right answer is 2040-10-19T23:00Z, since the clocks show that time just once. `to-utc` says so, and so does Go given the original. Given `b`, it says **22:00Z**, and it's an hour out from 00:00 through 01:59. By rule 2, `trim` should keep a transition that common readers need, so rule 1 fails for Go. Hebron is the same, and both are wrong in README.md's merged image.

- Trimming with no span does it to 14 installed names. Sydney is wrong for ten hours from 2007-10-27T16:00 on its clocks, though Go reads `zic -b slim`'s Sydney correctly.
- `build` writes such a file with no warning (rule 6). Given `initial +10:00 AEST`, `2030-10-05T16:00Z +11:00 AEDT dst` and `rule AEST-10AEDT,M9.1.0,M4.1.0/3`, Go takes 2030-10-05T20:00 to be **09:00Z**, not 10:00Z.

**3. If the disk fails its last sync, `trim` and `build` report failure but have replaced the old output.**

    echo old > out
    strace -o /dev/null -e inject=fsync:error=EIO:when=2 tztrim trim $zones/Europe/Paris --from 2027 -o out

By rule 7, a run that fails leaves `out` as it was. This one says `"out": the system reported an error` and exits with 2, but **`out` is the new file, and the old one is gone.** If there was no `out`, the failed run leaves one. NOTES.md has `trim-tree` undo its work in this case, and it does. Less seriously, a few failed `stat` or `open` calls make `trim-tree` exit with 2 and leave its hidden folder (rule 13), as does `umask 777` where permissions are enforced.

### For the owner to decide

Each of these follows from README.md or NOTES.md, and each was seen. Should any be refused, warned of or changed?

1. **Years past the end of a file's data get its last type, without a word.** The installed right/ zones stop on 2026-06-28. So right/Europe/Paris, trimmed to 2027–2040, is CEST for all fourteen years, and no longer shows where its data stopped. A version 1 Paris, trimmed to those years, is CET in July 2039.
2. **Writing to a symbolic link replaces the zone that it leads to.** With `localtime` linked to `UTC`, `trim Paris -o localtime` turns `UTC` itself into Paris, and exits with 0. A system's own localtime is usually such a link.
3. **`compare` passes files whose leap seconds differ.** It exits with 0 for right/UTC and UTC, which glibc reads 27 seconds apart.
4. **A list with a rule and no transitions ignores its `initial` line.** `initial +01:00 CET` with `rule EST5` builds with no warning, and is EST in 1900.
5. **What a killed `trim` leaves behind can be shipped as a zone.** After SIGTERM during the save, a hidden `.Paris.….saving~` stays beside the output. `trim-tree` on that folder puts it in the image and counts it.
