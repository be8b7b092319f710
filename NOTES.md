# Notes

## Open questions
- What should a trimmed file say outside its span? RFC 9636 marks that time as unknown, but then a file with an end can't have a closing rule, and has to list every transition. SPEC.md wants small files, so the rule is kept, and nothing is promised outside the span.
- Are a span's years counted in UTC or on local clocks? `trim` keeps enough for both. `compare` counts in UTC, since its two files may have different clocks.
- Should a predicted transition be dropped if glibc or Python would then get the time wrong? They misread a daylight-saving rule in the cases that README.md lists. Rule 1 below wins over rule 2, so those transitions are kept.
- Should `build` write out a rule's changes where other readers misread the rule? Rule 6 doesn't hold for them there: with only `rule EST5EDT,M3.2.0,M11.1.0`, glibc has no summer time before 1970. No list of transitions can cover all of such a rule's years, and SPEC.md wants small files, so `build` adds none, and README.md gives the limits.
- Should `trim` keep a predicted transition for Python's fallback reader? It misreads the times that some files' last transition repeats (README.md). Python's usual reader gets them right, and SPEC.md wants those transitions dropped, so they are.
- Where should a zone with only a rule get the first transition that glibc needs? RFC 9636 advises against any before -2^59, and one there changes the answers before it. `build` accepts that, so `compare` can tell such a file from its rebuilt copy. `trim` without `--from` keeps rule 1 and adds none, so glibc still ignores the rule.
- Should `trim` keep a filled 32-bit section without being asked? It empties it unless `--fat` is given, even for a version 1 file, so a device that reads only that section then sees UTC. `compare` looks only at the 64-bit section where there is one, and so won't show that.
- Should there be a limit on an abbreviation's length? RFC 9636 only advises 3 to 6 characters, so there's none. With absurdly long ones, reading a file can take 256 times its size in memory, and comparing two 1 MB files takes a second, which grows with the square of their size.
- Should `build` refuse a transition before a leap table that starts partway? Its stored time is a guess, which glibc makes differently (README.md). It's accepted.

## Rules that must always hold
1. Within the kept span, a trimmed file gives exactly the same offset and abbreviation as the original.
2. A trimmed file doesn't end with a transition that its closing rule could stand in for, unless common readers need it.
3. A repeated local time yields both instants, and a skipped one yields none.
4. Transitions that are out of order make the file invalid.
5. A comparison misses no instant where two files disagree, and reports none where they agree.
6. A file that I write says what I listed, to this program and to other readers of TZif.
7. A damaged file is refused with a reason, and a failed run leaves my files as they were.

## Other rules
- Two transitions at the same instant are out of order. `build` never sorts a list.
- Damage in either section makes a file invalid, as do extra bytes at its end and a rule that disagrees with the last transition. The two sections needn't agree with each other.
- With no rule, the last transition's type stays in effect. With a rule and no transitions, the rule overrides the initial type.
- A rule with daylight-saving time has to give its dates, so `EST5EDT` alone is refused. Each season runs from a year's start date to that year's end date, or to the next year's if the end comes first.
- If a zone begins in daylight-saving time, or has only a rule, some readers need a first transition. `trim` adds one where its span starts, and `build` adds one 2^59 seconds before 1970. So does `trim` without `--from`, if the file has other transitions.
- `trim` widens a span at both ends, by the zone's largest offset east of UTC plus its largest offset west.
- A span that ends before the last transition keeps the rule only if that saves a transition. Otherwise its transitions, if it has any, end with one that changes nothing and marks the end of the span.
- Files are written in the lowest version that can hold them, but at least version 2, or 3 if a rule's time is past 24:00. They're written without the standard/wall and UT/local indicators.
- A file may store its final daylight-saving type twice, since Python's reader otherwise runs off the end of some files, such as London's for 1942.
- The times that users see and give never count leap seconds, except in `leap` lines. `trim` keeps the whole leap table, `compare` doesn't compare it, and a transition on a leap second is refused.
- If a leap second removes the second where `trim` would add a transition, the span grows by a second. If it removes the one where the rule changes, the 32-bit section has that change a second later.
- `compare` counts a difference in the offset, the abbreviation or the daylight-saving flag.
- A list's lines may end with LF, CR LF or CR.
- In a list, an abbreviation's bytes other than letters, digits, + and - are written as %XX, and an empty one as `""`.
- Dates are Gregorian in every year, and there's a year 0.
- An output replaces any file of that name, all or nothing, but is refused if it's the input, even one that comes by `< file`. If the name is a symbolic link, the file that it leads to is replaced.
