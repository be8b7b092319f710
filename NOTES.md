# Notes

## Open questions
- What should a trimmed file say outside its span? RFC 9636 marks that time as unknown, but then a file with an end can't have a closing rule, and has to list every transition. SPEC.md wants small files, so the rule is kept, and nothing is promised outside the span.
- Are a span's years counted in UTC or on local clocks? `trim` keeps enough for both. `compare` counts in UTC, since its two files may have different clocks.

## Rules that must always hold
1. Within the kept span, a trimmed file gives exactly the same offset and abbreviation as the original.
2. A trimmed file doesn't end with a transition that its closing rule could stand in for.
3. A repeated local time yields both instants, and a skipped one yields none.
4. Transitions that are out of order make the file invalid.
5. A comparison misses no instant where two files disagree, and reports none where they agree.
6. A file that I write says what I listed, to this program and to other readers of TZif.
7. A damaged file is refused with a reason, and a failed run leaves my files as they were.
