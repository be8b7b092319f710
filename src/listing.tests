import ./samples { Sample, list_text }

test "a listing reads back" (
  sample: Sample,
  offset: times.Offset,
  name: List<u8>,
  correction: i32,
) {
  initial = TimeType(offset, name.filter(byte => byte != 0))
  leaps = LeapSeconds.checked([Leap { occurrence: 78_796_800, correction }])
  contents = Contents { zone: Zone { ..sample.zone(), initial }, leaps }
  expect parse(list_text(contents)) == contents
}

test "comments, spacing and line endings don't matter" {
  text = "\u{FEFF}# A zone\r\n\r\n  initial\t+01:00 CET # winter\r\n2024-03-31T02:00+01:00 +02:00 CEST dst"
  expect list_text(parse(text)) == "initial +01:00 CET\n2024-03-31T01:00:00Z +02:00 CEST dst\n"
}

table Ending | text: Str {
  lf         | "\n"
  cr_lf      | "\r\n"
  cr         | "\r"
}

test "no line is lost or miscounted, however each one ends" (
  sample: Sample,
  endings: [(Bool, Ending); 3],
) {
  contents = Contents { zone: sample.zone() }
  lines = copy list_text(contents).lines()
  var text = ""
  for i, line in lines {
    (has_comment, ending) = endings[i % 3]
    text.add("{line}{if has_comment { " # a note" } else { "" }}{ending.text}")
  }

  expect parse(text) == contents
  expect parse("{text}oops") fails Error.on_line(lines.size + 1, Mistake.bad_line.message)
}

test "a comment ends at a carriage return" {
  expect parse("initial +01:00 CET # winter\r@0 +02:00 CEST dst\r").zone.transitions.size == 1
}

test "a mistake is reported with its line" {
  for (line, mistake) in [
    ("2024-03-10 -04:00 EDT", Mistake.bad_line),
    ("@0 -04:00", :bad_type),
    ("@0 -04:00 EDT summer", :bad_type),
    ("@0 -4 EDT", :bad_offset),
    ("@0 -04:00 E%00T", :bad_abbreviation),
    ("@0 -04:00 EDT,dst", :bad_abbreviation),
    ("rule", :bad_rule),
    ("leap 5", :bad_leap),
    ("initial +00:00 UTC", :repeated),
  ] {
    _ = parse("initial -05:00 EST\n{line}") catch e {
      expect "{e}" == "line 2: {mistake}"
      continue
    }

    panic("a mistake was accepted")
  }
}

expect parse("") fails Error.no_initial
expect parse("initial -05:00 EST\n\nrule EST5EDT") fails Error.on_line(3, _)
