import zone as reference
import ./samples { at }

fn changes_in(year: Int, text: Str) -> List<Text> {
  rule = Rule.parse(text)
  var changes = List<Text>(), last = rule.steady_through(at("{year}-01-01T00:00Z"))
  while last < at("{year}-12-31T23:59:59Z") {
    changes.push("{times.format_utc(last + 1)} {rule.type_at(last + 1)}")
    last = rule.steady_through(last + 1)
  }

  changes
}

expect changes_in(2024, "EST5EDT,M3.2.0,M11.1.0")
  == ["2024-03-10T07:00:00Z -04:00 EDT dst", "2024-11-03T06:00:00Z -05:00 EST"]

test "only the zero-based form counts February 29" {
  expect changes_in(2024, "AAA0BBB,59/0,J60/1")
    == ["2024-02-29T00:00:00Z +01:00 BBB dst", "2024-03-01T00:00:00Z +00:00 AAA"]
}

test "a change may fall outside its own year, even where the cycle starts again" {
  year = each(1969, 1970, 2369, 2370)
  expect changes_in(year, "AAA0BBB,J1/-48,J2/1")
    == ["{year}-01-02T00:00:00Z +00:00 AAA", "{year}-12-30T00:00:00Z +01:00 BBB dst"]
  expect changes_in(year, "AAA0BBB,J365/144,J365/49")
    == ["{year}-01-02T00:00:00Z +00:00 AAA", "{year}-01-06T00:00:00Z +01:00 BBB dst"]
}

test "a rule can keep one type all year" (instant: Instant) {
  for (text, expected) in [
    ("<+0545>-5:45", "+05:45 +0545"),
    ("EST5EDT,0/0,J365/25", "-04:00 EDT dst"),
    ("XXX3EDT4,0/0,J365/23", "-04:00 EDT dst"),
    ("EST5EDT,J100/2,J100/3", "-05:00 EST"),
  ] {
    rule = Rule.parse(text)
    expect "{rule.type_at(instant)}" == expected
    expect rule.steady_through(instant) == Int.max_value()
  }
}

test "real rules agree with the zone library around every change for 900 years" {
  text = each(
    "EST5EDT,M3.2.0,M11.1.0",
    "IST-1GMT0,M10.5.0,M3.5.0/1",
    "<+1030>-10:30<+11>-11,M10.1.0,M4.1.0",
    "<-02>2<-01>,M3.5.0/-1,M10.5.0/0",
    "EET-2EEST,M3.4.4/50,M10.4.4/50",
    "<+0330>-3:30<+0430>,J79/24,J263/24",
  )
  rule = Rule.parse(text)
  library = reference.parse_posix(text) else panic("the library refused a real rule")
  var instant = at("1600-01-01T00:00Z")
  for _ in 0..1800 {
    last = rule.steady_through(instant)
    for probe in [instant, (instant + last) / 2, last] {
      expected = library.offset_at(Moment.from_seconds(probe))
      expect rule.type_at(probe) == TimeType(expected.seconds, expected.name, expected.dst)
    }

    instant = last + 1
  }
}

expect not Rule.parse("AAA0BBB,J79/24,J263/0").is_extended
expect Rule.parse("AAA0BBB,J79/25,J263").is_extended
expect Rule.parse("AAA0BBB,J79,J263/-1").is_extended

test "a rule's dates are usual unless glibc or Python would misread them" {
  for text in [
    "EST5", "EST5EDT,M3.2.0,M11.1.0", "IST-1GMT0,M10.5.0,M3.5.0/1", "EST5EDT,J1/0,J365/20",
    "EET-2EEST,M3.4.4/50,M10.4.4/50", "<+0330>-3:30<+0430>,J79/24,J263/24", "AAA0BBB,J58,J60",
  ] {
    expect Rule.parse(text).has_usual_dates
  }

  for text in [
    "EST5EDT,J1/0,J365/25", "EST5EDT,J1/-0:00:01,J180", "EST5EDT,J180,J365/20:00:01",
    "CET-1CEST,J1/0,J180", "EST5EDT,M3.2.0,J70", "EST5EDT,J100/2,J100/3", "EST5EDT,100,J200",
    "EST5EDT,J200,J59", "AAA0BBB,J100,M12.5.0/26",
  ] {
    expect not Rule.parse(text).has_usual_dates
  }
}

test "a rule's digits are usual unless Python would refuse them" {
  for text in ["EST005", "<+0545>-5:45", "AAM005", "MMM5EDT,M03.2.0/-002:00:00,J060", "<000>0"] {
    expect Rule.parse(text).has_usual_digits()
  }

  for text in ["EST0005", "<+05>-5:0", "EST5:00:000", "EST5EDT,M003.2.0,1", "EST5EDT,1,M3.2.00"] {
    expect not Rule.parse(text).has_usual_digits()
  }
}

test "a malformed rule is refused" {
  for text in [
    "", "EST", "ES5", "<EST5", "EST25", "EST5:60", "EST+-5", "EST5 ", "EST5EDT", "EST5EDT,M3.2.0",
    "EST5EDT,M13.2.0,J1", "EST5EDT,M3.6.0,J1", "EST5EDT,M3.2.7,J1", "EST5EDT,J0,J1",
    "EST5EDT,366,J1", "EST5EDT,J1/168,J2", "EST5EDT,J1,J2,J3",
  ] {
    expect Rule.parse(text) fails Malformed { .. }
  }
}

type ChangeHours = Int where -167 <= it <= 167
data AnyChange { form: u8, day: u16, hours: ChangeHours }

fn AnyChange.text(self) -> Text {
  day = match @form % 3 {
    0 => "J{@day % 365 + 1}"
    1 => "{@day % 366}"
    else => "M{@day % 12 + 1}.{@day % 5 + 1}.{@day % 7}"
  }

  "{day}/{@hours}"
}

test "a rule is accepted however its seasons meet or cross" (start: AnyChange, end: AnyChange) {
  expect Rule.parse("AAA0BBB,{start.text()},{end.text()}").has_daylight()
}
