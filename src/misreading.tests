import ./listing
import ./samples { us_rule }

// Returns the words that name the reasons in this list's warning.
fn named(lines: Str) -> Text? {
  line = try warning(listing.parse("initial -05:00 EST\n{lines}"))
  "1970 leap dates join".words().filter(word => line.contains(word)).join(" ")
}

test "a warning gives just the reasons that hold" {
  (is_early, has_leap, is_odd) = (each(false, true), each(false, true), each(false, true))
  found = named("""
    @-9 -05:00 EST
    @{if is_early { -1 } else { 0 }} -05:00 EST
    {if has_leap { "leap 78796800 1" } else { "" }}
    rule EST5EDT,J{if is_odd { 59 } else { 60 }},J300
    """)

  var expected = List<Text>()
  if is_early { expected.push("1970") }
  if has_leap { expected.push("leap") }
  if is_odd { expected.push("dates") }
  expect found == if expected.is_empty() { none } else { expected.join(" ") }
}

expect named("1969-11-02T06:00Z -05:00 EST\nleap 78796800 1\nrule EST5EDT,J59,M11.1.0")
  == "1970 leap dates join"

expect named("rule {us_rule}") == "1970"
expect named("leap 78796800 1") is none
expect named("leap 78796800 1\nrule EST5") is none

test "one line gives every reason, of both kinds" {
  list =
    listing.parse("initial -05:00 EST\n@-9 -05:00 %FF\n@-8 -05:00 EST\nrule EST5:0EDT,J59,J300")
  expect warning(list)
    == [
      "other readers may fail to load the file, since a number in its rule has too many or too few",
      "digits and an abbreviation isn't UTF-8; other readers may misread the rule, since it applies",
      "before 1970 and its dates are unusual: list the transitions that matter",
    ].join(" ")
}

test "each kind of date that README.md lists gets a warning" {
  dates = each(
    "J1/0,J365/25",   // outside its year on the zone's clocks
    "J365/22,J180",   // and only in UTC
    "J100/2,J100/3",  // at the same instant
    "M3.2.0,J70/12",  // in either order
    "J300,J59",
    "100,J300",
  )

  expect named("rule EST5EDT,{dates}") == "1970 dates"
}

fn lends(lent: Str, own: Str, from: Int, to: Int) -> Bool {
  files = [lent, own].map(lines => listing.parse("initial -05:00 EST\n{lines}"))
  is_read_as_well(files[0], files[1], Span.of_years(from, to))
}

// Lists a transition as this year starts, and leaves all that follows to the rule.
fn ruled_from(year: Int, rule: Str = us_rule) -> Text {
  "{year}-01-01T12:00Z -05:00 EST\nrule {rule}"
}

test "a rule can't stand in for transitions before 1970" {
  expect not lends(ruled_from(1950), ruled_from(1965), 1964, 1980)
  expect not lends(ruled_from(1950), ruled_from(1975), 1969, 1980)
  expect lends(ruled_from(1965), ruled_from(1950), 1964, 1980)
  expect lends(ruled_from(1950), ruled_from(1965), 1966, 1980)
  expect lends(ruled_from(1950), ruled_from(1975), 1970, 1980)
  expect lends(ruled_from(1950), ruled_from(1975), 1900, 1949)
  expect lends(ruled_from(1950, "EST5"), "", 1900, 1980)
}

test "a rule can't stand in for transitions if it has unusual dates or leap seconds" {
  (rule, leap) = each(("EST5EDT,J59,J300", ""), (us_rule, "\nleap 78796800 1"))
  (early, late) = (ruled_from(2000, rule) + leap, ruled_from(2010, rule) + leap)
  expect not lends(early, late, 2009, 2020)
  expect lends(early, late, 2011, 2020) and lends(late, early, 2009, 2020)
}

test "a rule is doubted in the last hours of a year on the zone's clocks" {
  odd = "2002-01-01T04:59:59Z -04:00 EDT dst\nrule EST5EDT,0/0,J365/25"
  expect not lends(odd, "", 2001, 2001)
  expect lends(odd.replace("04:59:59", "05:00:00"), "", 2001, 2001)
}

test "unusual dates can't stand in for usual ones, even before 1970" {
  (odd, usual) = (ruled_from(1950, "EST5EDT,59,J300"), ruled_from(1950, "EST5EDT,J60,J300"))
  expect not lends(odd, usual, 1961, 1961) and lends(usual, odd, 1961, 1961)
}

expect not lends("rule {us_rule}", ruled_from(1950), 2000, 2000)
