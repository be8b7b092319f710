import ./listing
import ./samples { us_rule }

// Returns the words that name the reasons in this list's warning.
fn named(lines: Str) -> Text? {
  line = try warning(listing.parse("initial -05:00 EST\n{lines}"))
  "1970 leap dates".words().filter(word => line.contains(word)).join(" ")
}

test "a warning gives just the reasons that hold" {
  (is_early, has_leap, is_odd) = (each(false, true), each(false, true), each(false, true))
  found = named("""
    @-9 -05:00 EST
    @{if is_early { -1 } else { 0 }} -05:00 EST
    {if has_leap { "leap 78796800 1" } else { "" }}
    rule EST5EDT,J{if is_odd { 59 } else { 60 }},J300
    """)

  var expected = List<Text>()
  if is_early { expected.push("1970") }
  if has_leap { expected.push("leap") }
  if is_odd { expected.push("dates") }
  expect found == if expected.is_empty() { none } else { expected.join(" ") }
}

expect named("rule {us_rule}") == "1970"
expect named("leap 78796800 1") is none
expect named("leap 78796800 1\nrule EST5") is none

test "each kind of date that README.md lists gets a warning" {
  dates = each(
    "J1/0,J365/25",   // outside its year on the zone's clocks
    "J365/22,J180",   // and only in UTC
    "J100/2,J100/3",  // at the same instant
    "M3.2.0,J70/12",  // in either order
    "J300,J59",
    "100,J300",
  )

  expect named("rule EST5EDT,{dates}") == "1970 dates"
}
