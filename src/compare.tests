import ./listing
import ./samples { Sample, probes, us_rule }

const all_time = Span.of_years(none, none)

fn first_two(a: Str, b: Str) -> List<Text> {
  zones = [a, b].map(lines => listing.parse("initial -05:00 EST\n{lines}").zone)
  compare(zones[0], zones[1], all_time, 2).differences.map(difference => "{difference}")
}

test "zones that are spelled differently can agree for all time" {
  expect first_two("rule {us_rule}", "rule <EST>+5EDT4,M3.2.0/2,M11.1.0/2:00").is_empty()
  expect first_two("@0 -05:00 EST", "rule EST5").is_empty()
}

test "a transition that changes nothing doesn't split a difference" {
  expect first_two("@5 -05:00 EST", "rule EST5EDT,0/0,J365/25")
    == ["beginning to forever: -05:00 EST | -04:00 EDT dst"]
}

test "rules are told apart even if that takes decades" {
  // February has a fifth Sunday in 2088, and next in 2128.
  start = "2089-01-01T00:00Z -05:00 EST\nrule EST5EDT"
  expect first_two("{start},M2.4.0,J300", "{start},M2.5.0,J300")[0]
    == "2128-02-22T07:00:00Z to 2128-02-29T06:59:59Z: -04:00 EDT dst | -05:00 EST"
}

test "an instant is listed once if the zones disagree there, and otherwise not" (
  one: Sample,
  other: Sample,
) {
  (a, b) = (one.zone(), other.zone())
  span = Span.of_years(1999, 2012)
  comparison = compare(a, b, span, 10_000)
  expect comparison.more_from is none
  for instant in probes(a) + probes(b) {
    (left, right) = (a.type_at(instant), b.type_at(instant))
    listed = comparison.differences.filter(difference => difference.span.has(instant))
    expect listed.size == if span.has(instant) and left != right { 1 } else { 0 }
    expect listed.all(difference => difference.left == left and difference.right == right)
  }
}
