import ./listing
import ./samples { EdgeSample, at, kept_hours }

const year_2001 = Span.of_years(2001, 2001)

fn first_in_2001(a: Str, b: Str) -> Instant? {
  first_kept_disagreement(listing.parse(a).zone, listing.parse(b).zone, year_2001)
}

test "a year starts early on clocks that are east of UTC" {
  msk = "initial +03:00 MSK"
  expect first_in_2001(msk, "initial +02:00 EET\n2000-12-31T21:00:00Z +03:00 MSK") is none
  expect first_in_2001(msk, "initial +02:00 EET\n2000-12-31T21:00:01Z +03:00 MSK")
    == at("2000-12-31T21:00Z")

  // These clocks show 2001 an hour before Moscow's do.
  expect first_in_2001(msk, "initial +04:00 MSD\n2000-12-31T21:00:00Z +03:00 MSK")
    == at("2000-12-31T20:00Z")
}

test "a year ends late on clocks that are west of UTC" {
  est = "initial -05:00 EST"
  expect first_in_2001(est, "{est}\n2002-01-01T05:00:00Z -04:00 AST") is none
  expect first_in_2001(est, "{est}\n2002-01-01T04:59:59Z -04:00 AST") == at("2002-01-01T04:59:59Z")

  // These clocks go back into 2001.
  expect first_in_2001(est, "{est}\n2002-01-01T05:00Z -06:00 CST") == at("2002-01-01T05:00Z")
}

test "an open end reaches the first and the last instant" {
  est = listing.parse("initial -05:00 EST").zone
  early = listing.parse("initial +00:00 LMT\n@{Int.min_value() + 1} -05:00 EST").zone
  late = listing.parse("initial -05:00 EST\n@{Int.max_value()} +01:00 CET").zone
  expect first_kept_disagreement(est, early, Span.of_years(none, 2001)) == Int.min_value()
  expect first_kept_disagreement(est, late, Span.of_years(2001, none)) == Int.max_value()
  expect first_kept_disagreement(early, late, year_2001) is none
}

test "a zone sorts with those that agree with it, whatever it says where it isn't kept" {
  // Just before 2001, only the last of these shows that year. The third is already past it.
  zones = ["-01:00 AAA", "+00:00 BBB", "+9000:00 CCC", "+01:00 DDD"].map(start => {
    listing.parse(
      "initial +00:00 GMT\n2000-12-31T23:00Z {start}\n2001-01-01T00:00Z +00:00 GMT"
    ).zone
  })

  for zone in zones[..3] {
    expect sorts_before(zone, zones[3], year_2001) and not sorts_before(zone, zones[0], year_2001)
  }
}

test "zones are in one order, and tie just when the same is kept of them" (
  samples: [EdgeSample; 3],
) {
  zones = samples.map(sample => sample.zone())
  (a, b, c) = (zones[0], zones[1], zones[2])
  if kept_hours(a) == kept_hours(b) {
    expect first_kept_disagreement(a, b, year_2001) is none
    expect sorts_before(a, c, year_2001) == sorts_before(b, c, year_2001)
  } else {
    expect sorts_before(a, b, year_2001) != sorts_before(b, a, year_2001)
  }

  if sorts_before(a, b, year_2001) and sorts_before(b, c, year_2001) {
    expect sorts_before(a, c, year_2001)
  }
}
