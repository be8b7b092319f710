import ./listing

fn misjoins(initial: Str, lines: Str, rule: Str) -> Bool {
  is_misjoined(listing.parse("initial {initial}\n{lines}\nrule {rule}").zone)
}

const eet = "EET-2EEST,M3.5.0/3,M10.5.0/4"

test "a join at one of the rule's own changes is read rightly" {
  expect not misjoins("+02:00 EET", "2027-03-28T01:00Z +03:00 EEST dst", eet)
  expect not misjoins("+03:00 EEST dst", "2027-10-31T01:00Z +02:00 EET", eet)
  expect not misjoins("+01:00 CET", "", eet)
}

test "Go misreads a new offset in mid-season, east of UTC" {
  join = "2027-06-01T00:00Z +03:00 EEST dst"
  expect misjoins(each("+02:00 EET", "+04:00 +04"), join, eet)
  expect misjoins("+02:00 EET", "2027-05-31T23:00Z +03:00 MSK\n{join}", eet)
  expect not misjoins("+02:00 EET", "2027-05-31T22:00Z +03:00 MSK\n{join}", eet)
  expect not misjoins("+03:00 MSK", join, eet)
  expect not misjoins("+00:00 GMT", join, eet)  // The clocks skip all of those times.
  expect not misjoins("+02:00 EET", "2027-06-01T00:00Z +03:00 MSK", "MSK-3")
  expect not misjoins("-06:00 CST", "2022-11-30T06:00Z -07:00 MST", "MST7MDT,M3.2.0,M11.1.0")
}

test "Go's seasons start afresh each year" {
  expect not misjoins("+01:00 CET", "2027-01-01T01:00Z +02:00 EET", eet)
  expect misjoins("+01:00 CET", "2027-01-01T01:00:01Z +02:00 EET", eet)
  expect misjoins("+01:00 CET", "2026-12-31T23:59:59Z +02:00 EET", eet)
  expect not misjoins("+01:00 CET", "2028-12-31T23:00Z +02:00 EET", eet)
}

test "Python misreads a join near where the rule puts its clocks back" {
  expect misjoins(each("+01:00 CET", "+02:00 CEST dst"), "2027-10-31T01:00Z +02:00 EET", eet)

  us = "EST5EDT,M3.2.0,M11.1.0"
  expect misjoins("-06:00 CST", "2027-11-07T06:59:58Z -05:00 EST", us)
  expect not misjoins("-06:00 CST", "2027-11-07T06:59:59Z -05:00 EST", us)
  expect misjoins("-04:00 AST", "2027-11-07T05:00:00Z -04:00 EDT dst", us)
  expect not misjoins("-04:00 AST", "2027-11-07T04:59:59Z -04:00 EDT dst", us)
}
