import ./listing
import ./samples { Sample, new_york_bytes, probes }
import ./tzif

fn to_utc(zone: Zone, text: Str) -> Text {
  local = times.parse_local(text) else panic("a bad local time in a test")
  instants_showing(zone, local).map(times.format_utc).join(" ")
}

test "the edges of a skipped and a repeated hour, by transitions and by the rule" {
  zone = tzif.decode(new_york_bytes).contents().zone
  year = each(2024, 2424)
  expect to_utc(zone, "{year}-03-10T01:59:59") == "{year}-03-10T06:59:59Z"
  expect to_utc(zone, "{year}-03-10T02:00:00") == ""
  expect to_utc(zone, "{year}-03-10T02:59:59") == ""
  expect to_utc(zone, "{year}-03-10T03:00:00") == "{year}-03-10T07:00:00Z"
  expect to_utc(zone, "{year}-11-03T00:59:59") == "{year}-11-03T04:59:59Z"
  expect to_utc(zone, "{year}-11-03T01:00:00") == "{year}-11-03T05:00:00Z {year}-11-03T06:00:00Z"
  expect to_utc(zone, "{year}-11-03T01:59:59") == "{year}-11-03T05:59:59Z {year}-11-03T06:59:59Z"
  expect to_utc(zone, "{year}-11-03T02:00:00") == "{year}-11-03T07:00:00Z"
}

test "a time can be shown three times" {
  zone = listing.parse("initial +02:00 A\n@0 +01:00 B\n@3600 +00:00 C").zone
  expect instants_showing(zone, 5400) == [-1800, 1800, 5400]
}

test "an instant is among those of its own local time" (sample: Sample) {
  zone = sample.zone()
  for instant in probes(zone) {
    local = instant.checked_add(zone.type_at(instant).offset) else continue
    found = instants_showing(zone, local)
    expect found.count(other => other == instant) == 1
    expect found.all(other => other + zone.type_at(other).offset == local)
  }
}
