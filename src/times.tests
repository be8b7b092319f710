expect format_utc(0) == "1970-01-01T00:00:00Z"
expect format_utc(-62_167_219_201) == "-0001-12-31T23:59:59Z"
expect format_local(0, -17_762) == "1969-12-31T19:03:58"
expect format_local(Int.max_value(), 3600) == "292277026596-12-04T16:30:07"
expect parse_local("1970-01-02T00:01") == 86_460
expect parse_local("1970-01-02T00:01Z") is none
expect parse_offset("-00:30") == -1800
expect parse_offset("05:00") is none

test "an instant can be written in several ways" {
  text =
    each("@1710054000", "2024-03-10T07:00Z", "2024-03-10T02:00:00-05:00", "2024-03-10T12:30+05:30")
  expect parse_instant(text) == 1_710_054_000
}

test "an instant that's incomplete or doesn't exist is refused" {
  for text in [
    "", "@", "-", "2024-03-10", "2024-03-10T07:00", "24-03-10T07:00Z", "2023-02-29T00:00Z",
    "2024-13-01T00:00Z", "2024-01-00T00:00Z", "2024-01-01T24:00Z", "2024-01-01T00:60Z",
    "2024-01-01T00:00:60Z", "292277026596-12-04T15:30:08Z", "9000000000000000000-01-01T00:00Z",
  ] {
    expect parse_instant(text) is none
  }
}

test "the first and last instants read back" {
  instant = each(Int.min_value(), -9_223_372_035_953_043_688, Int.max_value())
  offset = each(-904_009_113, 0, 904_009_113)
  expect parse_instant(format_local(instant, offset) + format_offset(offset)) == instant
}

test "what's written reads back" (instant: Instant, offset: Offset) {
  expect parse_offset(format_offset(offset)) == offset
  expect parse_instant(format_utc(instant)) == instant
  expect parse_instant(format_local(instant, offset) + format_offset(offset)) == instant
}
