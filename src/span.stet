import ./calendar { Date, start_of_year }
import ./times { Instant, Offset }

// A stretch of time that includes both of its ends, so that it can reach the last 64-bit instant.
pub data Span { first: Instant, last: Instant } where first <= last

pub const all_time = Span { first: Int.min_value(), last: Int.max_value() }

// A year whose times fit in 64 bits, at any offset.
pub type WholeYear = Int where -292_000_000_000 <= it <= 292_000_000_000

// Returns these years in UTC, including both. A missing year leaves that end open.
pub fn Span.of_years(from: WholeYear?, to: WholeYear?) -> Span {
  require is_in_order(from, to)
  claim never panics
  claim every instant: Instant {
    result.has(instant)
      == ((from else year_of(instant)) <= year_of(instant) <= (to else year_of(instant)))
  }

  Span {
    first: if from is some(year) { start_of_year(year) } else { Int.min_value() },
    last: if to is some(year) { start_of_year(year + 1) - 1 } else { Int.max_value() },
  }
}

// The year of an instant's date in UTC.
spec fn year_of(instant: Instant) -> Int { Date.from_day_number(instant.floor_div(86_400)).year }

pub fn is_in_order(from: WholeYear?, to: WholeYear?) -> Bool {
  not (from is some(first) and to is some(last) and first > last)
}

pub fn Span.has(self, instant: Instant) -> Bool { @first <= instant <= @last }

// Returns the part of this span in which a clock with that offset shows a time in the years.
pub fn Span.showing(self, years: Span, offset: Offset) -> Span? {
  claim every instant: Instant {
    (result is some(shown) and shown.has(instant))
      == (@has(instant) and years.first <= instant + offset <= years.last)
  }

  first = max(i128(@first), i128(years.first) - offset)
  last = min(i128(@last), i128(years.last) - offset)
  if first <= last { Span { first: Int(first), last: Int(last) } } else { none }
}

pub Span is Shown {
  fn text(self) -> Text {
    first = if @first == Int.min_value() { "beginning" } else { times.format_utc(@first) }
    last = if @last == Int.max_value() { "forever" } else { times.format_utc(@last) }
    "{first} to {last}"
  }
}

expect "{Span.of_years(2020, 2020)}" == "2020-01-01T00:00:00Z to 2020-12-31T23:59:59Z"
expect "{Span.of_years(none, none)}" == "beginning to forever"
