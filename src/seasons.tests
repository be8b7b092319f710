// Drawn rules, against a plain model that takes its dates from the standard library.
import time
import ./rule { Rule }

type ClockOffset = Int where -25 * 3600 < it < 25 * 3600

data DrawnChange { day: Day, time: ChangeTime }

data DrawnRule {
  standard: ClockOffset,
  daylight: ClockOffset,
  start: DrawnChange,
  end: DrawnChange,
}

fn clock(seconds: Int) -> Text {
  size = seconds.abs()
  "{if seconds < 0 { "-" } else { "" }}{size / 3600}:{size / 60 % 60}:{size % 60}"
}

fn DrawnChange.text(self) -> Text {
  day = match @day {
    :julian(n) => "J{n}"
    :zero_based(n) => "{n}"
    :weekday_of(month, week, weekday) => "M{month}.{week}.{weekday}"
  }

  "{day}/{clock(@time)}"
}

fn DrawnRule.text(self) -> Text {
  "AAA{clock(-@standard)}BBB{clock(-@daylight)},{@start.text()},{@end.text()}"
}

fn date_at(seconds: Int) -> time.Date { time.date(Moment.from_seconds(seconds)) }

fn new_year(year: Int) -> Int {
  (time.parse("{year.zero_pad(4)}-01-01T00:00:00Z") else panic("a bad year in a test")).seconds()
}

// Finds the day by going through the whole year, as POSIX words it.
fn DrawnChange.local_time(self, year: Int) -> Int {
  first = new_year(year)
  midnights = List.filled_by(366, day => first + day * 86_400)
  midnight = match @day {
    :zero_based(n) => midnights[n]
    :julian(n) => midnights.filter(at => (date_at(at).month, date_at(at).day) != (2, 29))[n - 1]
    :weekday_of(month, week, weekday) => {
      found = midnights.filter(at => {
        date = date_at(at)
        date.year == year and date.month == month and date.weekday() % 7 == weekday
      })

      found[min(week, found.size) - 1]
    }
  }

  midnight + @time
}

// As NOTES.md has it: to that year's end date, or to the next year's if the end comes first.
fn DrawnRule.season(self, year: Int) -> (Instant, Instant) {
  from = @start.local_time(year) - @standard
  until = @end.local_time(year) - @daylight
  (from, if until < from { @end.local_time(year + 1) - @daylight } else { until })
}

// Tries each side of every change near this year, and the same instants in far-off cycles.
fn expect_plain_answers(drawn: DrawnRule, year: Int) {
  rule = Rule.parse(drawn.text())
  seasons = List.filled_by(7, i => drawn.season(year - 3 + i))
  edges = seasons.flat_map(((from, until)) => [from, until]) + [new_year(year), new_year(year + 1)]
  for instant in edges.flat_map(edge => [edge - 1, edge, edge + 1]) {
    if not new_year(year - 1) <= instant < new_year(year + 2) { continue }
    is_daylight = seasons.any(((from, until)) => from <= instant < until)
    expected = if is_daylight {
      (drawn.daylight, "BBB", true)
    } else {
      (drawn.standard, "AAA", false)
    }

    for cycles in [0, -730_000_000, 730_000_000] {
      found = rule.type_at(instant + cycles * 146_097 * 86_400)
      expect (found.offset, found.abbreviation.value.utf8_lossy()[..], found.is_dst) == expected
    }
  }
}

type AnyYear = Int where 1600 <= it <= 2800

test "a drawn rule gives a plain model's answers" (drawn: DrawnRule, year: AnyYear) {
  // The cycle starts again in 1970 and 2370, and 2100 has no leap day.
  for nearby in [year, 1970, 2100, 2370] { expect_plain_answers(drawn, nearby) }
}

test "seasons that meet or cross give a plain model's answers" {
  (start, end) = each(
    (Day.julian(1), Day.julian(365)),
    (Day.julian(365), Day.julian(1)),
    (Day.zero_based(0), Day.zero_based(365)),
    (Day.zero_based(365), Day.zero_based(0)),
    (Day.julian(60), Day.zero_based(59)),
    (Day.weekday_of(3, 2, 0), Day.julian(70)),
    (Day.weekday_of(2, 5, 0), Day.weekday_of(2, 4, 0)),
    (Day.weekday_of(1, 1, 4), Day.weekday_of(12, 5, 3)),
    (Day.weekday_of(12, 5, 3), Day.weekday_of(1, 1, 4)),
  )

  // With the clocks an hour apart, 1 and 25 hours make changes meet, on one day or on the next.
  for start_time in [-167 * 3600, 0, 167 * 3600] {
    for end_time in [-167 * 3600, 3599, 3600, 3601, 89_999, 90_000, 90_001, 167 * 3600] {
      drawn = DrawnRule {
        standard: -18_000,
        daylight: -14_400,
        start: DrawnChange { day: start, time: start_time },
        end: DrawnChange { day: end, time: end_time },
      }

      for year in [1970, 2004] { expect_plain_answers(drawn, year) }
    }
  }
}
