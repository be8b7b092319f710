// When a yearly rule puts daylight-saving time in effect.
import ./calendar { Date, Month, first_of_month, new_years_day, seconds_per_cycle, seconds_per_day }
import ./times { Instant }

// The ways in which a POSIX TZ string names a day of the year.
pub type Day =
  | julian(JulianDay)                 // Jn: never counting February 29
  | zero_based(ZeroBasedDay)          // n: counting February 29
  | weekday_of(Month, Week, Weekday)  // Mm.w.d: week 5 is the last, and Sunday is 0

pub type JulianDay = Int where 1 <= it <= 365
pub type ZeroBasedDay = Int where 0 <= it <= 365
pub type Week = Int where 1 <= it <= 5
pub type Weekday = Int where 0 <= it <= 6
pub type RuleOffset = Int where -26 * 3600 < it < 26 * 3600
pub type ChangeTime = Int where -7 * seconds_per_day < it < 7 * seconds_per_day

// Changes are only worked out for years near the cycle that starts in 1970.
type TableYear = Int where 1800 <= it <= 3000

// What each form means, as POSIX words it.
spec fn Day.falls_on(self, year: Int, day_number: Int) -> Bool {
  match self {
    :julian(n) if n < 60 => day_number == first_of_month(year, 1) + n - 1
    :julian(n) => day_number == first_of_month(year, 3) + n - 60
    :zero_based(n) => day_number == first_of_month(year, 1) + n
    :weekday_of(month, week, weekday) => {
      days_in = day_number - first_of_month(year, month)
      days_left = calendar.days_in_month(year, month) - days_in
      (day_number + 4).floor_mod(7) == weekday
        and days_in >= 0
        and if week == 5 { 0 < days_left <= 7 } else { days_in / 7 + 1 == week }
    }
  }
}

fn Day.number_in(self, year: TableYear) -> Int {
  claim never panics
  claim new_years_day(year) <= result <= new_years_day(year) + 365
  claim @falls_on(year, result)

  new_year = Date { year, month: 1, day: 1 }.day_number()
  match self {
    :julian(n) => new_year + if n >= 60 and calendar.is_leap_year(year) { n } else { n - 1 }
    :zero_based(n) => new_year + n
    :weekday_of(month, week, weekday) => {
      first = Date { year, month, day: 1 }.day_number()
      days = (weekday - calendar.weekday(first)).floor_mod(7) + (week - 1) * 7
      first + if days < calendar.days_in_month(year, month) { days } else { days - 7 }
    }
  }
}

// A yearly change of the clocks, `time` seconds after the day starts on clocks set to `offset`.
pub data Change { day: Day, time: ChangeTime, offset: RuleOffset }

fn Change.instant_in(self, year: TableYear) -> Instant {
  claim never panics

  @day.number_in(year) * seconds_per_day + @time - @offset
}

// Whether common readers agree on when these changes happen. glibc and Python look at one year at a
// time, so each change has to stay in its year, on any clock, and the same one has to come first.
pub fn are_usual(start: Change, end: Change) -> Bool {
  // Python is a day out for these.
  if [start, end].any(change => change.day is :zero_based(_) | :julian(59)) { return false }

  starts_first = start.instant_in(2000) < end.instant_in(2000)

  // These years begin on each weekday, both with and without a leap day.
  for year in 2000..2028 {
    (from, until) = (start.instant_in(year), end.instant_in(year))
    if from == until or (from < until) != starts_first { return false }
    for offset in [0, start.offset, end.offset] {
      if min(from, until) + offset < calendar.start_of_year(year) { return false }
      if max(from, until) + offset > calendar.start_of_year(year + 1) { return false }
    }
  }

  true
}

// The instants at which daylight-saving time starts and ends, in turn, over the 400 years from
// 1970. The calendar repeats, so they answer for all time.
pub type Seasons { switches: List<Instant> }
  where every i in 1..switches.size { switches[i - 1] < switches[i] }
  claim @switches.size % 2 == 0

// A season runs to that year's end date, or to the next year's if the end comes first.
spec fn is_in_season(start: Change, end: Change, year: Int, instant: Instant) -> Bool {
  require 1900 <= year < 2500

  start.instant_in(year) <= instant
    and (instant < end.instant_in(year)
      or (end.instant_in(year) < start.instant_in(year) and instant < end.instant_in(year + 1)))
}

spec fn is_switched_on(switches: [Instant], instant: Instant) -> Bool {
  any i in 0..switches.size - 1 { i % 2 == 0 and switches[i] <= instant < switches[i + 1] }
}

// A change comes exactly a cycle later after 400 years, so one cycle answers for all time.
pub proof fn changes_repeat(change: Change, year: Int) {
  require 1800 <= year <= 2600
  claim change.instant_in(year + 400) == change.instant_in(year) + seconds_per_cycle
}

pub fn Seasons.new(start: Change, end: Change) -> Seasons {
  claim never panics
  claim every instant in 0..seconds_per_cycle {
    result.is_daylight(instant)
      == any year in 1900..2500 { is_in_season(start, end, year, instant) }
  }

  var switches = List<Instant>()

  // A season may begin a week before its year, or end a week after the next one.
  for year in 1968..1971 + calendar.years_per_cycle {
    invariant switches.size % 2 == 0 and switches.size <= 2 * (year - 1968)
    invariant every i in 1..switches.size { switches[i - 1] < switches[i] }
    invariant switches.size == 0 or switches[switches.size - 2] <= start.instant_in(year)
    invariant switches.size == 0 or switches[switches.size - 1] <= end.instant_in(year)
    invariant every instant in 0..seconds_per_cycle {
      is_switched_on(switches, instant)
        == any done in 1900..year { is_in_season(start, end, done, instant) }
    }

    from = start.instant_in(year)
    until = end.instant_in(if end.instant_in(year) < from { year + 1 } else { year })
    if until <= from { continue }

    // Seasons that meet are joined, which is how a rule says "all year".
    if switches.last() is some(previous_end) and from <= previous_end {
      switches[switches.size - 1] = until
    } else {
      switches.extend([from, until])
    }
  }

  Seasons { switches }
}

fn position_in_cycle(instant: Instant) -> Int { instant.floor_mod(seconds_per_cycle) }

fn Seasons.switches_by(self, position: Int) -> Int {
  @switches.partition_point(switch => switch <= position)
}

pub fn Seasons.is_daylight(self, instant: Instant) -> Bool {
  claim result == is_switched_on(@switches, instant.floor_mod(seconds_per_cycle))

  @switches_by(position_in_cycle(instant)) % 2 == 1
}

// Returns an instant through which the season at `from` lasts. That's its last instant, unless the
// cycle ends first.
pub fn Seasons.steady_through(self, from: Instant) -> Instant {
  claim result >= from
  claim every instant in from..=result { @is_daylight(instant) == @is_daylight(from) }

  if @switches_by(0) == @switches_by(seconds_per_cycle - 1) { return Int.max_value() }
  position = position_in_cycle(from)
  next = min(@switches.get(@switches_by(position)) else seconds_per_cycle, seconds_per_cycle)
  from.checked_add(next - position - 1) else Int.max_value()  // Time may end before the season.
}
