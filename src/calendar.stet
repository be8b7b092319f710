// The Gregorian calendar, for every year that a TZif file's 64-bit times can reach. The standard
// library's dates stop at the years 0 and 9999. Days are numbered from 1970-01-01.

pub const seconds_per_hour = 3600
pub const seconds_per_day = 86_400

// Dates and weekdays repeat exactly every 400 years.
pub const years_per_cycle = 400
const days_per_cycle = 146_097
pub const seconds_per_cycle = days_per_cycle * seconds_per_day

// The arithmetic below starts each year in March, which puts the leap day last.
const march_of_year_zero = -719_468

// These are a little more than a 64-bit time can reach, at any offset.
pub type Year = Int where -300_000_000_000 <= it <= 300_000_000_000
const max_day_number = 1 << 47
pub type Month = Int where 1 <= it <= 12
pub data Date { year: Int, month: Month, day: Int }

pub fn is_leap_year(year: Int) -> Bool { year % 4 == 0 and (year % 100 != 0 or year % 400 == 0) }

pub fn days_in_month(year: Int, month: Month) -> Int {
  claim first_of_month(year, month) + result
    == if month == 12 { new_years_day(year + 1) } else { first_of_month(year, month + 1) }

  match month {
    2 => if is_leap_year(year) { 29 } else { 28 }
    4 | 6 | 9 | 11 => 30
    else => 31
  }
}

// The number of a year's first day, for claims.
pub spec fn new_years_day(year: Int) -> Int {
  365 * (year - 1970)
    + (year - 1969).floor_div(4)
    - (year - 1901).floor_div(100)
    + (year - 1601).floor_div(400)
}

// These two facts fix `new_years_day` for every year.
pub proof fn years_follow_on(year: Int) {
  claim new_years_day(1970) == 0
  claim new_years_day(year + 1) - new_years_day(year)
    == if year % 400 == 0 or (year % 4 == 0 and year % 100 != 0) { 366 } else { 365 }
}

// The number of a month's first day, for claims.
pub spec fn first_of_month(year: Int, month: Month) -> Int {
  leap_day = if month > 2 { new_years_day(year + 1) - new_years_day(year) - 365 } else { 0 }
  new_years_day(year)
    + [0, 31, 59, 90, 120, 151, 181, 212, 243, 273, 304, 334][month - 1]
    + leap_day
}

// Sunday is 0.
pub fn weekday(day_number: Int) -> Int { (day_number + 4).floor_mod(7) }

fn days_before_year(year_of_cycle: Int) -> Int {
  year_of_cycle * 365 + year_of_cycle / 4 - year_of_cycle / 100
}

fn days_before_month(months_since_march: Int) -> Int { (153 * months_since_march + 2) / 5 }

pub fn Date.day_number(self) -> Int {
  claim result == first_of_month(@year, @month) + @day - 1

  year = if @month <= 2 { @year - 1 } else { @year }
  cycle_start = march_of_year_zero + year.floor_div(years_per_cycle) * days_per_cycle
  year_start = cycle_start + days_before_year(year.floor_mod(years_per_cycle))
  year_start + days_before_month((@month + 9) % 12) + @day - 1
}

pub fn Date.from_day_number(day_number: Int) -> Date {
  require -max_day_number <= day_number <= max_day_number
  claim never panics
  claim 1 <= result.day <= days_in_month(result.year, result.month)
  claim first_of_month(result.year, result.month) + result.day - 1 == day_number
  claim new_years_day(result.year) <= day_number < new_years_day(result.year + 1)

  days = day_number - march_of_year_zero
  day_of_cycle = days.floor_mod(days_per_cycle)
  leap_days = day_of_cycle / 1460 - day_of_cycle / 36_524 + day_of_cycle / 146_096
  year_of_cycle = (day_of_cycle - leap_days) / 365
  day_of_year = day_of_cycle - days_before_year(year_of_cycle)
  months_since_march = (5 * day_of_year + 2) / 153
  month = (months_since_march + 2) % 12 + 1
  year = days.floor_div(days_per_cycle) * years_per_cycle + year_of_cycle
  Date {
    year: if month <= 2 { year + 1 } else { year },
    month,
    day: day_of_year - days_before_month(months_since_march) + 1,
  }
}

// Returns the year's first second, counted from 1970.
pub fn start_of_year(year: Int) -> Int {
  claim result == new_years_day(year) * 86_400

  Date { year, month: 1, day: 1 }.day_number() * seconds_per_day
}
