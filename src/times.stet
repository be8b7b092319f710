// Times and offsets, and how the user writes them.
import ./calendar { Date, Month, Year, seconds_per_day, seconds_per_hour }

// Seconds since 1970-01-01T00:00:00Z, without leap seconds.
pub type Instant = Int

// What a clock shows, as seconds since it showed 1970-01-01T00:00:00.
pub type LocalTime = Int

// Seconds east of UTC. The range is TZif's.
pub type Offset = Int where -(1 << 31) < it < 1 << 31

// Writes +HH:MM, or +HH:MM:SS if there are seconds.
pub fn format_offset(offset: Offset) -> Text {
  sign = if offset < 0 { "-" } else { "+" }
  "{sign}{format_clock(offset.abs()).trim_suffix(":00")}"
}

pub fn format_utc(instant: Instant) -> Text { "{format_local(instant, 0)}Z" }

// Writes the date and time that a clock at this offset shows.
pub fn format_local(instant: Instant, offset: Offset) -> Text {
  // The days are split off first, because instant + offset may not fit in 64 bits.
  seconds = instant.floor_mod(seconds_per_day) + offset
  days = instant.floor_div(seconds_per_day) + seconds.floor_div(seconds_per_day)
  date = Date.from_day_number(days)
  year = date.year.zero_pad(if date.year < 0 { 5 } else { 4 })
  clock = format_clock(seconds.floor_mod(seconds_per_day))
  "{year}-{date.month.zero_pad(2)}-{date.day.zero_pad(2)}T{clock}"
}

fn format_clock(seconds: Int) -> Text {
  [seconds / seconds_per_hour, seconds / 60 % 60, seconds % 60].map(n => n.zero_pad(2)).join(":")
}

// Reads +HH:MM or +HH:MM:SS, with either sign.
pub fn parse_offset(text: Str) -> Offset? {
  if text.strip_prefix("-") is some(clock) { return Offset.of(-(try parse_clock(clock))) }
  Offset.of(try parse_clock(try text.strip_prefix("+")))
}

// Reads YYYY-MM-DDTHH:MM, with optional seconds.
pub fn parse_local(text: Str) -> LocalTime? { parse_date_time(text, 0) }

// Reads a date and time that ends with Z or an offset, or else @ and a number of seconds.
pub fn parse_instant(text: Str) -> Instant? {
  if text.strip_prefix("@") is some(seconds) { return seconds.to_int() }
  if text.strip_suffix("Z") is some(utc) { return parse_date_time(utc, 0) }
  sign_at = try text.bytes.find_last_where(byte => byte is '+' | '-')
  parse_date_time(text[..sign_at], try parse_offset(text[sign_at..]))
}

fn parse_date_time(text: Str, offset: Offset) -> Int? {
  (date, clock) = text.cut('T')
  days = (try parse_date(date)).day_number()
  seconds = try parse_clock(try clock)
  if seconds >= seconds_per_day { return none }
  Int.of(i128(days) * seconds_per_day + seconds - offset)
}

fn parse_date(text: Str) -> Date? {
  [year_digits, month_digits, day_digits] = text.trim_prefix("-").split('-').list() else return none
  if year_digits.size < 4 { return none }
  years = try Int.of(try year_digits.to_u64())
  year = try Year.of(if text.starts_with("-") { -years } else { years })
  month = try Month.of(try parse_two_digits(month_digits))
  day = try parse_two_digits(day_digits)
  if 1 <= day <= calendar.days_in_month(year, month) { Date { year, month, day } } else { none }
}

fn parse_clock(text: Str) -> Int? {
  (hour_digits, rest) = text.cut(':')
  (minute_digits, second_digits) = (try rest).cut(':')
  hours = try u32.of(try hour_digits.to_u64())
  minutes = try parse_two_digits(minute_digits)
  seconds = try parse_two_digits(second_digits else "00")
  if hour_digits.size < 2 or minutes > 59 or seconds > 59 { return none }
  Int(hours) * seconds_per_hour + minutes * 60 + seconds
}

fn parse_two_digits(text: Str) -> Int? {
  if text.size == 2 { Int.of(try text.to_u64()) } else { none }
}
