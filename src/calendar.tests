import time

test "every day of a cycle agrees with the standard library" {
  for number in -days_per_cycle / 2..=days_per_cycle / 2 {
    expected = time.date(Moment.from_seconds(number * seconds_per_day))
    date = Date.from_day_number(number)
    expect date == Date { year: expected.year, month: expected.month, day: expected.day }
    expect date.day_number() == number
    expect weekday(number) == expected.weekday() % 7
    expect days_in_month(date.year, date.month) == time.days_in_month(date.year, date.month)
  }
}

test "the day of any 64-bit time has a date" (seconds: Int) {
  number = seconds.floor_div(seconds_per_day)
  date = Date.from_day_number(number)
  expect date.day_number() == number
  expect Year.of(date.year) is not none
}
