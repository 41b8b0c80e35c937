import time

fn day(text: Str) -> Day {
  date = time.Date.parse(text) else panic("that's a date")
  date.day_number()
}

test "weekdays agree with the library's" (any_day: Day) {
  expect Int(weekday_of(any_day)) + 1 == date_of(any_day).weekday()
}

test "a weekday after or before is never the day itself" {
  expect weekday_after(day("2027-01-15"), :friday) == day("2027-01-22")
  expect weekday_before(day("2027-01-15"), :friday) == day("2027-01-08")
  expect weekday_on_or_after(day("2027-01-15"), :friday) == day("2027-01-15")
}

test "working days agree with counting them one by one" {
  start = each(-10..10)
  count = each(-12..13)
  var reached = start
  for _ in 0..count.abs() {
    reached += count.sign()
    while date_of(reached).weekday() > 5 { reached += count.sign() }
  }

  expect add_working_days(start, count) == reached
}

test "months have their real lengths" {
  expect months(2028 * 12 + 1, 1) == span(day("2028-02-01"), day("2028-02-29"))
  expect months(2099 * 12 + 11, 3) == span(day("2099-12-01"), day("2100-02-28"))
  expect add_months(day("2027-01-31"), 1) == day("2027-02-28")
  expect day_from(2027, 2, 29) fails :no_such_date
}

test "a quarter depends on when the year starts" {
  january = month_index(day("2027-01-06"))
  expect period_start(january, 3, :january) == january
  expect period_start(january, 3, :february) == january - 2
  expect period_start(january, 12, :april) == january - 9
}

test "the calendar's ends are refused, not clamped" {
  expect weekday_after(day("9999-12-31"), :monday) fails :out_of_range
  expect week_holding(day("0000-01-01"), :monday) fails :out_of_range
  expect months(9999 * 12 + 11, 2) fails :out_of_range
  expect add_months(day("0000-01-01"), -1) fails :out_of_range
}
