// The calendar on the wall, for claims to compare the arithmetic with. None of this is built.
part of calendar

pub spec fn month_size(year: Int, month: Int) -> Int {
  is_leap = year % 400 == 0 or (year % 4 == 0 and year % 100 != 0)
  match month {
    2 => if is_leap { 29 } else { 28 }
    4 | 6 | 9 | 11 => 30
    else => 31
  }
}

pub spec fn is_real_date(year: Int, month: Int, day: Int) -> Bool {
  0 <= year <= 9999 and 1 <= month <= 12 and 1 <= day <= month_size(year, month)
}

pub spec fn is_month_end(day: Day) -> Bool {
  date = date_of(day)
  date.day == month_size(date.year, date.month)
}

// The next two lemmas fix the date, the weekday and the month's index of every day: they give those
// of one day, and say how each changes overnight.
pub proof fn one_day_is_known() {
  claim date_of(20_824) == time.Date { year: 2027, month: 1, day: 6 }
  claim weekday_of(20_824) == :wednesday and month_index(20_824) == 2027 * 12
}

pub proof fn each_day_follows_the_last(day: Day, next: Day) {
  require next == day + 1

  spec was = date_of(day)
  spec now = date_of(next)
  claim Int(weekday_of(next)) == (Int(weekday_of(day)) + 1) % 7
  claim month_index(next) == month_index(day) + if is_month_end(day) { 1 } else { 0 }
  claim if not is_month_end(day) {
    now.year == was.year and now.month == was.month and now.day == was.day + 1
  } else if was.month < 12 {
    now.year == was.year and now.month == was.month + 1 and now.day == 1
  } else {
    now.year == was.year + 1 and now.month == 1 and now.day == 1
  }
}

pub proof fn dates_are_in_order(day: Day, other: Day) {
  spec here = (month_index(day), date_of(day).day)
  spec there = (month_index(other), date_of(other).day)
  claim (day < other) == (here < there) and (day == other) == (here == there)
}

pub spec fn Span.is_months(self, index: Int, count: Int) -> Bool {
  month_index(@first) == index
    and date_of(@first).day == 1
    and month_index(@last) == index + count - 1
    and is_month_end(@last)
}

pub spec fn is_months_from(day: Day, count: Int, reached: Day) -> Bool {
  date = date_of(reached)
  month_index(reached) == month_index(day) + count
    and date.day == min(date_of(day).day, month_size(date.year, date.month))
}

// Counts the days from Monday to Friday one by one, from `first` up to `end`.
pub spec fn working_days_between(first: Int, end: Int) -> Int {
  decreases end - first

  if end <= first { return 0 }
  is_working = (end - 1 + 3).floor_mod(7) < 5  // Day 0 was a Thursday.
  working_days_between(first, end - 1) + if is_working { 1 } else { 0 }
}

proof fn working_days_by_formula(first: Int, end: Int) {
  require -1_000_000 <= first <= end <= 3_000_000
  claim working_days_between(first, end) == working_days_before(end) - working_days_before(first)
}

pub spec fn is_working_days_from(day: Day, count: Int, reached: Day) -> Bool {
  if count == 0 { return reached == day }
  Int(weekday_of(reached)) < 5
    and if count > 0 {
      working_days_between(day + 1, reached + 1) == count
    } else {
      working_days_between(reached, day) == -count
    }
}

pub proof fn working_days_reach_one_day(day: Day, count: Int, one: Day, other: Day) {
  about is_working_days_from(day, count, one), is_working_days_from(day, count, other)

  require is_working_days_from(day, count, one), is_working_days_from(day, count, other)

  claim one == other

  if count > 0 {
    if day < one { working_days_by_formula(day + 1, one + 1) }
    if day < other { working_days_by_formula(day + 1, other + 1) }
  } else {
    if one < day { working_days_by_formula(one, day) }
    if other < day { working_days_by_formula(other, day) }
  }
}
