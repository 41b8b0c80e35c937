// Days, spans of days and the arithmetic on them. Nothing here knows about words.
import time

part gregorian

// A day as a count from 1 January 1970, in the years 0 to 9999.
pub type Day = time.DayNumber

// The days from `first` to `last`, including both.
pub data Span { first: Day, last: Day } where first <= last

// Why a phrase has no date.
pub table Problem | message: Str {
  no_such_date    | "no such date"
  out_of_range    | "outside the years 0 to 9999"
  backward        | "ends before it starts"
  undated_note    | "the note has no date"
}

pub table Weekday | title: Str {
  monday          | "Monday"
  tuesday         | "Tuesday"
  wednesday       | "Wednesday"
  thursday        | "Thursday"
  friday          | "Friday"
  saturday        | "Saturday"
  sunday          | "Sunday"
}

pub type Month =
  | january
  | february
  | march
  | april
  | may
  | june
  | july
  | august
  | september
  | october
  | november
  | december

pub fn Month.number(self) -> time.Month { Int(self) + 1 }

pub fn day_of(number: Int) -> Day { Day.of(number) else fail Problem.out_of_range }

pub fn date_of(day: Day) -> time.Date { time.Date.from_day_number(day) }

pub fn day_from(year: Int, month: Int, day: Int) -> Day {
  claim if is_real_date(year, month, day) { succeeds } else { fails :no_such_date }
  claim if succeeds {
    date = date_of(result)
    date.year == year and date.month == month and date.day == day
  }

  date = time.Date.of(year, month, day) else fail Problem.no_such_date
  date.day_number()
}

pub fn span(first: Int, last: Int) -> Span {
  if last < first { fail Problem.backward }
  Span { first: day_of(first), last: day_of(last) }
}

pub fn only(day: Int) -> Span { span(day, day) }

pub fn Span.size(self) -> Int { @last - @first + 1 }

pub fn Span.has(self, day: Int) -> Bool { @first <= day <= @last }

pub fn Span.overlaps(self, other: Span) -> Bool { @first <= other.last and other.first <= @last }

// Weekdays

// 1 January 1970 was a Thursday.
pub fn weekday_of(day: Int) -> Weekday { Weekday.all[(day.floor_mod(7) + 3) % 7] }

pub fn weekday_after(day: Day, weekday: Weekday) -> Day {
  claim if day <= 2_932_889 { succeeds }  // It can only fail in the last week of 9999.
  claim if succeeds { weekday_of(result) == weekday and day < result <= day + 7 }

  day_of(day + 1 + (Int(weekday) - Int(weekday_of(day + 1))).floor_mod(7))
}

pub fn weekday_before(day: Day, weekday: Weekday) -> Day {
  claim if day >= -719_521 { succeeds }  // It can only fail in the first week of the year 0.
  claim if succeeds { weekday_of(result) == weekday and day - 7 <= result < day }

  day_of(day - 1 - (Int(weekday_of(day - 1)) - Int(weekday)).floor_mod(7))
}

pub fn weekday_on_or_after(day: Day, weekday: Weekday) -> Day {
  if weekday_of(day) == weekday { day } else { weekday_after(day, weekday) }
}

pub fn weekday_on_or_before(day: Day, weekday: Weekday) -> Day {
  if weekday_of(day) == weekday { day } else { weekday_before(day, weekday) }
}

pub fn week_holding(day: Day, start: Weekday) -> Span {
  claim if succeeds {
    result.has(day) and result.size() == 7 and weekday_of(result.first) == start
  }

  first = weekday_on_or_before(day, start)
  span(first, first + 6)
}

// Working days

pub fn is_working_day(day: Int) -> Bool { weekday_of(day) is not :saturday | :sunday }

// The number of working days from Monday 29 December 1969 up to `day`, leaving out `day` itself.
// It's negative for an earlier day.
fn working_days_before(day: Int) -> Int {
  (day + 3).floor_div(7) * 5 + min((day + 3).floor_mod(7), 5)
}

// Moves by `count` working days, which is negative to go back.
pub fn add_working_days(day: Day, count: Int) -> Day {
  claim if succeeds and count != 0 { is_working_day(result) }
  claim if succeeds { is_working_days_from(day, count, result) }

  if count == 0 { return day }
  index = if count > 0 {
    working_days_before(day + 1) + count - 1
  } else {
    working_days_before(day) + count
  }

  reached = day_of(index.floor_div(5) * 7 + index.floor_mod(5) - 3)

  // In either direction, the formula agrees with counting the days one by one.
  proof if count > 0 {
    working_days_by_formula(day + 1, reached + 1)
  } else {
    working_days_by_formula(reached, day)
  }

  reached
}

// Months

// Months are numbered from January of the year 0, so that they can be added up.
pub fn month_index(day: Day) -> Int {
  date = date_of(day)
  date.year * 12 + date.month - 1
}

// The `count` months that begin with the one numbered `index`.
pub fn months(index: Int, count: Int) -> Span {
  claim if 0 <= index and count > 0 and index + count <= 120_000 { succeeds }
  claim if succeeds { result.is_months(index, count) }

  span(
    month_at(index).first_day().day_number(),
    month_at(index + count - 1).last_day().day_number(),
  )
}

fn month_at(index: Int) -> time.YearMonth {
  year = time.Year.of(index.floor_div(12)) else fail Problem.out_of_range
  time.YearMonth { year, month: index.floor_mod(12) + 1 }
}

// The first month of the period that holds a month, where each period is `length` months long and
// one of them begins with `start`.
pub fn period_start(index: Int, length: Int, start: Month) -> Int {
  require length > 0
  claim result <= index < result + length
  claim (result - Int(start)) % length == 0

  index - (index - Int(start)).floor_mod(length)
}

// If the month that's reached is too short, this gives its last day.
pub fn add_months(day: Day, count: Int) -> Day {
  claim succeeds == (0 <= month_index(day) + count < 120_000)
  claim if succeeds { is_months_from(day, count, result) }

  date = date_of(day).plus_months(count) else fail Problem.out_of_range
  date.day_number()
}
