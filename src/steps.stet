// What each step of a nested phrase does to the days of the phrase inside it.
part of meaning

fn Context.apply(self, step: Step, days: Span, grain: Grain) -> Span {
  claim if succeeds { @is_step(result, step, days, whole_of(grain)) }

  // It's only refused if no days fit the definition.
  claim every meant: Span {
    is_clear = is_inside_calendar(days)
      and is_inside_calendar(meant)
      and (grain != :week or days.size() == 7)
    if is_clear and @is_step(meant, step, days, whole_of(grain)) { succeeds }
  }

  match step {
    :shift(length, :after) =>
      span(moved(days.last, length.unit, length.least), moved(days.last, length.unit, length.most))
    :shift(length, :before) => span(
      moved(days.first, length.unit, -length.most),
      moved(days.first, length.unit, -length.least),
    )
    :slide(length) => slide(days, length)
    :within(length, :after) => span(days.first, moved(days.last, length.unit, length.most))
    :within(length, :before) => span(moved(days.first, length.unit, -length.most), days.last)
    :beyond(nth, counted, :after) => @count_from(days.last, counted, nth)
    :beyond(nth, counted, :before) => @count_from(days.first, counted, -nth)
    :nth_in(nth, counted) => @count_in(days, counted, nth)
    :last_in(nth, counted) => @count_in(days, counted, -nth)
    :part(part) => @part(days, grain, part)
    :holding(period) => @periods_away(period, days.first, 0)
    :weekday_in(weekday) => @count_in(days, :weekday(weekday), 1)
    :days_in(first, last) => span(day_in(days, first).first, day_in(days, last).last)
    :month_in(month) => months(calendar.period_start(month_index(days.last), 12, month), 1)
    :quarter_in(quarter) => months(@year_start_in(days) + (quarter - 1) * 3, 3)
    :check(_, _) => days
  }
}

fn moved(day: Day, unit: Unit, count: Int) -> Day {
  claim if succeeds { is_moved(result, day, unit, count) }
  claim every meant: Day {
    if is_moved(meant, day, unit, count) { succeeds and result == meant }
  }

  match unit {
    :day => calendar.day_of(day + count)
    :working_day => calendar.add_working_days(day, count)
    :week => calendar.day_of(day + count * 7)
    :fortnight => calendar.day_of(day + count * 14)
    :month => calendar.add_months(day, count)
    :quarter => calendar.add_months(day, count * 3)
    :year => calendar.add_months(day, count * 12)
  }
}

// Moves both ends. A month from February is all of March, and not just its first 28 days.
fn slide(days: Span, length: Length) -> Span {
  claim if succeeds { is_slid(result, days, length) }
  claim every meant: Span {
    if is_slid(meant, days, length) and is_inside_calendar(meant) { succeeds }
  }

  first = moved(days.first, length.unit, length.least)
  last = moved(days.last, length.unit, length.most)
  keeps_month_end = days.size() > 1
    and length.unit is :month | :quarter | :year
    and days.last == month_end(days.last)
  span(first, if keeps_month_end { month_end(last) } else { last })
}

fn month_end(day: Day) -> Day { months(month_index(day), 1).last }

// The nth of something after `day`, or before it if `nth` is negative.
fn Context.count_from(self, day: Day, counted: Counted, nth: Int) -> Span {
  require nth != 0
  claim if succeeds { @is_nth_from(result, day, counted, nth) }
  claim every meant: Span {
    if @is_nth_from(meant, day, counted, nth) and is_inside_calendar(meant) { succeeds }
  }

  // "The Friday after the 15th" is never the 15th itself.
  claim if succeeds {
    if nth > 0 { result.first > day } else { result.last < day }
  }

  match counted {
    :day => only(day + nth)
    :working_day => only(calendar.add_working_days(day, nth))
    :weekday(weekday) => only(nth_weekday(day, weekday, nth))
    :weekend if nth > 0 =>
      span(nth_weekday(day, :saturday, nth), nth_weekday(day, :saturday, nth) + 1)
    :weekend => span(nth_weekday(day, :sunday, nth) - 1, nth_weekday(day, :sunday, nth))
    :period(period) => @periods_away(period, day, nth)
  }
}

fn nth_weekday(day: Day, weekday: Weekday, nth: Int) -> Day {
  require nth != 0
  claim if succeeds { weekday_of(result) == weekday }
  claim if succeeds and nth > 0 { (nth - 1) * 7 < result - day <= nth * 7 }
  claim if succeeds and nth < 0 { nth * 7 <= result - day < (nth + 1) * 7 }

  if nth > 0 {
    return calendar.day_of(calendar.weekday_after(day, weekday) + (nth - 1) * 7)
  }

  calendar.day_of(calendar.weekday_before(day, weekday) + (nth + 1) * 7)
}

// The nth of something in `days`, counting from their end if `nth` is negative.
fn Context.count_in(self, days: Span, counted: Counted, nth: Int) -> Span {
  require nth != 0
  claim if succeeds { @is_nth_in(result, days, counted, nth) }
  claim every meant: Span {
    if @is_nth_in(meant, days, counted, nth) and is_inside_calendar(meant) { succeeds }
  }

  // "The fifth Friday of February" never spills into March.
  claim if succeeds { days.has(result.first) and days.has(result.last) }

  outside = calendar.day_of(if nth > 0 { days.first - 1 } else { days.last + 1 })
  found = match counted {
    // A month's first week is its first seven days, on whichever weekday it starts.
    :period(:week) if nth > 0 => span(outside + nth * 7 - 6, outside + nth * 7)
    :period(:week) => span(outside + nth * 7, outside + nth * 7 + 6)
    else => @count_from(outside, counted, nth)
  }

  if not (days.has(found.first) and days.has(found.last)) { fail Problem.no_such_date }
  found
}

fn Context.week_edges(self, week: Span) -> Span {
  match @choice.week_edges {
    :full => week
    :work => span(@count_in(week, :working_day, 1).first, @count_in(week, :working_day, -1).last)
  }
}

// A year is divided by its months, so that its first half ends with June.
fn Context.part(self, days: Span, grain: Grain, part: Part) -> Span {
  claim if succeeds { @is_part(result, days, whole_of(grain), part) }
  claim if is_inside_calendar(days) and (grain != :week or days.size() == 7) { succeeds }

  if grain == :year and part is not :start | :end {
    (first, last) = part_of(12, part)
    return months(month_index(days.first) + first, last - first + 1)
  }

  whole = if grain == :week { @week_edges(days) } else { days }
  (first, last) = part_of(whole.size(), part)
  span(whole.first + first, whole.first + last)
}

// The first and last positions of a part of `size` things. Early, mid and late are thirds, which
// overlap if there are too few things to go round.
fn part_of(size: Int, part: Part) -> (Int, Int) {
  require size > 0
  claim is_share(result.0, result.1, part, 0, size - 1)
  claim 0 <= result.0 <= result.1 < size

  third = max((size + 1) / 3, 1)
  match part {
    :start => (0, 0)
    :end => (size - 1, size - 1)
    :early => (0, third - 1)
    :mid => if size < 3 { (0, size - 1) } else { (third, size - 1 - third) }
    :late => (size - third, size - 1)
    :first_half => (0, max(size / 2 - 1, 0))
    :second_half => (size / 2, size - 1)
  }
}

// The index of the month that Q1 of a year starts in. A calendar year, as in "Q1 2028", names one
// of the user's years.
fn Context.year_start_in(self, year: Span) -> Int {
  first = month_index(year.first)
  match @choice.year_name {
    :start => calendar.period_start(first + 11, 12, @choice.year_start)
    :end => calendar.period_start(first, 12, @choice.year_start)
  }
}
