// What PHRASES.md says that each step means. As in definitions.stet, only claims use these.
part of meaning

spec fn is_moved(reached: Day, day: Day, unit: Unit, count: Int) -> Bool {
  match unit {
    :day => reached - day == count
    :working_day => calendar.is_working_days_from(day, count, reached)
    :week => reached - day == 7 * count
    :fortnight => reached - day == 14 * count
    :month => calendar.is_months_from(day, count, reached)
    :quarter => calendar.is_months_from(day, 3 * count, reached)
    :year => calendar.is_months_from(day, 12 * count, reached)
  }
}

// Days that end with a month still do, when they're moved by months.
spec fn is_slid(days: Span, inner: Span, length: Length) -> Bool {
  months = match length.unit {
    :month => 1
    :quarter => 3
    :year => 12
    :day | :working_day | :week | :fortnight => 0
  }

  is_moved(days.first, inner.first, length.unit, length.least)
    and if months > 0 and inner.first < inner.last and calendar.is_month_end(inner.last) {
      calendar.is_month_end(days.last)
        and month_index(days.last) == month_index(inner.last) + months * length.most
    } else {
      is_moved(days.last, inner.last, length.unit, length.most)
    }
}

// Whether a day that's `away` days ahead is in the nth run of seven, or behind if `nth` is
// negative.
spec fn is_in_nth_seven(away: Int, nth: Int) -> Bool {
  if nth > 0 { 7 * nth - 7 < away <= 7 * nth } else { 7 * nth <= away < 7 * nth + 7 }
}

// Whether the days are the nth of something after `day`, or before it if `nth` is negative.
spec fn Context.is_nth_from(self, days: Span, day: Day, counted: Counted, nth: Int) -> Bool {
  match counted {
    :day => is_day(days, day + nth)
    :working_day => days.first == days.last and calendar.is_working_days_from(day, nth, days.first)
    :weekday(weekday) => days.first == days.last
      and weekday_of(days.first) == weekday
      and is_in_nth_seven(days.first - day, nth)
    :weekend => is_weekend(days)
      and is_in_nth_seven((if nth > 0 { days.first } else { days.last }) - day, nth)
    :period(period) => @is_period(days, period, day, nth)
  }
}

// The same, inside `inner`. A week is any seven days here.
spec fn Context.is_nth_in(self, days: Span, inner: Span, counted: Counted, nth: Int) -> Bool {
  outside = Day.of(if nth > 0 { inner.first - 1 } else { inner.last + 1 }) else return false
  inner.first <= days.first
    and days.last <= inner.last
    and if counted == :period(:week) {
      days.last == days.first + 6
        and is_in_nth_seven(days.first - outside, nth)
        and is_in_nth_seven(days.last - outside, nth)
    } else {
      @is_nth_from(days, outside, counted, nth)
    }
}

// A week's parts depend on the conventions, and a year's are whole months.
pub spec type Whole = week | year | other

// Whether `first` to `last` is this part of `start` to `end`. A third is rounded to the nearest.
spec fn is_share(first: Int, last: Int, part: Part, start: Int, end: Int) -> Bool {
  size = end - start + 1
  match part {
    :start => first == start and last == start
    :end => first == end and last == end
    :early => first == start and is_third(last - start + 1, size)
    :late => last == end and is_third(end - first + 1, size)
    :mid if size < 3 => first == start and last == end
    :mid => is_third(first - start, size) and is_third(end - last, size)
    :first_half => first == start and last - start + 1 == max(size / 2, 1)
    :second_half => last == end and first - start == size / 2
  }
}

spec fn is_third(count: Int, size: Int) -> Bool {
  if size == 1 { count == 1 } else { -1 <= 3 * count - size <= 1 }
}

spec fn Context.is_part(self, days: Span, inner: Span, whole: Whole, part: Part) -> Bool {
  if whole == :year and part is not :start | :end {
    (first, last) = (month_index(days.first), month_index(days.last))
    start = month_index(inner.first)
    return days.is_months(first, last - first + 1)
      and is_share(first, last, part, start, start + 11)
  }

  if whole == :week and @choice.week_edges == :work {
    start = inner.first + match weekday_of(inner.first) {
      :saturday => 2
      :sunday => 1
      else => 0
    }

    end = inner.last - match weekday_of(inner.last) {
      :saturday => 1
      :sunday => 2
      else => 0
    }

    return is_share(days.first, days.last, part, start, end)
  }

  is_share(days.first, days.last, part, inner.first, inner.last)
}

// The user's year is the one that starts, or the one that ends, in the year `inner`.
spec fn Context.is_quarter_in(self, days: Span, inner: Span, quarter: Int) -> Bool {
  start = month_index(days.first) - (quarter * 3 - 3)
  named = if @choice.year_name == :start { start } else { start + 11 }
  is_yearly(days, Int(@choice.year_start) + quarter * 3 - 3, 3)
    and 0 <= named - month_index(inner.first) < 12
}

// PHRASES.md, "Around another phrase". `inner` is the days of that other phrase.
spec fn Context.is_step(self, days: Span, step: Step, inner: Span, whole: Whole) -> Bool {
  opaque
  match step {
    :shift(length, :after) => is_moved(days.first, inner.last, length.unit, length.least)
      and is_moved(days.last, inner.last, length.unit, length.most)
    :shift(length, :before) => is_moved(days.first, inner.first, length.unit, -length.most)
      and is_moved(days.last, inner.first, length.unit, -length.least)
    :slide(length) => is_slid(days, inner, length)
    :within(length, :after) =>
      days.first == inner.first and is_moved(days.last, inner.last, length.unit, length.most)
    :within(length, :before) =>
      days.last == inner.last and is_moved(days.first, inner.first, length.unit, -length.most)
    :beyond(nth, counted, :after) =>
      days.first > inner.last and @is_nth_from(days, inner.last, counted, nth)
    :beyond(nth, counted, :before) =>
      days.last < inner.first and @is_nth_from(days, inner.first, counted, -nth)
    :nth_in(nth, counted) => @is_nth_in(days, inner, counted, nth)
    :last_in(nth, counted) => @is_nth_in(days, inner, counted, -nth)
    :part(part) => @is_part(days, inner, whole, part)
    :holding(period) => @is_period(days, period, inner.first, 0)
    :weekday_in(weekday) => @is_nth_in(days, inner, :weekday(weekday), 1)
    :days_in(first, last) => days.first == inner.first + first - 1
      and days.last == inner.first + last - 1
      and inner.first <= days.first
      and days.last <= inner.last
    :month_in(month) =>
      is_yearly(days, Int(month), 1) and 0 <= month_index(inner.last) - month_index(days.first) < 12
    :quarter_in(quarter) => @is_quarter_in(days, inner, quarter)
    :check(_, _) => days == inner
  }
}

spec fn whole_of(grain: Grain) -> Whole {
  match grain {
    :week => :week
    :year => :year
    :day | :month | :range => :other
  }
}

proof fn only_one_is_nth(
  context: Context,
  day: Day,
  counted: Counted,
  nth: Int,
  one: Span,
  other: Span,
) {
  about context.is_nth_from(one, day, counted, nth), context.is_nth_from(other, day, counted, nth)

  require context.is_nth_from(one, day, counted, nth), context.is_nth_from(other, day, counted, nth)

  claim one == other by { cases counted }

  calendar.dates_are_in_order(one.first, other.first)
  calendar.dates_are_in_order(one.last, other.last)
}

pub proof fn a_step_has_one_meaning(
  context: Context,
  step: Step,
  inner: Span,
  whole: Whole,
  one: Span,
  other: Span,
) {
  require context.is_step(one, step, inner, whole), context.is_step(other, step, inner, whole)
  claim one == other by { cases step }

  calendar.dates_are_in_order(one.first, other.first)
  calendar.dates_are_in_order(one.last, other.last)
}
