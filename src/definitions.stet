// What PHRASES.md says that each form means, for claims to compare the code with. A definition
// describes the days and doesn't work them out, so it shares no arithmetic with the code.
part of meaning

spec fn is_day(days: Span, day: Int) -> Bool { days.first == day and days.last == day }

spec fn is_weekend(days: Span) -> Bool {
  weekday_of(days.first) == :saturday and days.last == days.first + 1
}

spec fn is_date(days: Span, year: Int, month: Int, day: Int) -> Bool {
  date = date_of(days.first)
  days.first == days.last and date.year == year and date.month == month and date.day == day
}

// Whether the days are `length` whole months, the first of which is `offset` after a January.
spec fn is_yearly(days: Span, offset: Int, length: Int) -> Bool {
  first = month_index(days.first)
  days.is_months(first, length) and (first - offset) % 12 == 0
}

// Whether the days are the period that's `count` after the one that holds `day`.
spec fn Context.is_period(self, days: Span, period: Period, day: Day, count: Int) -> Bool {
  first = month_index(days.first)
  now = month_index(day)
  match period {
    :week => weekday_of(days.first) == @choice.week_start
      and days.last == days.first + 6
      and days.first <= day + count * 7 <= days.last
    :month => days.is_months(now + count, 1)
    :quarter => days.is_months(first, 3)
      and (first - Int(@choice.year_start)) % 3 == 0
      and first <= now + count * 3 < first + 3
    :year => days.is_months((date_of(day).year + count) * 12, 12)
    :fiscal_year =>
      is_yearly(days, Int(@choice.year_start), 12) and first <= now + count * 12 < first + 12
  }
}

// Whether a name alone, such as "March" or "Q3", can mean the months from `first` to `last`.
spec fn Context.is_in_reach(self, first: Int, last: Int) -> Bool {
  today = @written else return false
  now = month_index(today)
  match @choice.direction {
    :ahead => now <= last < now + 12
    :recent => now - 3 <= last < now + 9
    :behind => now - 12 < first <= now
  }
}

// Whether something that comes round every `cycle` days or months is the nearest of its kind, when
// it's `away` of them ahead.
spec fn is_nearest(which: Which, away: Int, cycle: Int) -> Bool {
  match which {
    :next => 0 < away <= cycle
    :this => 0 <= away < cycle
    :last => -cycle <= away < 0
  }
}

spec fn Context.is_weekday(self, day: Day, weekday: Weekday, which: Which?) -> Bool {
  today = @written else return false
  away = day - today

  // How far ahead the week that holds the day begins.
  week_away = away - (Int(weekday) - Int(@choice.week_start)).floor_mod(7)
  weekday_of(day) == weekday and match (which, @choice.next) {
    (some(word), :nearest) => is_nearest(word, away, 7)
    (some(:next), :calendar) => 0 < week_away <= 7
    (some(:this), :calendar) => -7 < week_away <= 0
    (some(:last), :calendar) => -14 < week_away <= -7
    (none, _) if @choice.same_day == :today and weekday_of(today) == weekday => away == 0
    (none, _) => is_nearest(if @choice.direction == :behind { :last } else { :next }, away, 7)
  }
}

spec fn Context.is_weekend(self, days: Span, which: Which?) -> Bool {
  today = @written else return false
  away = days.first - today
  is_weekend(days) and match which {
    some(:next) if @choice.next == :nearest => 1 <= away <= 7
    some(:next) => 6 <= away <= 12
    some(:last) => -8 <= away <= -2
    none if @choice.direction == :behind => -6 <= away <= 0
    some(:this) | none => -1 <= away <= 5
  }
}

spec fn Context.is_month(self, index: Int, month: Month, which: Which) -> Bool {
  today = @written else return false
  (index - Int(month)) % 12 == 0 and match (which, @choice.next) {
    (_, :nearest) => is_nearest(which, index - month_index(today), 12)
    (:next, :calendar) => index.floor_div(12) == date_of(today).year + 1
    (:this, :calendar) => index.floor_div(12) == date_of(today).year
    (:last, :calendar) => index.floor_div(12) == date_of(today).year - 1
  }
}

// "The 15th" is today or less than a month away, except that looking back skips a month that's too
// short.
spec fn Context.is_day_of_month(self, days: Span, number: Int) -> Bool {
  today = @written else return false
  away = month_index(days.first) - month_index(today)
  from = date_of(today).day
  before = month_index(today) - 1
  is_too_short = calendar.month_size(before.floor_div(12), before.floor_mod(12) + 1) < number
  days.first == days.last and date_of(days.first).day == number and match @choice.direction {
    :ahead | :recent => (away == 0 and number >= from) or (away == 1 and number < from)
    :behind if number <= from => away == 0
    :behind => away == if is_too_short { -2 } else { -1 }
  }
}

spec fn Context.is_in_figures(self, days: Span, year: Int?, month: Int, day: Int) -> Bool {
  if year is some(known) { return is_date(days, known, month, day) }
  index = month_index(days.first)
  is_date(days, date_of(days.first).year, month, day) and @is_in_reach(index, index)
}

// PHRASES.md, "By themselves".
spec fn Context.is_anchor(self, days: Span, anchor: Anchor) -> Bool {
  opaque
  first = month_index(days.first)
  match anchor {
    :days_away(count) => @written is some(today) and is_day(days, today + count)
    :periods_away(period, count) =>
      @written is some(today) and @is_period(days, period, today, count)
    :weekend(which) => @is_weekend(days, which)
    :weekday(weekday, which) => days.first == days.last and @is_weekday(days.first, weekday, which)
    :month(month, some(which)) => days.is_months(first, 1) and @is_month(first, month, which)
    :month(month, none) => is_yearly(days, Int(month), 1) and @is_in_reach(first, first)
    :quarter(quarter) => is_yearly(days, Int(@choice.year_start) + quarter * 3 - 3, 3)
      and @is_in_reach(first, first + 2)
    :day_of_month(number) => @is_day_of_month(days, number)
    :year(year) => days.is_months(year * 12, 12)
    :iso(year, month, day) => is_date(days, year, month, day)
    :numeric(day, month, year) if @choice.date_order == :dmy =>
      @is_in_figures(days, year, month, day)
    :numeric(month, day, year) => @is_in_figures(days, year, month, day)
    :range_start(day, month, year, _) if @choice.date_order == :dmy =>
      is_date(days, year, month, day)
    :range_start(month, day, _, year) => is_date(days, year, month, day)
  }
}

// In the first and the last year, a day can be refused because its week isn't all in the calendar.
spec fn Context.is_at_calendar_edge(self) -> Bool {
  @written is some(today) and not 1 <= date_of(today).year <= 9998
}

spec fn is_inside_calendar(days: Span) -> Bool {
  1 <= date_of(days.first).year and date_of(days.last).year <= 9998
}

// The definitions leave no room, so days that fit one are the exact answer.
pub proof fn an_anchor_has_one_meaning(context: Context, anchor: Anchor, one: Span, other: Span) {
  require context.is_anchor(one, anchor), context.is_anchor(other, anchor)
  claim one == other by { cases anchor }

  calendar.dates_are_in_order(one.first, other.first)
  calendar.dates_are_in_order(one.last, other.last)
}
