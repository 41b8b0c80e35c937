// What a phrase means on one day, under one choice of conventions.
import ./calendar {
  Day, Month, Problem, Span, Weekday, date_of, day_from, month_index, months, only, span,
  weekday_of,
}
import ./conventions { Choice, Direction }
import ./phrases {
  Anchor, Chain, Counted, Grain, Length, Part, Period, Phrase, Step, Unit, Way, Which,
}

part steps, definitions, step_definitions, phrase_definitions

// For this many months after a month or a quarter has ended, its name may still mean that one.
const recent_months = 3

// All that a phrase's meaning depends on. `written` is the date of its note, if that has one.
pub data Context { written: Day?, choice: Choice }

// A weekday that was written with a date, which falls on another.
pub data Clash { written: Weekday, day: Day }

pub data Reading { days: Span, clashes: List<Clash> = [] }

pub fn Context.read(self, phrase: Phrase) -> Reading {
  claim if succeeds { @is_phrase(result, phrase) }
  claim if @is_possible(phrase) { succeeds }

  start = @read_chain(phrase.chain)
  until = phrase.until else return start

  // In "Friday through Monday", it's the Monday after that Friday.
  from_start = Context {
    written: start.days.first,
    choice: Choice { ..@choice, direction: :ahead },
  }

  end = if until.is_name_alone() { from_start.read_chain(until) } else { @read_chain(until) }
  Reading { days: span(start.days.first, end.days.last), clashes: start.clashes + end.clashes }
}

fn Context.read_chain(self, chain: Chain) -> Reading {
  claim if succeeds { @is_chain(result, chain) }
  claim if @is_dated(chain) { succeeds }

  // If a phrase names its own weekday, its date is on that weekday or it's flagged.
  claim if succeeds and chain.steps.last() is some(:check(weekday, _)) {
    weekday_of(result.days.first) == weekday or not result.clashes.is_empty()
  }

  @facing(@direction_for(chain)).follow(chain.anchor, chain.steps)
}

fn Context.facing(self, direction: Direction) -> Context {
  Context { ..self, choice: Choice { ..@choice, direction } }
}

// A weekday can say which date is meant. "Monday the 4th" is the nearest 4th if that's a Monday,
// and "last Monday the 4th" is behind the note.
fn Context.direction_for(self, chain: Chain) -> Direction {
  claim @may_turn(result, chain)

  at = chain.steps.find_where(step => step is :check(_, _)) else return @choice.direction
  :check(weekday, which) = chain.steps[at] else panic("that step is a check")
  if which == :last { return :behind }
  if which == :next { return :ahead }
  if not @choice.weekday_decides { return @choice.direction }

  today = @written else return @choice.direction
  dates = [Direction.ahead, Direction.behind].filter_map(direction => {
    date = @facing(direction).follow(chain.anchor, chain.steps[..at]) catch _ { return none }
    some((direction, date.days.first))
  })

  match dates.min_by(((_, day)) => (day - today).abs()) {
    some((direction, day)) if weekday_of(day) == weekday => direction
    else => @choice.direction
  }
}

fn Context.follow(self, anchor: Anchor, steps: [Step]) -> Reading {
  claim if succeeds { @means(result.days, anchor, steps) }
  claim if @has_date(anchor, steps) { succeeds }
  claim if succeeds {
    every clash: Clash {
      result.clashes.has(clash) == @is_contradiction(clash, anchor, steps)
    }
  }

  // A weekday is never flagged when it's right.
  claim if succeeds {
    every clash in result.clashes { weekday_of(clash.day) != clash.written }
  }

  var days = @anchor(anchor), grain = anchor.grain(), clashes = List<Clash>()
  for at, step in steps {
    invariant @means(days, anchor, steps[..at])
      and whole_of(grain) == whole_named(anchor, steps[..at])
    invariant grain != :week or days.size() == 7
    invariant every clash: Clash {
      clashes.has(clash) == @is_contradiction(clash, anchor, steps[..at])
    }

    prove every other: Span {
      if @means(other, anchor, steps[..at]) { other == days }
    } by {
      nested_steps_have_one_meaning(self, anchor, steps[..at], other, days)
    }

    days = @apply(step, days, grain)
    grain = step.grain()
    if step is :check(weekday, _) and weekday_of(days.first) != weekday {
      clashes.push(Clash { written: weekday, day: days.first })
    }
  }

  Reading { days, clashes }
}

fn Context.today(self) -> Day { @written else fail Problem.undated_note }

fn Context.anchor(self, anchor: Anchor) -> Span {
  claim if succeeds { @is_anchor(result, anchor) }

  // It's only refused if no days fit the definition.
  claim every days: Span {
    if @is_anchor(days, anchor) and not @is_at_calendar_edge() { succeeds }
  }

  match anchor {
    :days_away(count) => only(@today() + count)
    :periods_away(period, count) => @periods_away(period, @today(), count)
    :weekend(which) => @weekend(which)
    :weekday(weekday, some(which)) => only(@qualified_weekday(weekday, which))
    :weekday(weekday, none) => only(@bare_weekday(weekday))
    :month(month, some(which)) => months(@qualified_month(month, which), 1)
    :month(month, none) => @yearly(Int(month), 1)
    :quarter(quarter) => @yearly(Int(@choice.year_start) + (quarter - 1) * 3, 3)
    :day_of_month(number) => @day_of_month(number)
    :year(year) => months(year * 12, 12)
    :iso(year, month, day) => only(day_from(year, month, day))
    :numeric(left, right, year) => match @choice.date_order {
      :dmy => @written_date(year, right, left)
      :mdy => @written_date(year, left, right)
    }
    :range_start(left, right, dmy_year, mdy_year) => match @choice.date_order {
      :dmy => only(day_from(dmy_year, right, left))
      :mdy => only(day_from(mdy_year, left, right))
    }
  }
}

// The period that is `count` periods after the one that holds `day`.
fn Context.periods_away(self, period: Period, day: Day, count: Int) -> Span {
  claim if succeeds { @is_period(result, period, day, count) }

  (length, start) = match period {
    :week => return calendar.week_holding(calendar.day_of(day + count * 7), @choice.week_start)
    :month => (1, Month.january)
    :quarter => (3, @choice.year_start)
    :year => (12, Month.january)
    :fiscal_year => (12, @choice.year_start)
  }

  months(calendar.period_start(month_index(day), length, start) + count * length, length)
}

// A weekend belongs to the Monday before it, on whichever day the user's weeks start.
fn Context.weekend(self, which: Which?) -> Span {
  claim if succeeds { @is_weekend(result, which) }

  saturday = calendar.weekday_on_or_before(@today(), :monday) + 5
  is_to_come = @today() < saturday
  weeks_away = match which {
    some(:next) if is_to_come and @choice.next == :nearest => 0
    some(word) => word.offset
    none if is_to_come and @choice.direction == :behind => -1
    none => 0
  }

  span(saturday + weeks_away * 7, saturday + weeks_away * 7 + 1)
}

fn Context.qualified_weekday(self, weekday: Weekday, which: Which) -> Day {
  claim if succeeds { @is_weekday(result, weekday, which) }
  claim if succeeds { weekday_of(result) == weekday }

  // "Next Friday" is always after the note, "last Friday" before it, and both within two weeks.
  claim if succeeds and @written is some(today) {
    match which {
      :next => today < result < today + 14
      :this => today - 7 < result < today + 7
      :last => today - 14 < result < today
    }
  }

  match (@choice.next, which) {
    (:nearest, :next) => calendar.weekday_after(@today(), weekday)
    (:nearest, :this) => calendar.weekday_on_or_after(@today(), weekday)
    (:nearest, :last) => calendar.weekday_before(@today(), weekday)
    (:calendar, _) => {
      week = @periods_away(:week, @today(), which.offset)
      calendar.weekday_on_or_after(week.first, weekday)
    }
  }
}

fn Context.bare_weekday(self, weekday: Weekday) -> Day {
  claim if succeeds { @is_weekday(result, weekday, none) }
  claim if succeeds { weekday_of(result) == weekday }
  claim if succeeds and @written is some(today) { today - 7 <= result <= today + 7 }

  if weekday_of(@today()) == weekday and @choice.same_day == :today { return @today() }
  match @choice.direction {
    :ahead | :recent => calendar.weekday_after(@today(), weekday)
    :behind => calendar.weekday_before(@today(), weekday)
  }
}

// Returns the month's index.
fn Context.qualified_month(self, month: Month, which: Which) -> Int {
  claim if succeeds { @is_month(result, month, which) }

  now = month_index(@today())
  match (@choice.next, which) {
    (:nearest, :next) => calendar.period_start(now, 12, month) + 12
    (:nearest, :this) => calendar.period_start(now - 1, 12, month) + 12
    (:nearest, :last) => calendar.period_start(now - 1, 12, month)
    (:calendar, _) => calendar.period_start(now, 12, :january) + which.offset * 12 + Int(month)
  }
}

// Finds the `length` months that begin `offset` months after a January. If the note was written in
// them, they're the ones that are meant.
fn Context.yearly(self, offset: Int, length: Int) -> Span {
  proved require 1 <= length <= 3
  claim if succeeds {
    is_yearly(result, offset, length)
      and @is_in_reach(month_index(result.first), month_index(result.last))
  }

  now = month_index(@today())
  months_since_start = (now - offset).floor_mod(12)
  is_latest = match @choice.direction {
    :ahead => months_since_start < length
    :recent => months_since_start < length + recent_months
    :behind => true
  }

  months(now - months_since_start + if is_latest { 0 } else { 12 }, length)
}

fn Context.day_of_month(self, number: Int) -> Span {
  claim if succeeds { @is_day_of_month(result, number) }

  // Looking back always finds a day, and never passes over a later one.
  claim if @choice.direction == :behind and @written is some(written) {
    if succeeds {
      result.last <= written and every day: Day {
        if result.last < day <= written { date_of(day).day != number }
      }
    } else {
      not 1 <= number <= 31 or @is_at_calendar_edge()
    }
  }

  today = date_of(@today())
  months_away = match @choice.direction {
    :ahead | :recent => if number < today.day { 1 } else { 0 }
    :behind => if number > today.day { -1 } else { 0 }
  }

  // The month before a short one always has 31 days.
  month = @periods_away(:month, @today(), months_away)
  is_skipped = months_away == -1 and number > month.size()
  day_in(if is_skipped { @periods_away(:month, @today(), -2) } else { month }, number)
}

fn Context.written_date(self, year: Int?, month: Int, day: Int) -> Span {
  claim if succeeds { @is_in_figures(result, year, month, day) }

  if year is some(known) { return only(day_from(known, month, day)) }
  if not 1 <= month <= 12 { fail Problem.no_such_date }
  day_in(@yearly(month - 1, 1), day)
}

fn day_in(month: Span, number: Int) -> Span {
  claim if succeeds and month.is_months(month_index(month.first), 1) {
    is_date(result, date_of(month.first).year, date_of(month.first).month, number)
  }

  if not 1 <= number <= month.size() { fail Problem.no_such_date }
  only(month.first + number - 1)
}
