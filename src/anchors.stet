// The phrases that mean something by themselves. Each rule may stop anywhere if it finds nothing,
// so call it through `attempt`.
part of grammar

// `outer` is the step whose words come just before. After one, a date is expected.
fn eat_anchor(edit cursor: Cursor, outer: Step?) -> Chain? {
  is_expected = outer is not none or follows_date_word(cursor) or is_paired(cursor)
  cursor.attempt(c => named_day(edit c, outer))
    else cursor.attempt(c => figures(edit c, is_expected))
    else cursor.attempt(c => after_next(edit c))
    else cursor.attempt(c => qualified(edit c, outer))
    else cursor.attempt(c => rolling_period(edit c))
    else cursor.attempt(c => shorthand(edit c))
    else cursor.attempt(c => counted_from_today(edit c))
    else cursor.attempt(c => weekday_alone(edit c, is_expected))
    else cursor.attempt(c => month_alone(edit c, outer, is_expected))
    else cursor.attempt(c => quarter_alone(edit c))
    else cursor.attempt(c => day_alone(edit c, is_expected))
    else cursor.attempt(c => if may_share_month(c, outer) { first_of_days(edit c) } else { none })
    else cursor.attempt(c => current_period(edit c, outer))
    else cursor.attempt(c => year(edit c, outer))
}

fn alone(anchor: Anchor) -> Chain { Chain { anchor } }

fn from_today(take steps: List<Step>) -> Chain { Chain { anchor: :days_away(0), steps } }

fn named_day(edit cursor: Cursor, outer: Step?) -> Chain? {
  if cursor.eat_any(["today", "tonight", "this morning", "this afternoon", "this evening"]) {
    return alone(:days_away(0))
  }

  if outer is some(:slide(_) | :within(_, _)) and cursor.eat("now") { return alone(:days_away(0)) }
  if cursor.eat("tomorrow") { return alone(:days_away(1)) }
  if cursor.eat_any(["yesterday", "last night"]) { alone(:days_away(-1)) } else { none }
}

fn figures(edit cursor: Cursor, is_expected: Bool) -> Chain? {
  :figures(date) = cursor.kind() else return none
  cursor.at += 1

  // With no year, it could well be a fraction or a score.
  if date is :numeric(left, right, none) {
    is_plausible = 1 <= min(left, right) <= 12 and max(left, right) <= 31
    if not (is_plausible and is_expected) or counts_something(cursor) { return none }
  }

  alone(date)
}

// "The week after next", "the Friday before last".
fn after_next(edit cursor: Cursor) -> Chain? {
  has_the = cursor.eat("the")
  counted = try cursor.eat_counted()
  (which, way) = if cursor.eat("after next") {
    (Which.next, Way.after)
  } else if cursor.eat("before last") {
    (Which.last, Way.before)
  } else {
    return none
  }

  // In "half a week after next Friday", the "next" is the Friday's.
  has_own_noun = cursor.sees(c => c.eat_counted()) or cursor.sees(c => c.eat_month())
  if counts_something(cursor) or (has_own_noun and not has_the) { return none }
  Chain { anchor: try qualified_anchor(counted, which), steps: [:beyond(1, counted, way)] }
}

fn qualified_anchor(counted: Counted, which: Which) -> Anchor? {
  match counted {
    :weekday(weekday) => :weekday(weekday, which)
    :weekend => :weekend(which)
    :period(period) => :periods_away(period, which.offset)
    :day | :working_day => none
  }
}

// "Next Friday", "this coming weekend", "last quarter", "next March", "next March 15".
fn qualified(edit cursor: Cursor, outer: Step?) -> Chain? {
  if cursor.eat_any(["this coming", "the coming"]) {
    counted = try cursor.eat_counted()
    return from_today([:beyond(1, counted, :after)])
  }

  if outer is not none { cursor.skip(["the"]) }
  which = try cursor.eat_which()
  anchor: Anchor = match cursor.eat_counted() {
    some(counted) => try qualified_anchor(counted, which)
    none => :month(try cursor.eat_month(), which)
  }

  // "The last week of the project" isn't last week.
  if which == :last and cursor.peek() == "of" { return none }

  // In "next March 6 January", the 6 is January's.
  if anchor is :month(_, _)
      and outer is not some(:days_in(_, _))
      and not cursor.sees(c => days_of(edit c))
      and cursor.attempt(c => days_after_month(edit c)) is some(days) {
    return Chain { anchor, steps: [days] }
  }

  alone(anchor)
}

// "In two weeks", "within a month", "three days ago", "the next ten days".
fn counted_from_today(edit cursor: Cursor) -> Chain? {
  if cursor.eat("this time") {
    way: Way = if cursor.eat("next") {
      :after
    } else if cursor.eat("last") {
      :before
    } else {
      return none
    }

    unit = try Unit.from_name(cursor.peek())
    cursor.at += 1
    return from_today([:shift(Length { least: 1, most: 1, unit }, way)])
  }

  if cursor.eat("in") {
    lengths = try eat_lengths(edit cursor)
    _ = cursor.eat_any(["time", "' time"])
    return if has_own_start(cursor) {
      none
    } else {
      from_today(lengths.map(length => Step.slide(length)))
    }
  }

  if cursor.eat_any(["within the next", "within", "the next", "the coming"]) {
    steps = (try eat_limit(edit cursor)).map(length => Step.within(length, :after))
    return if has_own_start(cursor) { none } else { from_today(steps) }
  }

  if cursor.eat_any(["within the last", "within the past", "the last", "the past"]) {
    steps = (try eat_limit(edit cursor)).map(length => Step.within(length, :before))
    return if has_own_start(cursor) { none } else { from_today(steps) }
  }

  lengths = try eat_lengths(edit cursor)
  if cursor.eat("ago") {
    from_today(lengths.map(length => Step.shift(length, :before)))
  } else {
    none
  }
}

// "Over the next week" is the seven days from the note, and not the calendar's next week.
fn rolling_period(edit cursor: Cursor) -> Chain? {
  is_rolling = cursor.eat("within") or cursor.peek(-1) is "in" | "over" | "during" | "for"
  way: Way = if cursor.eat("the past") or (is_rolling and cursor.eat("the last")) {
    :before
  } else if is_rolling and cursor.eat("the next") {
    :after
  } else {
    return none
  }

  unit = try Unit.from_name(cursor.peek())
  cursor.at += 1
  if unit is :day | :quarter or has_own_start(cursor) { return none }
  from_today([:within(Length { least: 1, most: 1, unit }, way)])
}

// "EOD", "EOM", "year-end", "year-end 2028", "2027-Q3".
fn shorthand(edit cursor: Cursor) -> Chain? {
  if eat_end_of_day(edit cursor) { return alone(:days_away(0)) }
  if cursor.attempt(c => eat_year(edit c, :by_quarter)) is some(named) {
    cursor.skip(["-"])
    if not cursor.peek().starts_with("q") { return none }
    return Chain { anchor: named, steps: [:quarter_in(try cursor.eat_quarter())] }
  }

  if cursor.eat("midweek") {
    return Chain { anchor: :periods_away(:week, 0), steps: [:part(:mid)] }
  }

  period: Period = if cursor.eat("eow") {
    :week
  } else if cursor.eat_any(["eom", "month end"]) {
    :month
  } else if cursor.eat_any(["eoq", "quarter end"]) {
    :quarter
  } else if cursor.eat_any(["fiscal year end", "financial year end"]) {
    :fiscal_year
  } else if cursor.eat_any(["eoy", "year end"]) {
    :year
  } else {
    return none
  }

  named = if period == :year { cursor.attempt(c => eat_year(edit c, :in_doubt)) } else { none }
  Chain { anchor: named else :periods_away(period, 0), steps: [:part(:end)] }
}

// "At the end of the day" is only a figure of speech.
fn eat_end_of_day(edit cursor: Cursor) -> Bool {
  cursor.eat_any(["eod", "cob", "close of business", "end of day"])
    or (cursor.peek(-1) is "by" | "before"
      and cursor.eat_any(["the end of the day", "end of the day"]))
}

fn weekday_alone(edit cursor: Cursor, is_expected: Bool) -> Chain? {
  if is_some_other_day(cursor) { return none }
  if cursor.peek() is "sun" | "sat" | "wed" | "mon" and not is_expected { return none }

  weekday = try cursor.eat_weekday()
  is_one_of_many = cursor.peek() is "in" | "of" and cursor.ahead(1).sees(c => c.eat_month())
  if is_one_of_many { none } else { alone(:weekday(weekday, none)) }
}

// "In March" or "March 15". A month can be a person's name, so it needs some sign of being a date.
fn month_alone(edit cursor: Cursor, outer: Step?, is_expected: Bool) -> Chain? {
  is_date = outer is not none
    or cursor.peek(-1) is "in" | "during"
    or (is_expected and (cursor.peek() != "jan" or is_paired(cursor)))
  month = try cursor.eat_month()
  if outer is not some(:days_in(_, _))
      and cursor.attempt(c => days_after_month(edit c)) is some(days) {
    return Chain { anchor: :month(month, none), steps: [days] }
  }

  if is_date { alone(:month(month, none)) } else { none }
}

// The days of "March 15", "March the 15th", "March 15-17" or "March 15 to 17".
fn days_after_month(edit cursor: Cursor) -> Step? {
  joiner = if is_day_to_day(cursor) {
    "to"
  } else if follows_days_in_a_row(cursor.ahead(-1)) {
    "and"
  } else {
    "-"
  }

  has_the = cursor.eat("the")
  if has_the and cursor.kind() is :number(_) { return none }
  days = try eat_days(edit cursor, joiner)
  if measures_something(cursor) { none } else { days }
}

// "15", "15th" or "15-17".
fn eat_days(edit cursor: Cursor, joiner: Str = "-") -> Step? {
  first = try eat_day(edit cursor)
  last = cursor.attempt(c => {
    if c.eat_any(["-", joiner]) and eat_day(edit c) is some(day) and day > first {
      day
    } else {
      none
    }
  })

  :days_in(first, last else first)
}

// Any number of two digits will do, so that "March 32" is flagged and not passed over.
fn eat_day(edit cursor: Cursor) -> Count? {
  day = try (cursor.eat_number() else cursor.eat_ordinal())
  if day < 100 { day } else { none }
}

fn quarter_alone(edit cursor: Cursor) -> Chain? {
  quarter = try cursor.eat_quarter()
  if cursor.peek() == "of" { none } else { alone(:quarter(quarter)) }
}

// "The 15th", but not "the 15th floor".
fn day_alone(edit cursor: Cursor, is_expected: Bool) -> Chain? {
  if not cursor.eat("the") and not is_expected { return none }
  is_in_figures = cursor.kind() is :ordinal(_)
  day = try cursor.eat_ordinal()
  is_date = if is_in_figures {
    ends_noun(cursor) or (is_expected and not counts_something(cursor))
  } else {
    day > 3 and is_expected and ends_noun(cursor)
  }

  if is_date and day <= 31 { alone(:day_of_month(day)) } else { none }
}

// Whether a number can be a day with no "th" and no month of its own.
fn may_share_month(cursor: Cursor, outer: Step?) -> Bool {
  outer is some(:check(_, _))
    or (cursor.kind() != :word and cursor.peek(1) is "and" | "or" and can_start_pair(cursor))
}

// The 15 of "Friday 15-17 January", "Friday 15 to Sunday 17 January" or "on 15 or 17 January". It's
// read as "the 15th" would be, and so comes to share the later day's month.
fn first_of_days(edit cursor: Cursor) -> Chain? {
  day = try eat_day(edit cursor)
  var rest = cursor.ahead(0)
  if not rest.eat_any(["-", "—", "to", "through", "until", "and", "or"]) { return none }
  _ = rest.eat_weekday()
  [:days_in(later, _)] = try days_of(edit rest) else return none
  has_month = rest.eat_month() is not none and not is_of_undated_period(rest)
  if day < later and has_month { alone(:day_of_month(day)) } else { none }
}

// The last words of "over the weekend", "the end of the month" or "mid-week".
fn current_period(edit cursor: Cursor, outer: Step?) -> Chain? {
  is_expected = outer is not none
    or cursor.peek(-1) is "over" | "at" | "on" | "by" | "during" | "until" | "before" | "after"
  has_the = cursor.eat("the")
  anchor: Anchor = if is_expected and has_the and cursor.eat("weekend") {
    :weekend(none)
  } else if outer is some(:part(_))
      or (has_the and outer is some(:nth_in(_, _) | :last_in(_, _) | :days_in(_, _))) {
    :periods_away(try cursor.eat_period(), 0)
  } else {
    return none
  }

  if has_own_start(cursor) { none } else { alone(anchor) }
}
