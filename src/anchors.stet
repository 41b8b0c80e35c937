// The phrases that mean something by themselves. Each rule may stop anywhere if it finds nothing,
// so call it through `attempt`.
part of grammar

fn eat_anchor(edit cursor: Cursor) -> Chain? {
  cursor.attempt(c => named_day(edit c))
    else cursor.attempt(c => figures(edit c))
    else cursor.attempt(c => qualified(edit c))
    else cursor.attempt(c => counted_from_today(edit c))
    else cursor.attempt(c => weekday_alone(edit c))
    else cursor.attempt(c => month_alone(edit c))
    else cursor.attempt(c => quarter_alone(edit c))
    else cursor.attempt(c => day_alone(edit c))
}

fn alone(anchor: Anchor) -> Chain { Chain { anchor } }

fn from_today(take steps: List<Step>) -> Chain { Chain { anchor: :days_away(0), steps } }

fn named_day(edit cursor: Cursor) -> Chain? {
  if cursor.eat_any(["today", "tonight", "this morning", "this afternoon", "this evening"]) {
    return alone(:days_away(0))
  }

  if cursor.eat("tomorrow") { return alone(:days_away(1)) }
  if cursor.eat_any(["yesterday", "last night"]) { alone(:days_away(-1)) } else { none }
}

fn figures(edit cursor: Cursor) -> Chain? {
  :figures(date) = cursor.kind() else return none
  is_expected = follows_date_word(cursor)
  cursor.at += 1

  // With no year, it could well be a fraction or a score.
  if date is :numeric(left, right, none) {
    is_plausible = 1 <= min(left, right) <= 12 and max(left, right) <= 31
    if not (is_plausible and is_expected) or counts_something(cursor) { return none }
  }

  alone(date)
}

// "Next Friday", "this coming weekend", "last quarter", "next March".
fn qualified(edit cursor: Cursor) -> Chain? {
  if cursor.eat_any(["this coming", "the coming"]) {
    counted = try cursor.eat_counted()
    return from_today([:beyond(1, counted, :after)])
  }

  which = try cursor.eat_which()
  anchor: Anchor = match cursor.eat_counted() {
    some(:weekday(weekday)) => :weekday(weekday, which)
    some(:weekend) => :weekend(which)
    some(:period(period)) => :periods_away(period, which.offset)
    some(:day | :working_day) => return none
    none => :month(try cursor.eat_month(), which)
  }

  // "The last week of the project" isn't last week.
  if which == :last and cursor.peek() == "of" { none } else { alone(anchor) }
}

// "In two weeks", "within a month", "three days ago", "the next ten days".
fn counted_from_today(edit cursor: Cursor) -> Chain? {
  if cursor.eat("in") {
    lengths = try eat_lengths(edit cursor)
    _ = cursor.eat_any(["time", "' time"])
    return if has_own_start(cursor) {
      none
    } else {
      from_today(lengths.map(length => Step.slide(length)))
    }
  }

  if cursor.eat_any(["within the next", "within", "the next", "the coming"]) {
    length = try cursor.eat_length()
    return if has_own_start(cursor) { none } else { from_today([:within(length, :after)]) }
  }

  if cursor.eat_any(["within the last", "within the past", "the last", "the past"]) {
    length = try cursor.eat_length()
    return if has_own_start(cursor) { none } else { from_today([:within(length, :before)]) }
  }

  lengths = try eat_lengths(edit cursor)
  if cursor.eat("ago") {
    from_today(lengths.map(length => Step.shift(length, :before)))
  } else {
    none
  }
}

// "Two weeks", or "two weeks and three days".
fn eat_lengths(edit cursor: Cursor) -> List<Length>? {
  first = try cursor.eat_length()
  second = cursor.attempt(c => if c.eat("and") { c.eat_length() } else { none })
  if second is some(extra) and Int(extra.unit) < Int(first.unit) { return [first, extra] }
  if second is not none or cursor.eat("and a half") { none } else { [first] }
}

fn weekday_alone(edit cursor: Cursor) -> Chain? {
  if is_some_other_day(cursor) { return none }
  if cursor.peek() is "sun" | "sat" | "wed" | "mon" and not follows_date_word(cursor) {
    return none
  }

  alone(:weekday(try cursor.eat_weekday(), none))
}

// "In March" or "March 15". A month can be a person's name, so it needs some sign of being a date.
fn month_alone(edit cursor: Cursor) -> Chain? {
  is_expected = follows_date_word(cursor) or cursor.peek(-1) is "in" | "during"
  is_jan = cursor.peek() == "jan" and cursor.peek(-1) != "in"
  month = try cursor.eat_month()
  if cursor.attempt(c => days_after_month(edit c)) is some(days) {
    return Chain { anchor: :month(month, none), steps: [days] }
  }

  if is_expected and not is_jan { alone(:month(month, none)) } else { none }
}

// The days of "March 15", "March the 15th" or "March 15-17".
fn days_after_month(edit cursor: Cursor) -> Step? {
  has_the = cursor.eat("the")
  if has_the and cursor.kind() is :number(_) { return none }
  days = try eat_days(edit cursor)
  if measures_something(cursor) { none } else { days }
}

// "15", "15th" or "15-17".
fn eat_days(edit cursor: Cursor) -> Step? {
  first = try eat_day(edit cursor)
  last = cursor.attempt(c => {
    if c.eat("-") and eat_day(edit c) is some(day) and day > first { day } else { none }
  })

  :days_in(first, last else first)
}

// Any number of two digits will do, so that "March 32" is flagged and not passed over.
fn eat_day(edit cursor: Cursor) -> Count? {
  day = try (cursor.eat_number() else cursor.eat_ordinal())
  if day < 100 { day } else { none }
}

fn quarter_alone(edit cursor: Cursor) -> Chain? {
  quarter = try cursor.eat_quarter()
  if cursor.peek() == "of" { none } else { alone(:quarter(quarter)) }
}

// "The 15th", but not "the 15th floor".
fn day_alone(edit cursor: Cursor) -> Chain? {
  is_expected = follows_date_word(cursor)
  if not cursor.eat("the") and not is_expected { return none }
  is_in_figures = cursor.kind() is :ordinal(_)
  day = try cursor.eat_ordinal()
  is_date = if is_in_figures {
    ends_noun(cursor) or (is_expected and not counts_something(cursor))
  } else {
    day > 3 and is_expected and ends_noun(cursor)
  }

  if is_date and day <= 31 { alone(:day_of_month(day)) } else { none }
}
