// The words that go before a phrase and make a new one. Each rule gives its steps as they're
// written, outermost first. As for anchors, call it through `attempt`.
part of grammar

fn eat_prefix(edit cursor: Cursor, outer: Step?) -> List<Step>? {
  cursor.attempt(c => offset(edit c))
    else cursor.attempt(c => part(edit c))
    else cursor.attempt(c => quarter_of(edit c))
    else cursor.attempt(c => place(edit c))
    else cursor.attempt(c => period_of(edit c))
    else cursor.attempt(c => weekday_of(edit c))
    else cursor.attempt(c => days_of(edit c))
    else cursor.attempt(c => month_of(edit c, outer))
}

fn eat_way(edit cursor: Cursor) -> Way? {
  if cursor.eat_any(["after", "following"]) { return :after }
  if cursor.eat_any(["before", "prior to", "ahead of"]) { :before } else { none }
}

// "Two days before", "a week from", "a week on" a weekday, "within three days of".
fn offset(edit cursor: Cursor) -> List<Step>? {
  if cursor.eat("within") {
    limit = (try eat_limit(edit cursor)).reversed()
    way = if cursor.eat_any(["of", "from"]) { Way.after } else { try eat_way(edit cursor) }
    return limit.map(length => Step.within(length, way))
  }

  cursor.skip(["in"])
  lengths = (try eat_lengths(edit cursor)).reversed()
  if eat_way(edit cursor) is some(way) { return lengths.map(length => Step.shift(length, way)) }

  is_british = lengths[0].unit is :week | :fortnight
    and (cursor.peek() is "today" | "tomorrow"
      or (cursor.peek() == "on" and cursor.ahead(1).sees(c => c.eat_weekday())))
  if not is_british and cursor.peek() != "from" { return none }
  cursor.skip(["from", "on"])
  lengths.map(length => Step.slide(length))
}

// "The end of", "early", "mid-", "the second half of".
fn part(edit cursor: Cursor) -> List<Step>? {
  if eat_end_of_day(edit cursor) {
    cursor.skip(["on"])
    return [:part(:end)]
  }

  is_expected = follows_date_word(cursor)
  cursor.skip(["the"])
  if cursor.eat_any(["start of", "beginning of"]) { return [:part(:start)] }
  if cursor.eat_any(["end of", "end -"]) { return [:part(:end)] }
  if cursor.eat_any(["middle of", "mid -", "mid"]) { return [:part(:mid)] }
  if cursor.eat_any(["first half of", "1st half of"]) { return [:part(:first_half)] }
  if cursor.eat_any(["second half of", "2nd half of"]) { return [:part(:second_half)] }
  if cursor.eat_any(["early in", "early -", "early"]) { return [:part(:early)] }
  if cursor.eat_any(["late in", "late -", "late"]) { return [:part(:late)] }

  // It's "by end March", but "the trial will end next week".
  if is_expected and cursor.peek(-1) != "to" and cursor.eat("end") { [:part(:end)] } else { none }
}

// "The Friday after", "the second week before", "the last working day of".
fn place(edit cursor: Cursor) -> List<Step>? {
  has_the = cursor.eat("the")
  from_end = cursor.attempt(c => eat_place_from_end(edit c))
  nth = if from_end is none { cursor.eat_ordinal() } else { none }
  is_next = has_the and nth is none and from_end is none and cursor.eat("next")
  counted = try cursor.eat_counted()

  // Without "the", these are often parts of other phrases, as in "last week before Friday".
  is_clear = has_the
    or nth is not none
    or counted is :weekday(_)
    or (counted is :day | :working_day and from_end is not none)
  if eat_way(edit cursor) is some(way) {
    if not is_clear and not (counted == :day and cursor.peek() is "tomorrow" | "yesterday") {
      return none
    }

    if from_end is not none and (way == :after or not has_the) { return none }
    return [:beyond(nth else from_end else 1, counted, way)]
  }

  if is_next or not is_clear or not cursor.eat_any(["of", "in"]) { return none }
  if nth is some(number) { [:nth_in(number, counted)] } else { [:last_in(try from_end, counted)] }
}

// "Last" is 1, and "second to last" is 2.
fn eat_place_from_end(edit cursor: Cursor) -> Ordinal? {
  if cursor.eat_any(["last", "final"]) { return 1 }
  if cursor.eat_any(["penultimate", "next to last"]) { return 2 }
  nth = try cursor.eat_ordinal()
  cursor.skip(["-"])
  if cursor.eat_any(["to last", "last"]) { nth } else { none }
}

// "The week of", "the month of".
fn period_of(edit cursor: Cursor) -> List<Step>? {
  if cursor.peek(-1) == "a" { return none }
  cursor.skip(["the"])
  if cursor.eat_any(["week of", "week commencing", "week beginning"]) { return [:holding(:week)] }
  if cursor.eat("month of") { [:holding(:month)] } else { none }
}

// The weekday of "Friday next week", "Friday in two weeks" or "Friday, 15 January".
fn weekday_of(edit cursor: Cursor) -> List<Step>? {
  if is_repeated_day(cursor) { return none }
  is_second_name = cursor.ahead(-2).sees(c => c.eat_weekday())
  which = if cursor.eat("this coming") { Which.next } else { cursor.eat_which() }
  weekday = try cursor.eat_weekday()
  has_stop = cursor.eat_weekday_stop()
  cursor.skip(["morning", "afternoon", "evening", "night"])
  is_apart = eat_gap(edit cursor) or cursor.eat_any([",", "("]) or has_stop

  // In "Saturday or Sunday, 16 or 17 January", the Sunday isn't the 16th.
  if is_second_name and cursor.kind() is :number(_) and cursor.sees(c => first_of_days(edit c)) {
    return none
  }

  if starts_date(cursor) { return [:check(weekday, which)] }
  if is_apart or which is not none { return none }
  if cursor.sees(c => if c.eat("in") and eat_length(edit c)?.unit == :week {
    some(true)
  } else {
    none
  }) {
    return [:weekday_in(weekday), :holding(:week)]
  }

  cursor.skip(["of", "in"])
  [:weekday_in(weekday)]
}

fn starts_date(cursor: Cursor) -> Bool {
  cursor.kind() is :figures(_) | :ordinal(_)
    or (cursor.peek() == "the" and cursor.ahead(1).sees(c => c.eat_ordinal()))
    or cursor.sees(c => days_of(edit c))
    or cursor.sees(c => first_of_days(edit c))
    or starts_with_month(cursor)
}

// "March 15" or "next March 15".
fn starts_with_month(cursor: Cursor) -> Bool {
  var rest = cursor.ahead(0)
  _ = rest.eat_which()
  rest.eat_month() is not none and days_after_month(edit rest) is not none
}

// The days of "15 March", "the 15th of next month", "15 to 17 March" or "from 15 - 17 March".
fn days_of(edit cursor: Cursor) -> List<Step>? {
  joiner = if cursor.peek(-1) == "between" or follows_days_in_a_row(cursor) { "and" } else { "to" }
  has_the = cursor.eat("the")
  is_number = cursor.kind() is :number(_)
  is_in_figures = is_number or cursor.kind() is :ordinal(_)

  // In "from 15th - 17th March", each day is a phrase of its own.
  has_dash = cursor.peek(1) == "—"
    and can_start_pair(cursor)
    and (is_number or not follows_date_word(cursor))
  days =
    try eat_days(edit cursor, joiner: if has_dash { "—" } else if is_number { joiner } else { "-" })
  if not is_number and cursor.eat("of") { return [days] }

  // "The first March release" isn't on the 1st.
  if not is_in_figures { return none }
  cursor.skip(["-"])
  if has_the { cursor.skip(["of"]) }
  if cursor.sees(c => c.eat_month()) or (has_the and cursor.peek() is "next" | "this" | "last") {
    [days]
  } else {
    none
  }
}

// The month of "March 2028", "March of next year" or "March 15, 2028".
fn month_of(edit cursor: Cursor, outer: Step?) -> List<Step>? {
  month = try cursor.eat_month()
  days = if outer is some(:days_in(_, _)) {
    none
  } else {
    cursor.attempt(c => days_after_month(edit c))
  }

  cursor.skip([",", "-", "of"])
  if (days is not none or outer is some(:days_in(_, _))) and is_time_in_hrs(cursor) { return none }
  if days is some(step) { [step, :month_in(month)] } else { [:month_in(month)] }
}

// The quarter of "Q1 2028", "Q1, 2028" or "the first quarter of next year".
fn quarter_of(edit cursor: Cursor) -> List<Step>? {
  quarter = try cursor.eat_quarter()
  cursor.skip(["-", "of"])
  if is_likely_year(cursor.ahead(1)) { cursor.skip([","]) }
  [:quarter_in(quarter)]
}
