// Joins two chains into a range, such as "Monday through Friday", and checks its weekdays.
part of grammar

fn eat_chain_or_range(edit cursor: Cursor) -> Phrase? {
  is_between = cursor.peek(-1) == "between"
  start = cursor.at
  chain = try eat_chain_and_suffix(edit cursor)
  until = cursor.attempt(c => {
    // "From Monday to Friday" is left as two phrases, since something may have moved between them.
    is_range = c.eat_any(["-", "through", "thru"]) or (is_between and c.eat("and"))
    if is_range { eat_chain_and_suffix(edit c) } else { none }
  })

  // The phrase "Friday (15 January)" ends after its parenthesis.
  marks = cursor.tokens[start..cursor.at]
  if marks.count(token => token.text == "(") > marks.count(token => token.text == ")") {
    cursor.skip([")"])
  }

  last = until else return Phrase { chain }
  Phrase { chain: sharing(chain, last) else dated_by_end(chain, last) else chain, until: last }
}

// The start of "15/3-17/3/2028" is in its end's year, and that of "30 December-2 January 2028" is
// in the year before.
fn dated_by_end(start: Chain, end: Chain) -> Chain? {
  if not start.is_name_alone() { return none }
  match (start.anchor, end.anchor, end.steps.first()) {
    (:month(month, none), :year(named), some(:month_in(later)))
      if Int(month) > Int(later) => Chain {
        anchor: :year(try time.Year.of(named - 1)),
        steps: [Step.month_in(month)] + start.steps,
      }
    (:numeric(left, right, none), :numeric(end_left, end_right, some(named)), _) => {
      dmy_year = try Count.of(if right <= end_right { named } else { named - 1 })
      mdy_year = try Count.of(if left <= end_left { named } else { named - 1 })
      Chain { ..start, anchor: :range_start(left, right, dmy_year, mdy_year) }
    }
    else => none
  }
}

// "Friday to Sunday, 15-17 January" or "Friday, January 15-17".
fn weekdays_and_range(edit cursor: Cursor) -> Phrase? {
  if is_repeated_day(cursor) { return none }
  which = cursor.eat_which()
  (first, last) = try cursor.eat_weekdays()
  is_enclosed = cursor.eat("(")
  if not eat_gap(edit cursor) { cursor.skip([","]) }
  if not starts_date(cursor) { return none }

  // One weekday straight before a day is that day's own prefix.
  if last is none and not starts_with_month(cursor) { return none }
  range = try eat_chain_or_range(edit cursor)
  if is_enclosed { cursor.skip([")"]) }
  with_checked_ends(range, :check(first, which), last)
}

// "15-17 January (Fri-Sun)".
fn weekdays_after_range(edit cursor: Cursor, range: Phrase) -> Phrase? {
  if not cursor.eat("(") { return none }
  (first, last) = try cursor.eat_weekdays()
  if last is none or not cursor.eat(")") { return none }
  with_checked_ends(range, :check(first, none), last)
}

fn with_checked_ends(range: Phrase, first_check: Step, last: Weekday?) -> Phrase? {
  var start = copy range.chain, end = copy (range.until else range.chain)
  if range.until is none {
    :days_in(first_day, last_day) = try range.chain.steps.last() else return none
    if first_day == last_day { return none }
    at = range.chain.steps.size - 1
    start.steps[at] = :days_in(first_day, first_day)
    end.steps[at] = :days_in(last_day, last_day)
  }

  if start.grain() != :day or end.grain() != :day { return none }
  start.steps.push(first_check)
  if last is some(weekday) { end.steps.push(:check(weekday, none)) }
  Phrase { chain: start, until: end }
}
