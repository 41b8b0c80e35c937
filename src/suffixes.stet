// The words after a phrase that narrow it or check it.
part of grammar

fn eat_chain_and_suffix(edit cursor: Cursor) -> Chain? {
  chain = try eat_chain(edit cursor)
  with_suffix(edit cursor, chain)
}

fn with_suffix(edit cursor: Cursor, take chain: Chain) -> Chain {
  if cursor.attempt(c => narrowing(edit c, chain)) is some(step) { chain.steps.push(step) }
  if cursor.attempt(c => weekday_check(edit c, chain)) is some(step) { chain.steps.push(step) }
  if chain.grain() == :day { skip_end_of_day(edit cursor) }
  chain
}

// The last words of "Friday EOD" or "tomorrow by COB", unless they have a day of their own.
fn skip_end_of_day(edit cursor: Cursor) {
  var words = cursor.ahead(if cursor.peek() is "by" | "at" | "before" { 1 } else { 0 })
  var phrase = words.ahead(0)
  if not eat_end_of_day(edit words) { return }
  _ = eat_chain(edit phrase)
  if phrase.at == words.at { cursor.at = words.at }
}

// "Next week on Friday", "next month, on the 15th", "Tuesday week".
fn narrowing(edit cursor: Cursor, chain: Chain) -> Step? {
  if chain.steps.is_empty() and chain.anchor is :weekday(_, _) and cursor.eat("week") {
    return if ends_noun(cursor) { :slide(Length { least: 1, most: 1, unit: :week }) } else { none }
  }

  grain = chain.grain()
  has_on = cursor.eat("on") or (grain is :week | :month and eat_comma_before_day(edit cursor))
  if grain == :week {
    weekday = try cursor.eat_weekday()
    has_own_date = eat_gap(edit cursor)
      or starts_date(cursor.ahead(if cursor.peek() is "," | "(" { 1 } else { 0 }))
    return if has_own_date { none } else { :weekday_in(weekday) }
  }

  if grain != :month or not has_on { return none }
  :day_of_month(day) = (try day_alone(edit cursor, is_expected: true)).anchor else return none
  :days_in(day, day)
}

// "Tomorrow (Thursday)", "2027-01-07 Thu", or "7 January, Thursday" at the end of a sentence.
fn weekday_check(edit cursor: Cursor, chain: Chain) -> Step? {
  if chain.grain() != :day { return none }
  if cursor.eat("(") {
    cursor.skip(["a"])
    weekday = try cursor.eat_weekday()
    _ = cursor.eat_weekday_stop()
    return if cursor.eat(")") { :check(weekday, none) } else { none }
  }

  is_date =
    chain.anchor is :iso(_, _, _) | :numeric(_, _, _) or chain.steps.last() is some(:days_in(_, _))
  has_comma = cursor.eat(",")
  weekday = try cursor.eat_weekday()
  is_last = cursor.peek() is "." | ":" | "—" | ")"
  if is_date and (is_last or not (has_comma or starts_date(cursor))) {
    :check(weekday, none)
  } else {
    none
  }
}
