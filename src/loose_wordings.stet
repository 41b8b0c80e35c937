// The wordings that a strict cursor doesn't read. This file has them all, and nothing else in the
// grammar looks at `is_strict`.
//
// Each of them changes where a date begins or ends, and that decides whether a line is a heading.
// In "Sync Thursday - 14 January 2027", the dash has to end the title, so a line is first tried as
// a heading with a strict cursor. Any phrase that gets a bracket is read with all of these:
// - a dash or a time between a weekday and its date: "Thursday - 15 January"
// - a comma between a week or a month and its day: "next week, on Friday"
// - two numbers with "or", "and" or a spaced dash: "on 16 or 17 March", "in 2 - 3 weeks"
// - "to" between days that follow their month: "March 15 to 17"
// - a year of two digits after hyphens: "15-Mar-28"
// - a time that would otherwise be a year: "15 March 1400 hrs"
part of grammar

// The dash of "Thursday - 15 January", or the "at 3pm," of "Thursday at 3pm, 15 January". It's only
// read if a date follows.
fn eat_gap(edit cursor: Cursor) -> Bool {
  if cursor.is_strict { return false }
  var rest = cursor.ahead(0)
  if not rest.eat("—") {
    rest.skip(["at"])
    if not rest.eat_time() { return false }
    rest.skip([","])
    rest.skip(["on"])
  }

  if not starts_date(rest) or (rest.peek(-1) != "on" and describes_noun(rest)) { return false }
  cursor.at = rest.at
  true
}

// The ", on" of "next week, on Friday". In "this week, on Friday next week", the comma ends a
// phrase.
fn eat_comma_before_day(edit cursor: Cursor) -> Bool {
  if cursor.is_strict or cursor.peek() != "," or cursor.peek(1) != "on" { return false }
  var rest = cursor.ahead(2)
  eat_chain(edit rest) is some(day) and day.steps.is_empty() and cursor.eat(", on")
}

// Whether a number here can pair with a later one across a dash, or across the "or" of "on 16 or 17
// March". Elsewhere it may belong to the word before it, as in "Sprint 3 - 17 March".
fn can_start_pair(cursor: Cursor) -> Bool {
  not cursor.is_strict
    and (cursor.peek(-1) is "on" | "by" | "from" | "for" | "in" | "within"
      or (cursor.peek(-1) == ":" and cursor.ahead(-2).kind() == :word))
}

// The days of "March 15 to 17", but not of "March 15 to 17 April" or "March 15 to 20 customers".
fn is_day_to_day(cursor: Cursor) -> Bool {
  var rest = cursor.ahead(0)
  not cursor.is_strict
    and eat_day(edit rest) is not none
    and rest.eat("to")
    and eat_day(edit rest) is not none
    and (ends_noun(rest) or is_likely_year(rest))
}

// The 28 of "15-Mar-28", but not of "15-Mar-28-Mar".
fn ends_hyphenated_date(cursor: Cursor) -> Bool {
  not cursor.is_strict
    and cursor.peek(-1) == "-"
    and cursor.peek(-3) == "-"
    and cursor.ahead(-4).sees(c => eat_day(edit c))
    and not cursor.sees(c => days_of(edit c))
}

// The "1400 hrs" of "15 March 1400 hrs".
fn is_time_in_hrs(cursor: Cursor) -> Bool {
  not cursor.is_strict and cursor.peek().size == 4 and cursor.peek(1) == "hrs"
}
