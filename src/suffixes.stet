// The words after a phrase that narrow it, check it or join it to the next one.
part of grammar

fn eat_phrase(edit cursor: Cursor) -> Phrase? {
  if cursor.attempt(c => weekdays_and_range(edit c)) is some(range) { return range }
  phrase = try eat_chain_or_range(edit cursor)
  cursor.attempt(c => weekdays_after_range(edit c, phrase)) else phrase
}

// "Friday to Sunday, 15-17 January" or "Friday, January 15-17".
fn weekdays_and_range(edit cursor: Cursor) -> Phrase? {
  if is_repeated_day(cursor) { return none }
  which = cursor.eat_which()
  (first, last) = try cursor.eat_weekdays()
  is_enclosed = cursor.eat("(")
  if not eat_gap(edit cursor) { cursor.skip([","]) }
  if not starts_date(cursor) { return none }

  // One weekday straight before a day is that day's own prefix.
  if last is none and not starts_with_month(cursor) { return none }
  range = try eat_chain_or_range(edit cursor)
  if is_enclosed { cursor.skip([")"]) }
  with_checked_ends(range, :check(first, which), last)
}

// "15-17 January (Fri-Sun)".
fn weekdays_after_range(edit cursor: Cursor, range: Phrase) -> Phrase? {
  if not cursor.eat("(") { return none }
  (first, last) = try cursor.eat_weekdays()
  if last is none or not cursor.eat(")") { return none }
  with_checked_ends(range, :check(first, none), last)
}

fn with_checked_ends(range: Phrase, first_check: Step, last: Weekday?) -> Phrase? {
  var start = copy range.chain, end = copy (range.until else range.chain)
  if range.until is none {
    :days_in(first_day, last_day) = try range.chain.steps.last() else return none
    if first_day == last_day { return none }
    at = range.chain.steps.size - 1
    start.steps[at] = :days_in(first_day, first_day)
    end.steps[at] = :days_in(last_day, last_day)
  }

  if start.grain() != :day or end.grain() != :day { return none }
  start.steps.push(first_check)
  if last is some(weekday) { end.steps.push(:check(weekday, none)) }
  Phrase { chain: start, until: end }
}

fn eat_chain_or_range(edit cursor: Cursor) -> Phrase? {
  is_between = cursor.peek(-1) == "between"
  start = cursor.at
  chain = try eat_chain_and_suffix(edit cursor)
  until = cursor.attempt(c => {
    // "From Monday to Friday" is left as two phrases, since something may have moved between them.
    is_range = c.eat_any(["-", "through", "thru"]) or (is_between and c.eat("and"))
    if is_range { eat_chain_and_suffix(edit c) } else { none }
  })

  // The phrase "Friday (15 January)" ends after its parenthesis.
  marks = cursor.tokens[start..cursor.at]
  if marks.count(token => token.text == "(") > marks.count(token => token.text == ")") {
    cursor.skip([")"])
  }

  last = until else return Phrase { chain }
  Phrase { chain: sharing(chain, last) else dated_by_end(chain, last) else chain, until: last }
}

// The start of "15/3-17/3/2028" is in its end's year, and that of "30 December-2 January 2028" is
// in the year before.
fn dated_by_end(start: Chain, end: Chain) -> Chain? {
  if not start.is_name_alone() { return none }
  match (start.anchor, end.anchor, end.steps.first()) {
    (:month(month, none), :year(named), some(:month_in(later)))
      if Int(month) > Int(later) => Chain {
        anchor: :year(try time.Year.of(named - 1)),
        steps: [Step.month_in(month)] + start.steps,
      }
    (:numeric(left, right, none), :numeric(end_left, end_right, some(named)), _) => {
      dmy_year = try Count.of(if right <= end_right { named } else { named - 1 })
      mdy_year = try Count.of(if left <= end_left { named } else { named - 1 })
      Chain { ..start, anchor: :range_start(left, right, dmy_year, mdy_year) }
    }
    else => none
  }
}

fn eat_chain_and_suffix(edit cursor: Cursor) -> Chain? {
  chain = try eat_chain(edit cursor)
  with_suffix(edit cursor, chain)
}

fn with_suffix(edit cursor: Cursor, take chain: Chain) -> Chain {
  if cursor.attempt(c => narrowing(edit c, chain)) is some(step) { chain.steps.push(step) }
  if cursor.attempt(c => weekday_check(edit c, chain)) is some(step) { chain.steps.push(step) }
  if chain.grain() == :day { skip_end_of_day(edit cursor) }
  chain
}

// The last words of "Friday EOD" or "tomorrow by COB", unless they have a day of their own.
fn skip_end_of_day(edit cursor: Cursor) {
  var words = cursor.ahead(if cursor.peek() is "by" | "at" | "before" { 1 } else { 0 })
  var phrase = words.ahead(0)
  if not eat_end_of_day(edit words) { return }
  _ = eat_chain(edit phrase)
  if phrase.at == words.at { cursor.at = words.at }
}

// "Next week on Friday", "next month, on the 15th", "Tuesday week".
fn narrowing(edit cursor: Cursor, chain: Chain) -> Step? {
  if chain.steps.is_empty() and chain.anchor is :weekday(_, _) and cursor.eat("week") {
    return if ends_noun(cursor) { :slide(Length { least: 1, most: 1, unit: :week }) } else { none }
  }

  grain = chain.grain()
  has_on = cursor.eat("on") or (grain is :week | :month and eat_comma_before_day(edit cursor))
  if grain == :week {
    weekday = try cursor.eat_weekday()
    has_own_date = eat_gap(edit cursor)
      or starts_date(cursor.ahead(if cursor.peek() is "," | "(" { 1 } else { 0 }))
    return if has_own_date { none } else { :weekday_in(weekday) }
  }

  if grain != :month or not has_on { return none }
  :day_of_month(day) = (try day_alone(edit cursor, is_expected: true)).anchor else return none
  :days_in(day, day)
}

// "Tomorrow (Thursday)", "2027-01-07 Thu", or "7 January, Thursday" at the end of a sentence.
fn weekday_check(edit cursor: Cursor, chain: Chain) -> Step? {
  if chain.grain() != :day { return none }
  if cursor.eat("(") {
    cursor.skip(["a"])
    weekday = try cursor.eat_weekday()
    _ = cursor.eat_weekday_stop()
    return if cursor.eat(")") { :check(weekday, none) } else { none }
  }

  is_date =
    chain.anchor is :iso(_, _, _) | :numeric(_, _, _) or chain.steps.last() is some(:days_in(_, _))
  has_comma = cursor.eat(",")
  weekday = try cursor.eat_weekday()
  is_last = cursor.peek() is "." | ":" | "—" | ")"
  if is_date and (is_last or not (has_comma or starts_date(cursor))) {
    :check(weekday, none)
  } else {
    none
  }
}

// In "Monday or Tuesday next week" and in "next week on Monday or Tuesday", both days are next
// week.
fn share_along_lists(edit all: [Found], tokens: [Token]) {
  claim every at, found in all {
    found.start == (old all)[at].start and found.end == (old all)[at].end
  }

  for i in reverse 1..all.size {
    if is_list(all[i - 1], all[i], tokens)
        and sharing(all[i - 1].phrase.chain, all[i].phrase.chain) is some(chain)
        and not has_period_between(all[i - 1], all[i], tokens) {
      all[i - 1].phrase.chain = chain
    }
  }

  for i in 1..all.size {
    if is_list(all[i - 1], all[i], tokens)
        and in_same_week(all[i - 1], all[i].phrase.chain, tokens) is some(chain) {
      all[i].phrase.chain = chain
    }
  }
}

fn is_list(first: Found, second: Found, tokens: [Token]) -> Bool {
  between = tokens[first.end..second.start].map(token => token.text)
  first.phrase.until is none
    and between is ["and" | "or" | "to" | "until" | "," | "/" | "—"] | [",", "and" | "or"]
}

// In "Thursday or next week, on Friday", the week is only the Friday's.
fn has_period_between(first: Found, second: Found, tokens: [Token]) -> Bool {
  var cursor = Cursor { tokens, at: second.start }
  first.phrase.chain.anchor is :weekday(_, _) | :day_of_month(_)
    and eat_chain(edit cursor)?.grain() is some(:week | :month)
}

// Puts a weekday that's alone in the week of the one before it. That's only done if the week was
// written first, since in "Monday next week or Friday" the Friday may be this week's.
fn in_same_week(first: Found, second: Chain, tokens: [Token]) -> Chain? {
  :weekday(day, none) = second.anchor else return none
  :weekday_in(earlier) = try first.phrase.chain.steps.last() else return none
  var last_word = Cursor { tokens, at: first.end - 1 }
  if not second.steps.is_empty() or last_word.eat_weekday() != earlier { return none }
  var chain = copy first.phrase.chain
  chain.steps[chain.steps.size - 1] = :weekday_in(day)
  chain
}

// Puts a name that's alone in the week, month or year of the phrase after it. That's only done if
// it comes earlier there, since in "Friday or Monday next week" the Friday may be this week's.
fn sharing(first: Chain, second: Chain) -> Chain? {
  for at, step in reverse second.steps {
    own: Step = match (first.anchor, step) {
      (:weekday(day, none), :weekday_in(later)) if Int(day) < Int(later) => :weekday_in(day)
      (:day_of_month(day), :days_in(later, _)) if day < later => :days_in(day, day)
      (:month(month, none), :month_in(later)) if Int(month) <= Int(later) => :month_in(month)
      (:quarter(quarter), :quarter_in(later)) if quarter < later => :quarter_in(quarter)
      (_, :days_in(_, _) | :check(_, _) | :part(_)) => continue
      else => return none
    }

    return Chain { anchor: second.anchor, steps: second.steps[..at] + [own] + first.steps }
  }

  none
}
