// What the words around a phrase say about whether it's a date at all.
part of grammar

// A phrase can't start in the middle of a word or a number, or as a frequency or a repeated day.
fn can_start_phrase(cursor: Cursor) -> Bool {
  before = cursor.peek(-1)
  if before is "every" | "each" | "any" | "per" {
    // "$5 each tomorrow" doesn't repeat.
    return cursor.peek() is "today" | "tonight" | "tomorrow" | "yesterday" | "this" | "next" | "in"
      | "within"
  }

  not cursor.is_inside_number() and not is_frequency(cursor)
}

// Whether the word before is one that a date often follows.
fn follows_date_word(cursor: Cursor) -> Bool {
  cursor.peek(if cursor.peek(-1) == ":" { -2 } else { -1 }) is "on" | "by" | "due" | "deadline"
    | "until" | "till" | "before" | "after" | "since" | "from" | "to" | "through" | "for"
    | "between"
}

// Whether a month's or a weekday's name is one of a pair: "Mon-Fri", or "in March or April".
fn is_paired(cursor: Cursor) -> Bool {
  (cursor.peek(1) is "-" | "/" and is_name(cursor.ahead(2)))
    or (cursor.peek(-1) is "-" | "/" and is_name(cursor.ahead(-2)))
    or (cursor.peek(-1) is "and" | "or"
      and is_name(cursor.ahead(-2))
      and (follows_date_word(cursor.ahead(-2)) or cursor.peek(-3) is "in" | "during"))
}

fn is_name(cursor: Cursor) -> Bool {
  cursor.sees(c => c.eat_month()) or cursor.sees(c => c.eat_weekday())
}

// "Every Monday", "the following Friday", "Black Friday".
fn is_some_other_day(cursor: Cursor) -> Bool {
  cursor.ahead(-1).sees(c => c.eat_ordinal())
    or cursor.peek(-1) is "a" | "that" | "following" | "previous" | "same" | "last" | "black"
      | "good" | "cyber" | "easter"
    or is_repeated_day(cursor)
}

// Either day of "every Monday and Thursday".
fn is_repeated_day(cursor: Cursor) -> Bool {
  var earlier = cursor.ahead(-1)

  // A list of weekdays has at most seven, with a word or two between each pair.
  for _ in 0..20 {
    if earlier.peek() is "every" | "each" | "other" | "alternate" { return true }
    if earlier.peek() is not "and" | "or" | "," | "/" | "-" | "to"
        and not earlier.sees(c => c.eat_weekday()) {
      break
    }

    earlier.at -= 1
  }

  false
}

// After "Saturday and Sunday", the days "16 and 17" are a range.
fn follows_days_in_a_row(cursor: Cursor) -> Bool {
  var earlier = cursor.ahead(if cursor.peek(-1) is "," | "(" { -4 } else { -3 })
  earlier.peek(1) == "and"
    and earlier.eat_weekdays() is some((first, some(second)))
    and Int(second) == (Int(first) + 1) % 7
}

// The last words of "Friday of the following week" or "15 March of each year".
fn is_of_undated_period(cursor: Cursor) -> Bool {
  var rest = cursor.ahead(0)
  rest.eat("of")
    and rest.eat_any(["each", "every", "that", "the following", "the previous", "the same"])
    and rest.eat_period() is not none
}

// The last words of "Friday of launch week" or "Friday of the go-live week".
fn is_of_unknown_week(cursor: Cursor) -> Bool {
  var rest = cursor.ahead(0)
  if not rest.eat("of") { return false }
  var known = rest.ahead(0)
  _ = eat_anchor(edit known, none)
  for _ in 0..2 {
    if not rest.eat_word() { return false }
    if rest.eat("week") { return known.at < rest.at }
  }

  false
}

// "In two weeks from launch" isn't counted from the note.
fn has_own_start(cursor: Cursor) -> Bool { cursor.peek() is "of" | "from" | "after" | "before" }

// Whether the next word makes a quantity of the number before it, as in "March 5 people".
fn measures_something(cursor: Cursor) -> Bool {
  cursor.peek().trim_suffix("s") is "%" | "percent" | "am" | "pm" | "minute" | "hour" | "day"
    | "week" | "month" | "year" | "people" | "user" | "time" | "inch"
}

// Whether the next word is one that an ordinal or a fraction often has, as in "the 3rd floor".
fn counts_something(cursor: Cursor) -> Bool {
  if cursor.peek() == "-" and cursor.peek(1).get(0) is some('a'..='z') { return true }
  measures_something(cursor)
    or cursor.peek().trim_suffix("s") is "of" | "percentile" | "century" | "attempt" | "try"
      | "round" | "place" | "floor" | "street" | "avenue" | "anniversary" | "birthday" | "edition"
      | "draft" | "version" | "item" | "line" | "page" | "row" | "party" | "sprint" | "release"
      | "meeting" | "review" | "support"
}

// Whether what comes next can't be the noun that an ordinal describes.
fn ends_noun(cursor: Cursor) -> Bool {
  if cursor.kind() == :mark { return not counts_something(cursor) }
  cursor.peek() is "and" | "or" | "but" | "so" | "if" | "when" | "then" | "because" | "unless"
    | "as" | "at" | "in" | "to" | "through" | "for" | "with" | "instead" | "is" | "was" | "will"
    | "works" | "i" | "we" | "they" | "the"
}

// Whether a day with no month's name or year could as well be the "2nd" of "2nd interview", or the
// "3/4" of "3/4 done".
fn describes_noun(cursor: Cursor) -> Bool {
  if cursor.kind() is :figures(:numeric(_, _, none)) { return not ends_noun(cursor.ahead(1)) }
  var rest = cursor.ahead(0)
  rest.skip(["the"])
  rest.eat_ordinal() is not none and not ends_noun(rest) and not cursor.sees(c => days_of(edit c))
}
