// In "# Week of 13 January 2027", the words before the date are only a title, as "Week ending" is.
// Elsewhere they make one phrase with the date, so a heading is read with the last of them blanked.
part of headings

// Such words only change which date a heading has, or make one of a line that was none. A line
// that's a heading as it's written, as "# Week of 11-15 January 2027" is, keeps its own grounds.
fn Stoppers.recognize_with_weeks(self, line: Candidate) -> Recognized? {
  claim if result is some(found) {
    line.words.size > 0 and found.heading.start == line.words[0].start
  }

  as_written = @recognize(line)
  words = with_first_date_apart(line.words) else return as_written
  week = @recognize(Candidate.new(words, line.above, line.below)) else return as_written
  found = as_written else return Recognized { ..week, grounds: :week }
  is_dated_below = found.heading.date_at > line.words[line.words.size - 1].start
  if is_dated_below { found } else { Recognized { ..found, heading: week.heading } }
}

// Returns none unless such words are joined to the line's first date.
fn with_first_date_apart(line: [Token]) -> List<Token>? {
  if not line.any(token => token.text is "week" | "eod") { return none }
  all_apart = blanked(line, at => joins_date(line, at))
  date_at = line[(try calendar_dates(all_apart, is_strict: false).first()).start].start
  if joiner_before(line, date_at) is none { none } else { with_date_apart(line, date_at) }
}

// A heading's line, in which no such words are joined to the date that starts at byte `date_at`.
pub fn with_date_apart(line: [Token], date_at: Int) -> List<Token> {
  joiner = joiner_before(line, date_at)
  blanked(line, at => at == joiner)
}

fn joiner_before(line: [Token], date_at: Int) -> Int? {
  date = try line.find_where(token => token.start == date_at)
  at = if line.get(date - 1)?.text is some("on") { date - 2 } else { date - 1 }
  if joins_date(line, at) { at } else { none }
}

fn joins_date(line: [Token], at: Int) -> Bool {
  cursor = Cursor { tokens: line, at }
  follows_week = cursor.peek(if cursor.peek(-1) == "-" { -2 } else { -1 }) == "week"
  cursor.peek() == "eod" or (follows_week and cursor.peek() is "of" | "commencing" | "beginning")
}

fn blanked(line: [Token], is_blank: fn(Int) -> Bool) -> List<Token> {
  List.filled_by(line.size, at => if is_blank(at) {
    Token { ..line[at], text: "" }
  } else {
    line[at]
  })
}
