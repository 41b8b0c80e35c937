// In "# Week of 13 January 2027", the words before the date are only a title, as "Week ending" is.
// Elsewhere they make one phrase with the date, so a heading is read with the last of them blanked.
part of headings

// The heading that a line would be if such words weren't joined to its first date.
fn Outline.week_heading(self, line: [Token], above: Above, below: [Line]) -> Heading? {
  claim if result is some(heading) { line.size > 0 and heading.start == line[0].start }

  if not line.any(token => token.text is "week" | "eod") { return none }
  all_apart = blanked(line, at => joins_date(line, at))
  date_at = line[(try calendar_dates(all_apart, is_strict: false).first()).start].start
  if joiner_before(line, date_at) is none { return none }
  (try @match_line(with_date_apart(line, date_at), above, below)).heading
}

// A heading's line, in which no such words are joined to the date that starts at byte `date_at`.
pub fn with_date_apart(line: [Token], date_at: Int) -> List<Token> {
  joiner = joiner_before(line, date_at)
  blanked(line, at => at == joiner)
}

fn joiner_before(line: [Token], date_at: Int) -> Int? {
  date = try line.find_where(token => token.start == date_at)
  at = if line.get(date - 1)?.text is some("on") { date - 2 } else { date - 1 }
  if joins_date(line, at) { at } else { none }
}

fn joins_date(line: [Token], at: Int) -> Bool {
  cursor = Cursor { tokens: line, at }
  follows_week = cursor.peek(if cursor.peek(-1) == "-" { -2 } else { -1 }) == "week"
  cursor.peek() == "eod" or (follows_week and cursor.peek() is "of" | "commencing" | "beginning")
}

fn blanked(line: [Token], is_blank: fn(Int) -> Bool) -> List<Token> {
  List.filled_by(line.size, at => if is_blank(at) {
    Token { ..line[at], text: "" }
  } else {
    line[at]
  })
}
