// Reads lengths of time, such as "two weeks and three days".
part of grammar

fn eat_unit(edit cursor: Cursor) -> Unit? {
  kind = cursor.peek()
  words = if kind is "working" | "business" | "calendar" { 2 } else { 1 }
  name = cursor.peek(words - 1).trim_suffix("s")
  unit = match (kind, name) {
    ("working" | "business", "day") | (_, "workday" | "weekday") => Unit.working_day
    ("working" | "business", _) => return none
    else => try Unit.from_name(name)
  }

  cursor.at += words
  unit
}

// "A week", "ten working days", "2-3 months" or "a day or two".
fn eat_length(edit cursor: Cursor) -> Length? {
  cursor.attempt(c => {
    if c.eat("a few") {
      return Length { least: 2, most: 5, unit: try eat_unit(edit c) }
    }

    start = c.ahead(0)
    least = try c.eat_count()
    has_most = c.eat_any(["-", "to", "or"]) or (can_start_pair(start) and c.eat("—"))
    var most = if has_most { try c.eat_count() } else { least }
    unit = try eat_unit(edit c)
    if most == 1 and c.eat("or two") { most = 2 }
    if least <= most { Length { least, most, unit } } else { none }
  })
}

// "Two weeks", or "two weeks and three days".
fn eat_lengths(edit cursor: Cursor) -> List<Length>? {
  first = try eat_length(edit cursor)
  second = cursor.attempt(c => if c.eat("and") { eat_length(edit c) } else { none })
  if second is some(extra) and Int(extra.unit) < Int(first.unit) { return [first, extra] }
  if second is not none or cursor.eat("and a half") { none } else { [first] }
}

// The lengths after "within". In "within 3 days and a week later", the week isn't one of them.
fn eat_limit(edit cursor: Cursor) -> List<Length>? {
  if cursor.attempt(c => eat_lengths(edit c)) is some(lengths) { return lengths }
  first = try eat_length(edit cursor)
  if cursor.eat("and a half") { none } else { [first] }
}
