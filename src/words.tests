import ./tokens

// What a rule finds at the start of a line, and how many tokens it reads.
fn eaten<T: Plain>(line: Str, rule: fn(edit Cursor) -> T?) -> (T?, Int) {
  all = tokens.split(line, 0)
  var cursor = Cursor { tokens: all, at: 0 }
  found = rule(edit cursor)
  (found, cursor.at)
}

test "names may be short, but not ordinary words" {
  expect eaten("Thurs", c => c.eat_weekday()) == (:thursday, 1)
  expect eaten("sat down", c => c.eat_weekday()) == (none, 0)
  expect eaten("Sept. 3", c => c.eat_month()) == (:september, 2)
  expect eaten("Sept. We", c => c.eat_month()) == (:september, 1)
  expect eaten("may be", c => c.eat_month()) == (none, 0)
}

test "ordinals and quarters" {
  expect eaten("twenty-first", c => c.eat_ordinal()) == (21, 3)
  expect eaten("twenty people", c => c.eat_ordinal()) == (none, 0)
  expect eaten("Q3", c => c.eat_quarter()) == (3, 1)
  expect eaten("the fifth quarter", c => c.eat_quarter()) == (none, 0)
}

test "lengths" {
  expect eaten("forty-five business days", c => c.eat_length())
    == (Length { least: 45, most: 45, unit: :working_day }, 5)
  expect eaten("a few days", c => c.eat_length()) == (Length { least: 2, most: 5, unit: :day }, 3)
  expect eaten("2-3 weeks", c => c.eat_length()) == (Length { least: 2, most: 3, unit: :week }, 4)
  expect eaten("a day or two", c => c.eat_length()) == (Length { least: 1, most: 2, unit: :day }, 4)
  expect eaten(each("several days", "3-2 days", "two people"), c => c.eat_length()) == (none, 0)
}
