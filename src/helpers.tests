// What the tests of several modules share.
import ./tokens
import ./words { Cursor }

// What a rule finds at the start of a line, and how many tokens it reads.
pub fn eaten<T: Plain>(line: Str, rule: fn(edit Cursor) -> T?) -> (T?, Int) {
  all = tokens.split(line, 0)
  var cursor = Cursor { tokens: all, at: 0 }
  found = rule(edit cursor)
  (found, cursor.at)
}
