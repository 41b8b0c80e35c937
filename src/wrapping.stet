// Tells a line that was wrapped in the middle of a sentence from one that stands by itself.
import ./bullets
import ./tokens { Token }
import ./words { Cursor }

// A line that's this long may have been wrapped in the middle of a phrase.
const wrapped_line_bytes = 50

// Whether a line that ends in this word has to go on below.
pub fn is_unfinished(last: Token) -> Bool {
  not last.is_capitalized
    and last.text is "a" | "the" | "of" | "from" | "after" | "before" | "next" | "last" | "this"
      | "in" | "on" | "by" | "to" | "and" | "or" | "until" | "within" | "due"
}

// Whether a line carries on from the passage above it, or is an item of its own. The last line
// of the passage had `above_size` bytes.
pub fn runs_on(passage: [Token], above_size: Int, line: [Token]) -> Bool {
  (some(last), some(first)) = (passage.last(), line.first()) else return false
  if passage[0].text == "#" or first.kind == :mark { return false }
  if is_unfinished(last) { return true }
  if bullets.is_numbered_item(line) { return false }
  if first.text is "from" | "after" | "before" | "of" | "ago" and not first.is_capitalized {
    return true
  }

  cursor = Cursor { tokens: line, at: 0 }
  is_name = cursor.sees(c => c.eat_month())
    or cursor.sees(c => c.eat_weekday())
    or cursor.sees(c => c.eat_quarter())
  above_size >= wrapped_line_bytes and (is_name or not first.is_capitalized)
}
