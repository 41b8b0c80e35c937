// Notices that a phrase is only where a length of time is counted from, as in "48 hours before
// Friday". PHRASES.md gives the rule for users.
import ./calendar { Weekday }
import ./readings { Role }
import ./tokens { Token }
import ./words { Cursor }

// The most tokens that the rule looks at, as in "every week-and-a-half prior-to".
pub const reach = 12

const links: [Str; 6] = ["from", "after", "before", "following", "prior to", "ahead of"]

// `before` is the words that come before a phrase, and after any other phrase.
pub fn role(before: [Token]) -> Role {
  for at in max(before.size - reach, 0)..before.size {
    if is_length_to_end(Cursor { tokens: before, at }) { return :starting_point }
  }

  :whole
}

// Whether all that's left is a word of time and a link, such as "week or so after".
fn is_length_to_end(start: Cursor) -> Bool {
  if not is_word_of_time(start.peek()) or start.peek(-1) is "every" | "each" { return false }
  var cursor = start.ahead(1)
  cursor.skip(["-"])
  cursor.skip(["and a half", "or so"])
  cursor.skip(["-"])
  cursor.eat_any(links) and cursor.at == cursor.tokens.size
}

fn is_word_of_time(word: Str) -> Bool {
  plural_of = word.strip_suffix("s")
  (plural_of else word) is "minute" | "hour" | "day" | "night" | "morning" | "afternoon" | "evening"
      | "week" | "wk" | "weekend" | "fortnight" | "month" | "quarter" | "year" | "sprint"
    or (plural_of is some(name) and Weekday.from_name(name) is not none)
}

// Whether a line parts the words above it from those below: it's blank, or it starts a sentence
// such as "After Friday we ship". A bullet needs no test, since its mark comes between the words.
pub fn breaks_off(line: [Token]) -> Bool {
  var cursor = Cursor { tokens: line, at: 0 }
  line.is_empty() or (cursor.is_capitalized() and cursor.eat_any(links))
}
