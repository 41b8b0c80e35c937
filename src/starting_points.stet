// Decides that a phrase is only where something is counted from. PHRASES.md gives the rules for
// users. There are three kinds of starting point:
// - after a length that wasn't read, as in "48 hours before Friday"
// - after a rate, as in "$500 a month from 1 March"
// - an event's period, as in "two days before next month's launch"
//
// The last two have words that the grammar would otherwise count, so it has to notice them itself,
// in rates.stet and events.stet.
import ./calendar { Weekday }
import ./grammar { Found }
import ./readings { Role }
import ./tokens { Token }
import ./words { Cursor }

// The most tokens that a length and its link can have, as in "every week-and-a-half prior-to".
const reach = 12

const links: [Str; 6] = ["from", "after", "before", "following", "prior to", "ahead of"]

// The latest words that are in no phrase.
pub type Unread { words: List<Token> = [] }

pub fn Unread.new() -> Unread { Unread {} }

pub fn Unread.add(edit self, words: [Token]) {
  @words.extend(words.last_items(reach))
  @words.remove_range(0, max(@words.size - reach, 0))
}

pub fn Unread.clear(edit self) { @words.clear() }

// The role of a phrase that comes straight after the unread words.
pub fn role(unread: Unread, found: Found) -> Role {
  if found.uncounted is some(:rate | :event) or unread.ends_in_length() {
    :starting_point
  } else {
    :whole
  }
}

fn Unread.ends_in_length(self) -> Bool {
  for at in 0..@words.size {
    if is_length_to_end(Cursor { tokens: @words, at }) { return true }
  }

  false
}

// Whether all that's left is a word of time and a link, such as "week or so after".
fn is_length_to_end(start: Cursor) -> Bool {
  if not is_word_of_time(start.peek()) or start.peek(-1) is "every" | "each" { return false }
  var cursor = start.ahead(1)
  cursor.skip(["-"])
  cursor.skip(["and a half", "or so"])
  cursor.skip(["-"])
  cursor.eat_any(links) and cursor.at == cursor.tokens.size
}

fn is_word_of_time(word: Str) -> Bool {
  plural_of = word.strip_suffix("s")
  (plural_of else word) is "minute" | "hour" | "day" | "night" | "morning" | "afternoon" | "evening"
      | "week" | "wk" | "weekend" | "fortnight" | "month" | "quarter" | "year" | "sprint"
    or (plural_of is some(name) and Weekday.from_name(name) is not none)
}

// Whether a line parts the words above it from those below: it's blank, or it starts a sentence
// such as "After Friday we ship". A bullet needs no test, since its mark comes between the words.
pub fn breaks_off(line: [Token]) -> Bool {
  var cursor = Cursor { tokens: line, at: 0 }
  line.is_empty() or (cursor.is_capitalized() and cursor.eat_any(links))
}
