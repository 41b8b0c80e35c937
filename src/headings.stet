// Decides which lines begin a note. README.md gives the rules for users.
import ./grammar { Found }
import ./phrases { Phrase }
import ./tokens { Token }

pub type Style =
  | markdown(level: Int)  // ## Standup, 6 January 2027
  | labeled               // Date: 2027-01-06
  | plain                 // 2027-01-06 Standup

pub data Heading { date: Found, style: Style }

// What comes before a line: nothing or a blank line, a finished line, or one such as "Ship it by".
pub type Above = gap | text | lead_in

// `current` is the style of the latest heading, if there has been one.
pub fn read(line: [Token], above: Above, current: Style?) -> Heading? {
  if not line.any(token => token.text.bytes.any(byte => byte.is_digit())) { return none }
  date = try grammar.find(line).first_where(found => is_calendar_date(found.phrase))
  style = try style_of(line, date, above, current)
  Heading { date, style }
}

fn style_of(line: [Token], date: Found, above: Above, current: Style?) -> Style? {
  before = line[..date.start]
  is_first = before.all(token => token.kind == :mark)
  level = line.find_where(token => token.text != "#") else line.size
  if level > 0 {
    // Under "# 2027-01-06", the line "## Launch on 15 March 2027" belongs to the same note.
    is_subheading = match current {
      some(:markdown(outer)) => level > outer
      some(_) => level > 1
      none => false
    }

    return if is_subheading and not (is_first and has_year(date.phrase)) {
      none
    } else {
      :markdown(level)
    }
  }

  if before.map(token => token.text) is ["date", ":"] | ["date", ":", "\""] { return :labeled }
  is_item = before is [bullet] and bullet.text is "—" | "*" | "+" | "•" | "|" | ">"
  if not is_first or is_item or above == :lead_in or line[line.size - 1].text == "." { return none }

  after = line[date.end..]
  is_alone = after.all(token => token.kind == :mark)
  if is_alone and has_year(date.phrase) { return :plain }

  // Anything less clear is only a heading in a file that has no clearer ones.
  is_sentence = not is_alone
    and after[0].kind == :word
    and not after[0].is_capitalized
    and after[0].text.bytes.all(byte => byte.is_letter())
  is_likely = is_alone or (has_year(date.phrase) and not is_sentence)
  if is_likely and above == :gap and current is none | some(:plain) { :plain } else { none }
}

// A date with no year still begins a note. That note has no date, which is better than having the
// date of the one before it. A range of dates counts as its first.
fn is_calendar_date(phrase: Phrase) -> Bool {
  steps = phrase.chain.steps.filter(step => step is not :check(_, _))
  match phrase.chain.anchor {
    :iso(_, _, _) | :numeric(_, _, _) => steps.is_empty()
    :year(_) => steps is [:month_in(_), :days_in(_, _)]
    :month(_, none) => steps is [:days_in(_, _)]
    else => false
  }
}

fn has_year(date: Phrase) -> Bool { not date.chain.anchor.is_floating() }
