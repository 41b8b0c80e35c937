// The starting points that follow a length. rates.tests and events.tests have the other two kinds.
import ./agenda { Query }
import ./annotate { annotate }
import ./calendar
import ./conventions { Conventions }
import ./helpers { annotated, expect_annotated }
import ./listing

test "a phrase after a length that wasn't read is only a starting point" {
  expect_annotated("""
    # 2027-01-06
    We will file 48 hours before next Tuesday [= Tue 2027-01-12 (! starting point only)].
    We will pay two and a half weeks from Friday [= Fri 2027-01-08 (! starting point only)].
    We will ship two sprints after next Friday [= Fri 2027-01-08 or Fri 2027-01-15 (! starting point only)].
    We will call a week or so after Thursday the 15th [= Fri 2027-01-15 (! not a Thursday) (! starting point only)].
    We will meet two Fridays from today [= Wed 2027-01-06 (! starting point only)].
    We will pack the night before 30 February [= ! no such date].

    """)
}

test "a phrase that's read whole, or follows a repeat or another phrase, isn't a starting point" {
  expect_annotated("""
    # 2027-01-06
    We will pay two weeks prior to 15 March [= Mon 2027-03-01].
    We will report every week from Monday [= Mon 2027-01-11].
    We will rehearse this afternoon [= Wed 2027-01-06] before Friday [= Fri 2027-01-08].
    We will decide after Friday [= Fri 2027-01-08].

    """)
}

test "a length doesn't reach into another paragraph, item, sentence or title" {
  words = each(
    "It took 3 days\n\nafter",
    "It took 3 days\nAfter",
    "It takes 3 days. After",
    "- 3 days\n- after",
    "1. 3 days\n2. after",
    "## 3 days\nafter",
    "# 2027-01-06, 3 days\nafter",
  )
  expect_annotated("# 2027-01-06\n{words} 15 March 2027 [= Mon 2027-03-15].")
}

test "only the phrase straight after a length is a starting point" {
  friday = "Friday [= Fri 2027-01-08 (! starting point only)]"
  expect_annotated(
    "# 2027-01-06\n> **48 HOURS**\n> prior to *{friday}*, or today [= Wed 2027-01-06]"
  )
  expect_annotated(
    "# 2027-01-06\nIn a week [= Wed 2027-01-13] or so after Friday [= Fri 2027-01-08]"
  )
}

test "a length makes only one starting point, even if another phrase comes straight after" {
  expect_annotated(
    "# 2027-01-06\n48 hours before tomorrow [= Thu 2027-01-07 (! starting point only)] EOM [= Sun 2027-01-31]"
  )
}

test "a date after \"following\" and its weekday is a starting point" {
  date = each("Friday the 15th", "Friday, 15 January")
  expect_annotated(
    "# 2027-01-06\n48 hours following {date} [= Fri 2027-01-15 (! starting point only)]"
  )
}

test "the \"next\" of \"next Friday\" isn't read as part of the week after next" {
  expect_annotated(
    "# 2027-01-06\n{each("1.5", "half a")} week after next Friday [= Fri 2027-01-08 or Fri 2027-01-15 (! starting point only)]"
  )
}

test "any period can be counted from any \"next\" or \"last\"" {
  period = each("week", "weekend", "month", "quarter", "year")
  start = "{each("after next", "before last")} {each("Friday", "week", "March")}"
  line = annotated("half a {period} {start}")
  expect line.contains("{start} [= ") and line.ends_with(" (! starting point only)]")
}

test "a heading's date can be a starting point" {
  expect_annotated(
    "# The night before 6 Jan 2027 [= Wed 2027-01-06 (! starting point only)]\ntoday [= Wed 2027-01-06]"
  )
}

// The next test draws the words before a phrase, and expects a warning in both outputs just when
// they make it a starting point. Its tables are written from PHRASES.md.

// None of these makes a length that can be read.
table Amount | text: Str        | counts: Bool {
  several    | "several"        | true
  decimal    | "1.5"            | true
  half       | "two and a half" | true
  every      | "every"          | false
  each       | "each"           | false
}

const times: [Str] = [
  "minute", "minutes", "hour", "hours", "day", "days", "night", "nights", "morning", "mornings",
  "afternoon", "afternoons", "evening", "evenings", "week", "weeks", "wk", "wks", "weekend",
  "weekends", "fortnight", "fortnights", "month", "months", "quarter", "quarters", "year", "years",
  "sprint", "Sprints", "Mondays", "Tuesdays", "Wednesdays", "Thursdays", "Fridays", "Saturdays",
  "Sundays",
]

const others: [Str] = ["boxes", "seconds", "weekdays", "weekly", "hourss"]

type TimeNumber = Int where 0 <= it < times.size
type OtherNumber = Int where 0 <= it < others.size

table Bracketed | text: Str {
  afternoon     | "this afternoon"
  night         | "last night"
  week          | "next week"
}

type Subject = time(Amount, TimeNumber) | other(Amount, OtherNumber) | bracketed(Bracketed)

fn Subject.text(self) -> Text {
  match self {
    :time(amount, number) => "{amount.text} {times[number]}"
    :other(amount, number) => "{amount.text} {others[number]}"
    :bracketed(phrase) => phrase.text
  }
}

table Tail | text: Str     | counts: Bool {
  nothing  | ""            | true
  half     | " and a half" | true
  joined   | "-and-a-half" | true
  or_so    | " or so"      | true
  comma    | ","           | false
  late     | " late"       | false
}

table Link  | text: Str   | counts: Bool {
  from      | "from"      | true
  after     | "after"     | true
  before    | "before"    | true
  following | "following" | true
  prior     | "prior to"  | true
  ahead     | "ahead of"  | true
  until     | "until"     | false
  to        | "to"        | false
  apart     | "after, on" | false
}

pub table Start | text: Str            | label: Str                          | is_certain: Bool {
  day           | "next Tuesday"       | "Tue 2027-01-12"                    | true
  date          | "15 March"           | "Mon 2027-03-15"                    | true
  nested        | "a week from Friday" | "Fri 2027-01-15"                    | true
  range         | "Q3"                 | "Thu 2027-07-01 to Thu 2027-09-30"  | true
  two           | "next Friday"        | "Fri 2027-01-08 or Fri 2027-01-15"  | false
  clash         | "2027-01-15 Thu"     | "Fri 2027-01-15 (! not a Thursday)" | false
  undated       | "30 February"        | "! no such date"                    | false
}

type Place = Int where 0 <= it <= 12

test "a starting point is never shown as certain, and nothing else gets its warning" (
  subject: Subject,
  tail: Tail,
  link: Link,
  start: Start,
  wrap: Place,
) {
  // The line is wrapped after one of these words, if there are enough of them.
  var text = "# 2027-01-06\nWe will file "
  for at, word in "{subject.text()}{tail.text} {link.text}".split(' ').list() {
    text.add("{word}{if at == wrap { "\n" } else { " " }}")
  }

  text.add("{start.text}.")
  output = annotate(text, Conventions {}).utf8_lossy()

  is_warned = subject is :time(amount, _)
    and amount.counts
    and tail.counts
    and link.counts
    and start != :undated
  expect output.contains("starting point") == is_warned

  label = "{start.label}{if is_warned { " (! starting point only)" } else { "" }}"
  expect output.ends_with("{start.text} [= {label}].")

  last = listing.entries("notes", text, Conventions {}).last_items(1)
  mark = if start.is_certain and not is_warned { " " } else { "?" }
  expect listing.report(last).starts_with("{mark} {label}\n")
}

// Expects the bracket and the mark of a starting point, whatever else the line has.
pub fn expect_only_start(before: Str, start: Str, label: Str, after: Str) {
  text = "# 2027-01-06\n- [ ] We will {before} {start}{after}"
  expect annotate(text, Conventions {}, is_brief: true).utf8_lossy()
    == "# 2027-01-06\n- [ ] We will {before} {start} [= {label} (! starting point only)]{after}"

  late = Query { window: calendar.only(calendar.day_from(2099, 1, 1)), who: [] }
  expect agenda.report(agenda.entries("notes", text, Conventions {}), late)
    .starts_with("Check:\n? {label} (! starting point only)\n")
}
