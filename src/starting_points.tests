// Draws the words before a phrase, and expects a warning in both outputs just when they make it a
// starting point. The tables are written from PHRASES.md.
import ./agenda { Query }
import ./annotate { annotate }
import ./calendar
import ./conventions { Conventions }
import ./helpers { annotated, last_label }
import ./listing

// None of these makes a length that can be read.
table Amount | text: Str        | counts: Bool {
  several    | "several"        | true
  decimal    | "1.5"            | true
  half       | "two and a half" | true
  every      | "every"          | false
  each       | "each"           | false
}

const times: [Str] = [
  "minute", "minutes", "hour", "hours", "day", "days", "night", "nights", "morning", "mornings",
  "afternoon", "afternoons", "evening", "evenings", "week", "weeks", "wk", "wks", "weekend",
  "weekends", "fortnight", "fortnights", "month", "months", "quarter", "quarters", "year", "years",
  "sprint", "Sprints", "Mondays", "Tuesdays", "Wednesdays", "Thursdays", "Fridays", "Saturdays",
  "Sundays",
]

const others: [Str] = ["boxes", "seconds", "weekdays", "weekly", "hourss"]

type TimeNumber = Int where 0 <= it < times.size
type OtherNumber = Int where 0 <= it < others.size

table Bracketed | text: Str {
  afternoon     | "this afternoon"
  night         | "last night"
  week          | "next week"
}

type Subject = time(Amount, TimeNumber) | other(Amount, OtherNumber) | bracketed(Bracketed)

fn Subject.text(self) -> Text {
  match self {
    :time(amount, number) => "{amount.text} {times[number]}"
    :other(amount, number) => "{amount.text} {others[number]}"
    :bracketed(phrase) => phrase.text
  }
}

table Tail | text: Str     | counts: Bool {
  nothing  | ""            | true
  half     | " and a half" | true
  joined   | "-and-a-half" | true
  or_so    | " or so"      | true
  comma    | ","           | false
  late     | " late"       | false
}

table Link  | text: Str   | counts: Bool {
  from      | "from"      | true
  after     | "after"     | true
  before    | "before"    | true
  following | "following" | true
  prior     | "prior to"  | true
  ahead     | "ahead of"  | true
  until     | "until"     | false
  to        | "to"        | false
  apart     | "after, on" | false
}

table Start | text: Str            | label: Str                          | is_certain: Bool {
  day       | "next Tuesday"       | "Tue 2027-01-12"                    | true
  date      | "15 March"           | "Mon 2027-03-15"                    | true
  nested    | "a week from Friday" | "Fri 2027-01-15"                    | true
  range     | "Q3"                 | "Thu 2027-07-01 to Thu 2027-09-30"  | true
  two       | "next Friday"        | "Fri 2027-01-08 or Fri 2027-01-15"  | false
  clash     | "2027-01-15 Thu"     | "Fri 2027-01-15 (! not a Thursday)" | false
  undated   | "30 February"        | "! no such date"                    | false
}

type Place = Int where 0 <= it <= 12

test "a starting point is never shown as certain, and nothing else gets its warning" (
  subject: Subject,
  tail: Tail,
  link: Link,
  start: Start,
  wrap: Place,
) {
  // The line is wrapped after one of these words, if there are enough of them.
  var text = "# 2027-01-06\nWe will file "
  for at, word in "{subject.text()}{tail.text} {link.text}".split(' ').list() {
    text.add("{word}{if at == wrap { "\n" } else { " " }}")
  }

  text.add("{start.text}.")
  output = annotate(text, Conventions {}).utf8_lossy()

  is_warned = subject is :time(amount, _)
    and amount.counts
    and tail.counts
    and link.counts
    and start != :undated
  expect output.contains("starting point") == is_warned

  label = "{start.label}{if is_warned { " (! starting point only)" } else { "" }}"
  expect output.ends_with("{start.text} [= {label}].")

  last = listing.entries("notes", text, Conventions {}).last_items(1)
  mark = if start.is_certain and not is_warned { " " } else { "?" }
  expect listing.report(last).starts_with("{mark} {label}\n")
}

test "any period can be counted from any \"next\" or \"last\"" {
  period = each("week", "weekend", "month", "quarter", "year")
  start = "{each("after next", "before last")} {each("Friday", "week", "March")}"
  line = annotated("half a {period} {start}")
  expect line.contains("{start} [= ") and line.ends_with(" (! starting point only)]")
}

// Expects the bracket and the mark of a starting point, whatever else the line has.
fn expect_only_start(before: Str, start: Str, label: Str, after: Str) {
  text = "# 2027-01-06\n- [ ] We will {before} {start}{after}"
  expect annotate(text, Conventions {}, is_brief: true).utf8_lossy()
    == "# 2027-01-06\n- [ ] We will {before} {start} [= {label} (! starting point only)]{after}"

  late = Query { window: calendar.only(calendar.day_from(2099, 1, 1)), who: [] }
  expect agenda.report(agenda.entries("notes", text, Conventions {}), late)
    .starts_with("Check:\n? {label} (! starting point only)\n")
}

const amounts: [Str] = [
  "$500", "US$1,200.50", "$5k", "$5 million", "$500-600", "**£40**", "£1.5m", "£40-50", "€ 9,99",
  "500€", "an hour", "half an hour", "one day", "two sessions", "Twenty-five calls", "forty calls",
  "a hundred calls", "2-3 check-ins", "1,000 units", "7.5 hrs", "20 hrs",
]

const periods: [Str] = ["day", "week", "fortnight", "month", "quarter", "year"]

type PeriodNumber = Int where 0 <= it < periods.size

test "what follows an amount's rate is only a starting point" (period: PeriodNumber, start: Start) {
  if start == :undated { return }
  for amount in amounts {
    expect_only_start("give {amount} a {periods[period]} from", start.text, start.label, ".")
  }
}

test "a length is still counted after a time of day, or anything else that's no amount" {
  words = each(
    "at 3 pm",
    "at three PM",
    "at 10-11 am",
    "at 3.30 p.m",
    "at 3 o’clock",
    "at 12 noon",
    "at 9 sharp",
    "at 9 GMT",
    "at 1400 hrs",
    "at ten thirty",
    "at ten forty-five",
    "at 10:30 latest",
    "in room 4 3pm",
    "phase 2",
    "500",
    "a call",
    "the 2nd draft",
    "two more calls",
    "#12 first",
    "$HOME",
    "to the 16.3.2027 demo",
    "$500,",
    "in £",
  )
  length = "a {each(periods)} from 15 March"
  expect last_label("We will go {words} {length}") == last_label("We will go {length}")
}

test "after an amount, only those periods before \"from\" are rates" {
  length = each("two weeks from", "a few days from", "a week after", "a week on", "in a week from")
  expect last_label("We will pay {each(amounts)} {length} Monday")
    == last_label("We will pay {length} Monday")
}

table Event | text: Str            | rest: Str     | label: Str {
  month     | "next month's"       | " launch"     | "Mon 2027-02-01 to Sun 2027-02-28"
  named     | "March 2028’s"       | " launch"     | "Wed 2028-03-01 to Fri 2028-03-31"
  days      | "15-17 March's"      | " offsite"    | "Mon 2027-03-15 to Wed 2027-03-17"
  plural    | "the next two weeks" | "' trial"     | "Wed 2027-01-06 to Wed 2027-01-20"
  stressed  | "**next week"        | "**'s review" | "Mon 2027-01-11 to Sun 2027-01-17"
  narrowed  | "next week's Friday" | " demo"       | "Fri 2027-01-15"
}

test "an event's period is only a starting point, whatever is counted from it" {
  event = each(Event.all)
  counted = each(
    "48 hours before",
    "two days before",
    "a week from",
    "3 working days ahead of",
    "the Friday following",
    "within 3 days of",
    "the end of the week after",
  )
  expect_only_start("send it {counted}", event.text, event.label, event.rest)
}
