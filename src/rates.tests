import ./helpers { annotated, expect_annotated, last_label }
import ./starting_points { Start, expect_only_start }

test "a rate isn't counted as a length" {
  expect_annotated("""
    # Sync, 6 January 2027
    The fee will be $500 a month from 1 March [= Mon 2027-03-01 (! starting point only)].
    We will pay £40 a day from Monday [= Mon 2027-01-11 (! starting point only)].
    Ann will work from home one day a week from Monday [= Mon 2027-01-11 (! starting point only)].
    We will run two sessions a week from 1 March [= Mon 2027-03-01 (! starting point only)].
    Bob will train an hour a day from Monday [= Mon 2027-01-11 (! starting point only)].
    We will meet at 3 pm a week from Monday [= Mon 2027-01-18].
    We will ship phase 2 a week from Monday [= Mon 2027-01-18].
    We will pay $500 two weeks from Monday [= Mon 2027-01-25].

    """)
}

test "a frequency, a rate and an event each leave a starting point, but a time or a day doesn't" {
  expect_annotated("""
    # 2027-01-06
    We will meet twice a week from Monday [= Mon 2027-01-11 (! starting point only)].
    We will pay $500 a month from the next quarter [= Thu 2027-04-01 to Wed 2027-06-30 (! starting point only)].
    We will meet at 9 GMT a week from Monday [= Mon 2027-01-18].
    We will rest a week from next month's [= Mon 2027-02-01 to Sun 2027-02-28 (! starting point only)] launch.
    We will fly two days before the start of next month's [= Sat 2027-01-30] conference.

    """)
}

const amounts: [Str] = [
  "$500", "US$1,200.50", "$5k", "$5 million", "$500-600", "**£40**", "£1.5m", "£40-50", "€ 9,99",
  "500€", "an hour", "half an hour", "one day", "two sessions", "Twenty-five calls", "forty calls",
  "a hundred calls", "2-3 check-ins", "1,000 units", "7.5 hrs", "20 hrs",
]

const periods: [Str] = ["day", "week", "fortnight", "month", "quarter", "year"]

type PeriodNumber = Int where 0 <= it < periods.size

test "what follows an amount's rate is only a starting point" (period: PeriodNumber, start: Start) {
  if start == :undated { return }
  for amount in amounts {
    expect_only_start("give {amount} a {periods[period]} from", start.text, start.label, ".")
  }
}

test "a date after a rate and \"the\" is a starting point, if a length could be counted from it" {
  days = "Thu 2027-04-01 to Wed 2027-06-30 (! starting point only)"
  expect_annotated("# 2027-01-06\nWe will pay $500 a month from the next quarter [= {days}].")
}

test "a length is still counted after a time of day, or anything else that's no amount" {
  words = each(
    "at 3 pm",
    "at three PM",
    "at 10-11 am",
    "at 3.30 p.m",
    "at 3 o’clock",
    "at 12 noon",
    "at 9 sharp",
    "at 9 GMT",
    "at 1400 hrs",
    "at ten thirty",
    "at ten forty-five",
    "at 10:30 latest",
    "in room 4 3pm",
    "phase 2",
    "500",
    "a call",
    "the 2nd draft",
    "two more calls",
    "#12 first",
    "$HOME",
    "to the 16.3.2027 demo",
    "$500,",
    "in £",
  )
  length = "a {each(periods)} from 15 March"
  label = last_label("We will go {length}")
  expect annotated("We will go {words} {length}").ends_with(" [= {label}]")
}

test "after an amount, only those periods before \"from\" are rates" {
  length = each("two weeks from", "a few days from", "a week after", "a week on", "in a week from")
  label = last_label("We will pay {length} Monday")
  expect annotated("We will pay {each(amounts)} {length} Monday").ends_with(" [= {label}]")
}

test "a rate's date doesn't make a heading of its line" {
  date = "1 March 2027 [= Mon 2027-03-01 (! starting point only)]"
  expect_annotated("# 2027-01-06\n# Rent of $500 a month from {date}\ntoday [= Wed 2027-01-06]")
}
