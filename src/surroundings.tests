import ./forms { Inner, forms_of }
import ./helpers { expect_annotated, found, meant, parsed }

test "words that only look like dates" {
  line = each(
    "Jan and April may go, and we sat in the sun",
    "Send it to Jan",
    "on the 3rd floor, by the 2nd-largest vendor",
    "by 3/4 of the team, split 50/50, with 1/2 left",
    "every Monday, Tuesday and Thursday",
    "Black Friday, or the following Monday",
    "the last week of the project",
    "in two weeks from launch, or within 3 days of delivery",
    "in a week and a half, or half a year ago",
    "twice in a week",
    "the Friday after the launch, two days before the 3rd review",
    "the first Monday of each month, the last Friday of the sprint",
    "at the end of the day, from now on, late in the week of the audit",
    "15 may be enough",
    "see https://example.org/2027-03-15",
  )
  expect found(line) == ""
}

// Where a phrase can start

test "an amount before a phrase doesn't hide its first word" {
  expect found("pay half tomorrow and half next Friday")
    == "tomorrow = Thu 2027-01-07; next Friday = Fri 2027-01-08 or Fri 2027-01-15"
  expect found("a hundred and twenty{each("-", " ")}five days from now") == ""
}

test "underscores around a phrase don't hide its first word" {
  expect found("ship _next Friday_") == "next Friday = Fri 2027-01-08 or Fri 2027-01-15"
}

test "a phrase is read the same after an amount, and with emphasis" {
  for inner in Inner.all {
    expected = Phrase { chain: Chain { anchor: inner.anchor, steps: inner.steps } }
    for marks in ["*", "**", "_", "__", "**_"] {
      expect meant("by {marks}{inner.words}{marks}.") == [expected]
    }

    for amount in ["half", "two hundred", "ten thousand"] {
      expect parsed("pay {amount} {inner.words}.") == parsed("pay it {inner.words}.")
    }
  }
}

test "a phrase that can't repeat is read the same after \"each\" or \"any\"" {
  words = each("tomorrow", "yesterday", "next Friday", "this month", "in 2 days", "within a week")
  expect parsed("pay {each("$5 each", "any")} {words}") == parsed("pay it {words}")
}

// What's left alone, since it depends on something with no date

test "what's counted from something with no date is left alone" {
  line = each(
    "by the week after next meeting",
    "It was last week of the project",
    "in the past 3 days of the trial",
    "over the next day",
    "by Q3 of the plan",
    "one hundred and two days ago",
    "the day after next",
  )
  expect found(line) == ""
}

test "a day of a week that has no date is left alone" {
  expect found("by Friday of the following week") == ""
}

test "no name is counted from the note if it's of a period that repeats or has no date" {
  for inner in Inner.all.filter(form => form.anchor.is_floating()) {
    for which in ["each", "every", "that", "the following", "the previous", "the same"] {
      for period in ["week", "month", "quarter", "year", "fiscal year"] {
        expect parsed("by {inner.words} of {which} {period}") == []
      }
    }
  }

  expect parsed("tell them on Friday of the following changes").size == 1
}

test "a weekday of a week that's only named is left alone" {
  expect_annotated("""
    # 2027-01-06
    We will rest on the Friday of launch week.
    We will rest on the Friday of next week [= Fri 2027-01-15].

    """)
}

test "a weekday is never counted from the note if it's of a week with a name of one or two words" {
  weekday = each(Weekday.all)
  names = ["launch", "the", "Ann's", "go-live", "3rd", "#12", "café"]
  for first in names {
    for week in ["{first} week"] + names.map(second => "{first} {second} week") {
      for lead in ["on", "on the", "this", "next", "2 days after", "by EOD", "next week, on"] {
        found = meant("{lead} {weekday.title} of {week}.")
        expect not found.any(phrase => phrase.chain.anchor is :weekday(_, _))
      }
    }
  }
}

test "a weekday is still read before a known week, or other words" {
  for week in forms_of(:week) + ["next week", "the next week", "this coming week"] {
    expect meant("on the Friday of {week}")[0].chain.steps.last() == Step.weekday_in(:friday)
  }

  for rest in ["the new launch week", "launch weekend", "plans, week 2", "the past week's sales"] {
    expect parsed("tell them on Friday of {rest}")[0].0 == "Friday"
  }
}
