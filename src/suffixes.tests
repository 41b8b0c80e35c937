import ./forms { Inner, forms_of }
import ./helpers { expect_annotated, expect_meaning, expect_parsed, found, meant, parsed }

test "words after a phrase narrow it or check it" {
  expect_meaning(each("next week Friday", "next week on Friday"), "Fri 2027-01-15")
  expect_meaning("next month on the 15th", "Mon 2027-02-15")
  expect_meaning("tomorrow (Friday)", "Thu 2027-01-07 (! not a Friday)")
  expect_meaning(
    each("Thursday (15 January)", "2027-01-15 Thu", "15 January, Thursday"),
    "Fri 2027-01-15 (! not a Thursday)",
  )
  expect found("if not today, Friday") == "today = Wed 2027-01-06; Friday = Fri 2027-01-08"
}

test "a day is in the week or the month before it, across a comma or a list" {
  expect_annotated("""
    # 2027-01-06
    We will ship next week, on Friday [= Fri 2027-01-15].
    We will pay next month, on the 15th [= Mon 2027-02-15].
    We will call next week on Monday [= Mon 2027-01-11] or Friday [= Fri 2027-01-15].

    """)
}

test "a day means the same after its week or its month as before it" {
  for on in [" on", ", on"] {
    for month in forms_of(:month) {
      expect meant("by {month}{on} the 15th.") == meant("by the 15th of {month}.")
    }

    for week in forms_of(:week) {
      for first in Weekday.all {
        one = meant("by {first.title} of {week}.")
        expect meant("by {week}{on} {first.title}.") == one
        for second in Weekday.all {
          two = one + meant("by {second.title} of {week}.")
          expect meant("by {week}{on} {first.title} or {second.title}.") == two
          expect meant("by {week}{on} {first.title}, {second.title} and Sunday.")
            == two + meant("by Sunday of {week}.")
        }
      }
    }
  }
}

test "a day that says more of itself isn't put in the week or the month before it" {
  for day in ["Friday next week", "Friday 22 January", "Friday after the 15th"] {
    for lead in ["this week, on", "this week on Monday or"] {
      expect meant("by {lead} {day}.") == meant("by {lead}") + meant("by {day}.")
    }
  }

  for day in ["the 15th March", "the 15th of March", "the 15th next month"] {
    expect meant("by this month, on {day}.") == meant("by this month") + meant("by {day}.")
  }

  expect meant("by Monday next week or Friday") == meant("by Monday next week. By Friday")
  expect meant("by next week, Friday") == meant("by next week. By Friday")
}

test "words that belong to something else don't narrow a phrase or check it" {
  expect found("Tuesday week plans") == "Tuesday = Tue 2027-01-12"
  expect found("next month on the site") == "next month = Mon 2027-02-01 to Sun 2027-02-28"
  expect found("next week Friday, 22 January").ends_with("; Friday, 22 January = Fri 2027-01-22")
  expect found("tomorrow (Friday is out)") == "tomorrow = Thu 2027-01-07; Friday = Fri 2027-01-08"
  expect found("2027-01-15, Monday we rest")
    == "2027-01-15 = Fri 2027-01-15; Monday = Mon 2027-01-11"
}

test "only a month is narrowed to a day, and only a day is checked against a weekday" {
  expect found("tomorrow on the 15th") == "tomorrow = Thu 2027-01-07; the 15th = Fri 2027-01-15"
  expect found("next week (Friday)")
    == "next week = Mon 2027-01-11 to Sun 2027-01-17; Friday = Fri 2027-01-08"
}

test "the EOD of \"Friday EOD\" isn't today" { expect_meaning("Friday EOD", "Fri 2027-01-08") }

test "the end of the day after any day is still that day" {
  for inner in Inner.all.filter(form => form.kind == :day and form != :cob) {
    for end in ["EOD", "by COB", "at close of business", "end of day", "by the end of the day"] {
      expect_parsed("{inner.words} {end}", inner.anchor, inner.steps)
    }

    // Unless it has a day of its own.
    expect parsed("by {inner.words} EOD Monday").map(found => found.0)
      == ["{inner.words}", "EOD Monday"]
  }
}
