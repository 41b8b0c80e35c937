// weekdays.tests, suffixes.tests and years.tests have the loose wordings that go with their rules.
import ./calendar { Month }
import ./forms { EarlyDay }
import ./helpers { expect_annotated, meant }
import ./tokens

test "a strict cursor reads each loose wording in another way" {
  words = tokens.split(
    each(
      "Thursday - 15 January",
      "Thursday at 3pm, 15 January",
      "next week, on Friday",
      "on 16 or 17 March",
      "in 2 - 3 weeks",
      "March 15 to 17",
      "15-Mar-28",
      "15 March 1400 hrs",
    ),
    0,
  )
  expect find(words, is_strict: true) != find(words)
}

test "both numbers are read after a word such as \"on\", or a colon" {
  expect_annotated("""
    # 2027-01-06
    We will meet on 16 [= Tue 2027-03-16] or 17 March [= Wed 2027-03-17].
    We will train on 16 [= Tue 2027-03-16] and 17 March [= Wed 2027-03-17].
    We will be away from 15 - 17 March [= Mon 2027-03-15 to Wed 2027-03-17].
    Offsite: 15 - 17 March [= Mon 2027-03-15 to Wed 2027-03-17]
    We will ship in 2 - 3 weeks [= Wed 2027-01-20 to Wed 2027-01-27].
    Sprint 3 - 17 March [= Wed 2027-03-17]

    """)
}

test "two numbers are both read after each word that leads into them, and after no other" (
  month: Month,
  day: EarlyDay,
) {
  for date in [
    "{day + 2} {month.name.upper_ascii()}",
    "{day + 2} {month.name[..3].upper_ascii()} 2028",
  ] {
    for lead in ["on", "By", "from", "for", "in", "within", "Offsite:", "**Due:**"] {
      for joiner in ["or", "and"] {
        expect meant("{lead} {day} {joiner} {date}")
          == meant("by the {day}th {joiner} the {date.replace_first(" ", "th of ")}")
      }

      for dash in ["-", "–"] {
        for rest in [date[..], "{day + 2} weeks", "{day + 2} working days after Friday"] {
          expect meant("{lead} {day} {dash} {rest}") == meant("{lead} {day}-{rest}")
        }
      }
    }

    expect meant("Offsite: {day}th - {date}") == meant("Offsite: {day}-{date}")
    for lead in ["Sprint", "", "room 4:", "on room", "in,"] {
      for joiner in ["-", "or", "and"] {
        expect meant("{lead} {day} {joiner} {date}") == meant(date)
      }

      expect meant("{lead} {day} - {day + 2} weeks ago") == meant("{day + 2} weeks ago")
    }
  }
}

test "the first of two numbers is never counted from the note" {
  expect meant("on 17 {each("or", "-")} 16 March") == meant("16 March")
  expect meant("on 16 or 17 March of each year") == []
  expect meant("on 16 or 17 sites") == []
}
