// Which weekdays are paired with a date, and so are checked against it. model.tests has those that
// need its calendar.
import ./annotate { annotate }
import ./conventions { Conventions }
import ./helpers { expect_annotated, expect_meaning, found }
import ./listing
import ./model { weekday_names }

test "a weekday is checked against its date" {
  expect_meaning(
    each("Friday the 15th", "Fri, Jan. 15", "Friday 2027-01-15", "next Friday 15/1"),
    "Fri 2027-01-15",
  )
  expect_meaning(
    each("Thursday 15th", "Thursday, 15 January 2027"),
    "Fri 2027-01-15 (! not a Thursday)",
  )
  expect_meaning("last Friday the 18th", "Fri 2026-12-18")
  expect_meaning("Saturday 3/4/2027", "Thu 2027-03-04 (! not a Saturday) or Sat 2027-04-03")
  expect_meaning(
    "a week after Thursday the 15th",
    "Fri 2027-01-22 (! 2027-01-15 is not a Thursday)",
  )
}

test "weekdays are checked in a range, with a full stop, and after \"that\"" {
  expect_meaning(
    each("Thursday, January 15-17", "Thursday to Sunday, 15-17 January", "15-17 January (Thu-Sun)"),
    "Fri 2027-01-15 to Sun 2027-01-17 (! 2027-01-15 is not a Thursday)",
  )
  expect_meaning("Thu., Jan. 15", "Fri 2027-01-15 (! not a Thursday)")
  expect found("He said that Thursday 15 January is fine")
    == "Thursday 15 January = Fri 2027-01-15 (! not a Thursday)"
}

test "a weekday is checked against the first of several days, with or without its \"th\"" {
  th = each("", "th")
  expect_meaning(
    "Thursday 15{th}{each("-", "-Sunday ", " through ", " through Sunday ")}17{th} January",
    "Fri 2027-01-15 to Sun 2027-01-17 (! 2027-01-15 is not a Thursday)",
  )
  joiner = each("-", "to", "until", "and", "or")
  expect found("Monday 15{th} {joiner} Thursday 19{th} March")
    == "Monday 15{th} = Mon 2027-03-15; "
      + "Thursday 19{th} March = Fri 2027-03-19 (! not a Thursday)"
}

test "two days in a row can be joined by \"and\"" {
  expect_meaning(
    "Saturday and Sunday, {each("16 and 17 January", "January 16 and 17")}",
    "Sat 2027-01-16 to Sun 2027-01-17",
  )
}

test "a promise's wrong weekday is flagged, even if it fits a date that's over" {
  expect_annotated(
    "# 2027-01-06\nWe will ship on Monday the 28th [= Mon 2026-12-28 or Thu 2027-01-28 (! not a Monday)]"
  )
  expect annotate("# 2027-01-06\nMonday the 28th", Conventions { direction: [:ahead] })
    .ends_with("28th [= Thu 2027-01-28 (! not a Monday)]")
}

test "a weekday goes with the date after its time or a dash" {
  expect_annotated("""
    # 2027-01-06
    We will meet Thursday at 3pm, 15 January [= Fri 2027-01-15 (! not a Thursday)].
    We will meet Thursday - 15 Jan [= Fri 2027-01-15 (! not a Thursday)].
    We will meet Friday at 3:30 pm on 15 January [= Fri 2027-01-15].
    We will meet Thursday 15:00 14 January [= Thu 2027-01-14].
    We will meet Monday at noon, March 16, 2027 [= Tue 2027-03-16 (! not a Monday)].
    We will meet Thursday [= Thu 2027-01-07] at 3pm.

    """)
}

test "a weekday's own date isn't lost to the week before it" {
  gap = each(" - ", " at 3pm, ")
  expect found("next week on Thursday{gap}22 January")
    .ends_with("; Thursday{gap}22 January = Fri 2027-01-22 (! not a Thursday)")
}

// Expects the words to be one phrase with this label, in both outputs.
fn expect_in_both(lead: Str, words: Str, label: Str) {
  text = "# 2027-01-06\n{lead} {words}"
  expect annotate(text, Conventions {}).utf8_lossy() == "{text} [= {label}]"

  mark = if label.contains("!") or label.contains(" or ") { "?" } else { " " }
  expect listing.report(listing.entries("notes", text, Conventions {}))
    == "{mark} {label}\n    notes:2: {lead} «{words}»\n"
}

// What may come between a weekday and its date.
fn gaps() -> List<Text> {
  var all: List<Text> = [" - ", " – ", " — "]
  for clock in [
    "3pm", "11 AM", "3:30 pm", "3.30pm", "15:00", "9:05", "1400 hrs", "noon", "12 noon",
  ] {
    for before in [" ", " at "] {
      for after in [" ", ", ", " on ", ", on "] { all.push("{before}{clock}{after}") }
    }
  }

  all
}

test "a weekday is checked against any form of date, across any time or dash" {
  weekday = each(0..7)
  name = weekday_names[weekday]
  denial = "not a {name})"
  for gap in gaps() {
    for date in ["15 January", "Jan. 15, 2027", "the 15th", "15th", "2027-01-15", "15/1"] {
      flag = if weekday == 4 { "" } else { " (! {denial}" }
      expect_in_both("We will meet", "{name}{gap}{date}", "Fri 2027-01-15{flag}")
    }

    flag = if weekday == 4 { "" } else { " (! 2027-01-15 is {denial}" }
    expect_in_both("We will meet", "2 days after {name[..3]}{gap}15 Jan", "Sun 2027-01-17{flag}")
    for days in ["{gap}15-17 January", "{gap}January 15-17", " to Sunday{gap}15-17 January"] {
      expect_in_both("We will meet", "{name}{days}", "Fri 2027-01-15 to Sun 2027-01-17{flag}")
    }
  }
}

test "a weekday is checked against a date whose year is written in any way" {
  weekday = each(0..7)
  name = weekday_names[weekday]
  flag = if weekday == 2 { "" } else { " (! not a {name})" }
  for words in ["{name} 15-Mar-28", "{name} at 3pm, 15-Mar-28", "15-Mar-28 ({name})"] {
    expect_in_both("We will meet", words, "Wed 2028-03-15{flag}")
  }

  expect_in_both(
    "We will meet",
    "{name}, March 15 to 17, 2028",
    "Wed 2028-03-15 to Fri 2028-03-17{flag.replace("! ", "! 2028-03-15 is ")}",
  )
  expect_in_both(
    "We will move by",
    "year-end 2028 ({name})",
    "Sun 2028-12-31{if weekday == 6 { "" } else { " (! not a {name})" }}",
  )
}

test "a weekday is checked against a day of this, next or last March" {
  weekday = each(0..7)
  name = weekday_names[weekday]
  flag = if weekday == 0 { "" } else { " (! not a {name})" }
  for words in ["{name}, this March 15", "{name} - this March 15", "this March 15 ({name})"] {
    expect_in_both("We will file", words, "Mon 2027-03-15{flag}")
  }

  expect_in_both(
    "We will file",
    "{name}, this March 15-17",
    "Mon 2027-03-15 to Wed 2027-03-17{flag.replace("! ", "! 2027-03-15 is ")}",
  )
}

test "a weekday is checked against the days of a range with a spaced dash" {
  weekday = each(0..7)
  name = weekday_names[weekday]
  flag = if weekday == 0 { "" } else { " (! 2027-03-15 is not a {name})" }
  expect_in_both(
    "We will be away on",
    "15 - 17 March ({name} to Wednesday)",
    "Mon 2027-03-15 to Wed 2027-03-17{flag}",
  )
}

// What isn't paired

test "other numbers after a weekday aren't its date" {
  expect found(each("Friday 2-3 pm", "Friday 9 to 5", "Friday 15 people"))
    == "Friday = Fri 2027-01-08"
  expect found("Friday 9 to Monday") == "Friday = Fri 2027-01-08; Monday = Mon 2027-01-11"

  // The Sunday goes with the 17th, so it mustn't be flagged for the 16th.
  joiner = each("-", " and ", " to ", "/")
  expect not found("Saturday{joiner}Sunday, 16-17 January").contains("!")
}

test "what follows a weekday's time or dash needn't be its date" {
  rest = each("2nd interview", "the 3rd floor", "3/4 done", "15 people", "4pm")
  expect found("Friday{each(" - ", " at 3pm, ")}{rest}") == "Friday = Fri 2027-01-08"
  expect found("every Friday at 3pm, 21 January on") == "21 January = Thu 2027-01-21"
}

test "a weekday that ends a sentence doesn't go with the next one's date" {
  expect found("by Thursday. March 15 is out").starts_with("Thursday = Thu 2027-01-07;")
  expect found("by Thu. {each("The 15th", "Next week")} is out")
    .starts_with("Thu = Thu 2027-01-07;")
}
