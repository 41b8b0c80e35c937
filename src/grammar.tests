import ./helpers { expect_meaning, found }

test "words that only look like dates" {
  line = each(
    "Jan and April may go, and we sat in the sun",
    "Send it to Jan",
    "on the 3rd floor, by the 2nd-largest vendor",
    "by 3/4 of the team, split 50/50, with 1/2 left",
    "every Monday, Tuesday and Thursday",
    "Black Friday, or the following Monday",
    "the last week of the project",
    "in two weeks from launch, or within 3 days of delivery",
    "in a week and a half, or half a year ago",
    "twice in a week",
    "the Friday after the launch, two days before the 3rd review",
    "the first Monday of each month, the last Friday of the sprint",
    "at the end of the day, from now on, late in the week of the audit",
    "15 may be enough",
    "see https://example.org/2027-03-15",
  )
  expect found(line) == ""
}

test "the spec's phrases" {
  expect_meaning("a week from next Tuesday", "Tue 2027-01-19")
  expect_meaning("end of next quarter", "Wed 2027-06-30")
  expect_meaning("the Friday after the 15th", "Fri 2027-01-22")
}

test "a phrase stops where its words stop making sense" {
  expect found("Friday after lunch") == "Friday = Fri 2027-01-08"
  expect found("some Friday in May") == "May = Sat 2027-05-01 to Mon 2027-05-31"
  expect found("it will end next month") == "next month = Mon 2027-02-01 to Sun 2027-02-28"
  expect found("five days a week from Monday") == "Monday = Mon 2027-01-11"
  expect found("Friday, next month")
    == "Friday = Fri 2027-01-08; next month = Mon 2027-02-01 to Sun 2027-02-28"
}

test "nesting has no limit" {
  expect found("the day after ".repeat(3650) + "today").ends_with("today = Sat 2037-01-03")
}

test "words after a phrase narrow it or check it" {
  expect_meaning(each("next week Friday", "next week on Friday"), "Fri 2027-01-15")
  expect_meaning("next month on the 15th", "Mon 2027-02-15")
  expect_meaning("tomorrow (Friday)", "Thu 2027-01-07 (! not a Friday)")
  expect_meaning(
    each("Thursday (15 January)", "2027-01-15 Thu", "15 January, Thursday"),
    "Fri 2027-01-15 (! not a Thursday)",
  )
  expect found("if not today, Friday") == "today = Wed 2027-01-06; Friday = Fri 2027-01-08"
}

test "ranges" {
  expect_meaning(
    each("Monday-Wednesday", "Monday through Wednesday next week"),
    "Mon 2027-01-11 to Wed 2027-01-13",
  )
  expect_meaning("15 March–2 April 2028", "Wed 2028-03-15 to Sun 2028-04-02")
  expect_meaning("2027-03-02 through 2027-03-01", "! ends before it starts")
  expect found("between the 15th and the 2nd")
    == "the 15th and the 2nd = Fri 2027-01-15 to Tue 2027-02-02"
  expect found("between 1 and 3 May") == "1 and 3 May = Sat 2027-05-01 to Mon 2027-05-03"
  expect found("moved from Monday to Friday") == "Monday = Mon 2027-01-11; Friday = Fri 2027-01-08"
}

test "both ends of a range are read by the same convention" {
  expect_meaning(
    "next Thursday through next Friday",
    "Thu 2027-01-07 to Fri 2027-01-08 or Thu 2027-01-14 to Fri 2027-01-15",
  )
}

test "a list shares its week, month or year" {
  expect found("Thursday or Friday next week")
    == "Thursday = Thu 2027-01-14; Friday next week = Fri 2027-01-15"
  expect found("Friday or Monday next week")
    == "Friday = Fri 2027-01-08; Monday next week = Mon 2027-01-11"
  expect found("the 1st, the 8th and the 15th of March 2028")
    == "the 1st = Wed 2028-03-01; the 8th = Wed 2028-03-08; the 15th of March 2028 = Wed 2028-03-15"
}

test "phrases whose halves would each give a wrong date" {
  expect_meaning("Friday in two weeks", "Fri 2027-01-22")
  expect_meaning("Tuesday week", "Tue 2027-01-19")
  expect_meaning("this time next year", "Thu 2028-01-06")
  expect_meaning("a few days after Friday", "Sun 2027-01-10 to Wed 2027-01-13")
  expect_meaning("FY28 Q1", "Sat 2028-01-01 to Fri 2028-03-31")
  expect found("Mon-Fri") == "Mon-Fri = Mon 2027-01-11 to Fri 2027-01-15"
  expect found("Jan-Mar 2028") == "Jan-Mar 2028 = Sat 2028-01-01 to Fri 2028-03-31"
  expect found("30 March - 2 April 2028")
    == "30 March = Thu 2028-03-30; 2 April 2028 = Sun 2028-04-02"
  expect found("in March or April").ends_with("; April = Thu 2027-04-01 to Fri 2027-04-30")
}

test "what's counted from something with no date is left alone" {
  line = each(
    "by the week after next meeting",
    "It was last week of the project",
    "in the past 3 days of the trial",
    "over the next day",
    "by Q3 of the plan",
    "one hundred and two days ago",
    "the day after next",
  )
  expect found(line) == ""
}

test "words that belong to something else don't narrow a phrase or check it" {
  expect found("Tuesday week plans") == "Tuesday = Tue 2027-01-12"
  expect found("next month on the site") == "next month = Mon 2027-02-01 to Sun 2027-02-28"
  expect found("next week Friday, 22 January").ends_with("; Friday, 22 January = Fri 2027-01-22")
  expect found("tomorrow (Friday is out)") == "tomorrow = Thu 2027-01-07; Friday = Fri 2027-01-08"
  expect found("2027-01-15, Monday we rest")
    == "2027-01-15 = Fri 2027-01-15; Monday = Mon 2027-01-11"
}

test "only a month is narrowed to a day, and only a day is checked against a weekday" {
  expect found("tomorrow on the 15th") == "tomorrow = Thu 2027-01-07; the 15th = Fri 2027-01-15"
  expect found("next week (Friday)")
    == "next week = Mon 2027-01-11 to Sun 2027-01-17; Friday = Fri 2027-01-08"
}

test "a phrase doesn't take a parenthesis that it didn't open" {
  expect found("(due tomorrow)") == "tomorrow = Thu 2027-01-07"
}

test "a day or a quarter only shares a later one's month or year" {
  expect found("Q1 or Q2 2028").starts_with("Q1 = Sat 2028-01-01 to Fri 2028-03-31;")
  expect found("Q2 or Q2 2028").starts_with("Q2 = Thu 2027-04-01 to Wed 2027-06-30;")
  expect found("the 15th or the 15th of March").starts_with("the 15th = Fri 2027-01-15;")
}

test "both ends of a range can be counted from the same day" {
  expect_meaning(
    "the Monday after the 15th through the Friday after the 15th",
    "Mon 2027-01-18 to Fri 2027-01-22",
  )
}

test "a range's one year dates both its ends" {
  expect_meaning("30 December-2 January 2029", "Sat 2028-12-30 to Tue 2029-01-02")
  expect_meaning("15/3-17/3/2028", "Wed 2028-03-15 to Fri 2028-03-17")
  expect_meaning(
    "2/11-5/2/2028",
    "Tue 2027-11-02 to Sat 2028-02-05 or Fri 2028-02-11 to Tue 2028-05-02",
  )
}

test "an amount before a phrase doesn't hide its first word" {
  expect found("pay half tomorrow and half next Friday")
    == "tomorrow = Thu 2027-01-07; next Friday = Fri 2027-01-08 or Fri 2027-01-15"
  expect found("a hundred and twenty{each("-", " ")}five days from now") == ""
}

test "underscores around a phrase don't hide its first word" {
  expect found("ship _next Friday_") == "next Friday = Fri 2027-01-08 or Fri 2027-01-15"
}

test "the EOD of \"Friday EOD\" isn't today" { expect_meaning("Friday EOD", "Fri 2027-01-08") }

test "a day of a week that has no date is left alone" {
  expect found("by Friday of the following week") == ""
}

test "a day before \"or next week, on Friday\" isn't next week's" {
  expect found("Thursday or next week, on Friday")
    == "Thursday = Thu 2027-01-07; next week, on Friday = Fri 2027-01-15"
}
