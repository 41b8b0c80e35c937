import ./calendar { Month }
import ./forms { EarlyDay }
import ./helpers { expect_annotated, expect_meaning, expect_parsed, found, meant }

test "days" {
  expect_meaning("this afternoon", "Wed 2027-01-06")
  expect_meaning("tomorrow", "Thu 2027-01-07")
  expect_meaning("last night", "Tue 2027-01-05")
  expect_meaning("Friday", "Fri 2027-01-08")
  expect_meaning("Wed", "Wed 2027-01-06 or Wed 2027-01-13")
  expect_meaning("next Friday", "Fri 2027-01-08 or Fri 2027-01-15")
  expect_meaning("last Monday", "Mon 2026-12-28 or Mon 2027-01-04")
  expect_meaning("this coming Monday", "Mon 2027-01-11")
  expect_meaning("the 15th", "Fri 2027-01-15")
  expect_meaning("the twenty-first", "Thu 2027-01-21")
}

test "dates" {
  expect_meaning("2027-03-15", "Mon 2027-03-15")
  expect_meaning("3/4", "Thu 2027-03-04 or Sat 2027-04-03")
  expect_meaning("March 15", "Mon 2027-03-15")
  expect_meaning("Mar. 15-17", "Mon 2027-03-15 to Wed 2027-03-17")
  expect_meaning("December the 20th", "Sun 2026-12-20 or Mon 2027-12-20")
  expect_meaning("February 30", "! no such date")
  expect found("the March 15 release") == "March 15 = Mon 2027-03-15"
  expect found("in March 15 people left") == "March = Mon 2027-03-01 to Wed 2027-03-31"
}

test "every name of a month or a weekday, long or short" {
  months = "January February March April May June July August September October November December"
  for at, name in months.words().list() {
    for words in [name, name[..3]] {
      expect_parsed("2 {words}", :month(Month.all[at], none), [:days_in(2, 2)])
    }
  }

  for at, name in "Monday Tuesday Wednesday Thursday Friday Saturday Sunday".words().list() {
    for words in [name, name[..3]] { expect_parsed(words, :weekday(Weekday.all[at], none)) }
  }
}

test "every day of a month can be in words" {
  units = "first second third fourth fifth sixth seventh eighth ninth"
  teens = "tenth eleventh twelfth thirteenth fourteenth fifteenth sixteenth seventeenth eighteenth"
  twenties = units.words().map(unit => "twenty-{unit}").join(" ")
  names = "{units} {teens} nineteenth twentieth {twenties} thirtieth thirty-first"
  for at, name in names.words().list() {
    expect_parsed("the {name} of May", :month(:may, none), [:days_in(at + 1, at + 1)])
  }
}

test "looking back, a day skips a month that's too short" {
  expect_annotated("""
    # 1 March 2027
    We paid on the 30th [= Sat 2027-01-30 or Tue 2027-03-30].
    # 1 May 2027
    We paid on the 31st [= Wed 2027-03-31 or Mon 2027-05-31].
    # 10 April 2027
    We will pay by the 31st [= ! no such date].

    """)
}

test "periods" {
  expect_meaning("next week's", "Mon 2027-01-11 to Sun 2027-01-17")
  expect_meaning("this weekend", "Sat 2027-01-09 to Sun 2027-01-10")
  expect_meaning("last year", "Thu 2026-01-01 to Thu 2026-12-31")
  expect_meaning("May", "Sat 2027-05-01 to Mon 2027-05-31")
  expect_meaning("Q3", "Thu 2027-07-01 to Thu 2027-09-30")
}

test "\"next March 15\" is a day" {
  expect_meaning("next March 15", "Mon 2027-03-15 or Wed 2028-03-15")
}

test "days mean the same after this, next or last month by name as before it" (
  month: Month,
  day: EarlyDay,
) {
  for which in ["this", "next", "last"] {
    named = "{which} {month.name.upper_ascii()}"
    for days in ["{day}", "{day}th", "the {day}th", "{day}-{day + 1}"] {
      before = "the {days.trim_prefix("the ")} of {named}"
      expect meant("by {named} {days}.") == meant("by {before}.")
      expect meant("by a week from {named} {days}.") == meant("by a week from {before}.")
    }

    // These numbers belong to what follows them.
    for rest in ["{day} people", "{day} June 2028"] {
      expect meant("by {named} {rest}") == meant("by {named}. {rest}")
    }
  }
}

test "lengths from the note" {
  expect_meaning("in two weeks' time", "Wed 2027-01-20")
  expect_meaning("in a month and three days", "Tue 2027-02-09")
  expect_meaning("in 2-3 days", "Fri 2027-01-08 to Sat 2027-01-09")
  expect_meaning("3 working days ago", "Fri 2027-01-01")
  expect_meaning("within a fortnight", "Wed 2027-01-06 to Wed 2027-01-20")
  expect_meaning("the past two days", "Mon 2027-01-04 to Wed 2027-01-06")
  expect_meaning("in 999999999 years", "! outside the years 0 to 9999")
}

test "a period can roll from the note" {
  expect found("over the next week") == "the next week = Wed 2027-01-06 to Wed 2027-01-13"
  expect_meaning("within the next month", "Wed 2027-01-06 to Sat 2027-02-06")
  expect_meaning("the past week", "Wed 2026-12-30 to Wed 2027-01-06")
}

test "office shorthand" {
  expect_meaning(each("EOD", "close of business", "the end of the day"), "Wed 2027-01-06")
  expect_meaning(each("EOD Friday", "end of day on Friday"), "Fri 2027-01-08")
  expect_meaning(each("EOM", "month-end", "end of month"), "Sun 2027-01-31")
  expect_meaning("a week before year end", "Fri 2027-12-24")
  expect_meaning("2028-Q2", "Sat 2028-04-01 to Fri 2028-06-30")
}
