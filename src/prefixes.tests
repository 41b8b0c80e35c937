import ./helpers { expect_meaning, found }

test "dates with a month's name" {
  words = each(
    "15 March",
    "the 15th of March",
    "15-Mar-2027",
    "March 15th, 2027",
    "15 Mar '27",
    "the fifteenth of March this year",
  )
  expect_meaning(words, "Mon 2027-03-15")
  expect_meaning("4 July 1776", "Thu 1776-07-04")
  expect_meaning("15 to 17 March 2028", "Wed 2028-03-15 to Fri 2028-03-17")
  expect_meaning("the 31st of next month", "! no such date")
  expect found("on 15 March 10 of us met") == "15 March = Mon 2027-03-15"
}

test "counting from another phrase" {
  expect_meaning("the day after tomorrow", "Fri 2027-01-08")
  expect_meaning("two weeks and a day from now", "Thu 2027-01-21")
  expect_meaning("a week on Friday", "Fri 2027-01-15")
  expect_meaning("within 3 days of the 15th", "Fri 2027-01-15 to Mon 2027-01-18")
  expect_meaning("the second Monday before Q3", "Mon 2027-06-21")
  expect_meaning("the weekend after the 15th", "Sat 2027-01-16 to Sun 2027-01-17")
  expect_meaning("the week after next", "Mon 2027-01-18 to Sun 2027-01-24")
  expect_meaning("the Friday after next", "Fri 2027-01-15 or Fri 2027-01-22")
  expect_meaning("3 working days before the last Friday of the month after next", "Tue 2027-03-23")
}

test "parts of a period" {
  expect_meaning("the end of the week", "Fri 2027-01-08 or Sun 2027-01-10")
  expect_meaning("mid-February", "Wed 2027-02-10 to Fri 2027-02-19")
  expect_meaning("early next week", "Mon 2027-01-11 to Tue 2027-01-12")
  expect_meaning("the first half of 2028", "Sat 2028-01-01 to Fri 2028-06-30")
  expect_meaning("the first quarter of next year", "Sat 2028-01-01 to Fri 2028-03-31")
  expect_meaning("end Q2 FY28", "Fri 2028-06-30")
  expect_meaning("the second-to-last working day of May", "Fri 2027-05-28")
  expect_meaning("the last week of April", "Sat 2027-04-24 to Fri 2027-04-30")
  expect_meaning("Thursday of the week of 15 March", "Thu 2027-03-18")
  expect_meaning("Friday morning next week", "Fri 2027-01-15")
}
