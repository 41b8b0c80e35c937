import ./helpers { expect_meaning, found }

test "ranges" {
  expect_meaning(
    each("Monday-Wednesday", "Monday through Wednesday next week"),
    "Mon 2027-01-11 to Wed 2027-01-13",
  )
  expect_meaning("15 March–2 April 2028", "Wed 2028-03-15 to Sun 2028-04-02")
  expect_meaning("2027-03-02 through 2027-03-01", "! ends before it starts")
  expect found("between the 15th and the 2nd")
    == "the 15th and the 2nd = Fri 2027-01-15 to Tue 2027-02-02"
  expect found("between 1 and 3 May") == "1 and 3 May = Sat 2027-05-01 to Mon 2027-05-03"
  expect found("moved from Monday to Friday") == "Monday = Mon 2027-01-11; Friday = Fri 2027-01-08"
}

test "both ends of a range are read by the same convention" {
  expect_meaning(
    "next Thursday through next Friday",
    "Thu 2027-01-07 to Fri 2027-01-08 or Thu 2027-01-14 to Fri 2027-01-15",
  )
}

test "both ends of a range can be counted from the same day" {
  expect_meaning(
    "the Monday after the 15th through the Friday after the 15th",
    "Mon 2027-01-18 to Fri 2027-01-22",
  )
}

test "a range's one year dates both its ends" {
  expect_meaning("30 December-2 January 2029", "Sat 2028-12-30 to Tue 2029-01-02")
  expect_meaning("15/3-17/3/2028", "Wed 2028-03-15 to Fri 2028-03-17")
  expect_meaning(
    "2/11-5/2/2028",
    "Tue 2027-11-02 to Sat 2028-02-05 or Fri 2028-02-11 to Tue 2028-05-02",
  )
}

test "a phrase doesn't take a parenthesis that it didn't open" {
  expect found("(due tomorrow)") == "tomorrow = Thu 2027-01-07"
}
