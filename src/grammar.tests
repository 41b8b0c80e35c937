// Phrases as a whole. The tests of each of the grammar's parts are beside that part.
import ./helpers { expect_meaning, found }

test "the spec's phrases" {
  expect_meaning("a week from next Tuesday", "Tue 2027-01-19")
  expect_meaning("end of next quarter", "Wed 2027-06-30")
  expect_meaning("the Friday after the 15th", "Fri 2027-01-22")
}

test "a phrase stops where its words stop making sense" {
  expect found("Friday after lunch") == "Friday = Fri 2027-01-08"
  expect found("some Friday in May") == "May = Sat 2027-05-01 to Mon 2027-05-31"
  expect found("it will end next month") == "next month = Mon 2027-02-01 to Sun 2027-02-28"
  expect found("five days a week from Monday") == "Monday = Mon 2027-01-11"
  expect found("Friday, next month")
    == "Friday = Fri 2027-01-08; next month = Mon 2027-02-01 to Sun 2027-02-28"
}

test "nesting has no limit" {
  expect found("the day after ".repeat(3650) + "today").ends_with("today = Sat 2037-01-03")
}

test "phrases whose halves would each give a wrong date" {
  expect_meaning("Friday in two weeks", "Fri 2027-01-22")
  expect_meaning("Tuesday week", "Tue 2027-01-19")
  expect_meaning("this time next year", "Thu 2028-01-06")
  expect_meaning("a few days after Friday", "Sun 2027-01-10 to Wed 2027-01-13")
  expect_meaning("FY28 Q1", "Sat 2028-01-01 to Fri 2028-03-31")
  expect found("Mon-Fri") == "Mon-Fri = Mon 2027-01-11 to Fri 2027-01-15"
  expect found("Jan-Mar 2028") == "Jan-Mar 2028 = Sat 2028-01-01 to Fri 2028-03-31"
  expect found("30 March - 2 April 2028")
    == "30 March = Thu 2028-03-30; 2 April 2028 = Sun 2028-04-02"
  expect found("in March or April").ends_with("; April = Thu 2027-04-01 to Fri 2027-04-30")
}
