import ./forms { Kind, forms_of }
import ./helpers { found, meant }

test "a list shares its week, month or year" {
  expect found("Thursday or Friday next week")
    == "Thursday = Thu 2027-01-14; Friday next week = Fri 2027-01-15"
  expect found("Friday or Monday next week")
    == "Friday = Fri 2027-01-08; Monday next week = Mon 2027-01-11"
  expect found("the 1st, the 8th and the 15th of March 2028")
    == "the 1st = Wed 2028-03-01; the 8th = Wed 2028-03-08; the 15th of March 2028 = Wed 2028-03-15"
}

test "a day or a quarter only shares a later one's month or year" {
  expect found("Q1 or Q2 2028").starts_with("Q1 = Sat 2028-01-01 to Fri 2028-03-31;")
  expect found("Q2 or Q2 2028").starts_with("Q2 = Thu 2027-04-01 to Wed 2027-06-30;")
  expect found("the 15th or the 15th of March").starts_with("the 15th = Fri 2027-01-15;")
}

test "a day before \"or next week, on Friday\" isn't next week's" {
  expect found("Thursday or next week, on Friday")
    == "Thursday = Thu 2027-01-07; next week, on Friday = Fri 2027-01-15"
}

test "a name isn't put in a week or a month that's written before its own day" {
  for joiner in [" or", " and", ",", " to"] {
    for on in [" on", ", on"] {
      for (name, kind, day) in [
        ("Monday", Kind.week, "Friday"),
        ("the 8th", Kind.month, "the 15th"),
      ] {
        for period in forms_of(kind) {
          expect meant("by {name}{joiner} {period}{on} {day}")[0]
            == meant("by {name}{joiner} {period}")[0]
        }
      }
    }
  }
}
