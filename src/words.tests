import ./helpers { eaten }

test "names may be short, but not ordinary words" {
  expect eaten("Thurs", c => c.eat_weekday()) == (:thursday, 1)
  expect eaten("sat down", c => c.eat_weekday()) == (none, 0)
  expect eaten("Sept. 3", c => c.eat_month()) == (:september, 2)
  expect eaten("Sept. We", c => c.eat_month()) == (:september, 1)
  expect eaten("may be", c => c.eat_month()) == (none, 0)
}

test "ordinals and quarters" {
  expect eaten("twenty-first", c => c.eat_ordinal()) == (21, 3)
  expect eaten("twenty people", c => c.eat_ordinal()) == (none, 0)
  expect eaten("Q3", c => c.eat_quarter()) == (3, 1)
  expect eaten("the fifth quarter", c => c.eat_quarter()) == (none, 0)
}
