import ./helpers { eaten }

test "lengths" {
  expect eaten("forty-five business days", c => eat_length(edit c))
    == (Length { least: 45, most: 45, unit: :working_day }, 5)
  expect eaten("a few days", c => eat_length(edit c))
    == (Length { least: 2, most: 5, unit: :day }, 3)
  expect eaten("2-3 weeks", c => eat_length(edit c))
    == (Length { least: 2, most: 3, unit: :week }, 4)
  expect eaten("a day or two", c => eat_length(edit c))
    == (Length { least: 1, most: 2, unit: :day }, 4)
  expect eaten(each("several days", "3-2 days", "two people"), c => eat_length(edit c)) == (none, 0)
}
