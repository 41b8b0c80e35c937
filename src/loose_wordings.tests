import ./tokens

test "a strict cursor reads each loose wording in another way" {
  words = tokens.split(
    each(
      "Thursday - 15 January",
      "Thursday at 3pm, 15 January",
      "next week, on Friday",
      "on 16 or 17 March",
      "in 2 - 3 weeks",
      "March 15 to 17",
      "15-Mar-28",
      "15 March 1400 hrs",
    ),
    0,
  )
  expect find(words, is_strict: true) != find(words)
}
