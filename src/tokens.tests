fn texts(line: Str) -> Text { split(line, 0).map(token => token.text).join("|") }

fn kinds(line: Str) -> List<Kind> { split(line, 0).map(token => token.kind) }

test "words, marks and hyphens" {
  expect texts("By Friday, mid-March - or not.") == "by|friday|,|mid|-|march|—|or|not|."
  expect texts("next week’s 15–17 Thursday/Friday") == "next|week|15|-|17|thursday|/|friday"
  expect texts("* **next**\u{a0}Tuesday") == "*|next|tuesday"
}

test "numbers and dates in figures" {
  expect kinds("15 15th 1,000 1.5 10:30")
    == [:number(15), :ordinal(15), :number(1000), :word, :word]
  expect kinds("2027-03-15 2027-03-15T09:00Z")
    == [:figures(:iso(2027, 3, 15)), :figures(:iso(2027, 3, 15))]
  expect kinds("3/4 3/4/27 3.4.2027") == [
    :figures(:numeric(3, 4, none)),
    :figures(:numeric(3, 4, 2027)),
    :figures(:numeric(3, 4, 2027)),
  ]
}

test "names, links and versions stay whole" {
  word = each(
    "https://example.org/?on=2027-03-15&by=today",
    "log-2027-03-15.txt",
    "1.2.27",
    "a/today/b",
    "today@example.org",
  )
  expect kinds(word) == [:word]
}

test "an earlier run's brackets are passed over" {
  expect texts("today [= Wed 2027-01-06] and [= x") == "today|and|[|=|x"
}

test "tokens of any bytes are in order, and inside the line" (line: List<u8>) {
  var end = 0
  for token in split(line, 0) {
    expect end <= token.start < token.end <= line.size
    end = token.end
  }
}

test "figures with anything else in them aren't a date" {
  expect kinds(each("3/4th", "2027-03-15test", "2027-03-1x", "3/x")) == [:word]
}
