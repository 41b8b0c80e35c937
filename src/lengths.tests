import ./forms { length }
import ./helpers { eaten, expect_meaning, expect_parsed, found }

const today = Anchor.days_away(0)

test "lengths" {
  expect eaten("forty-five business days", c => eat_length(edit c))
    == (Length { least: 45, most: 45, unit: :working_day }, 5)
  expect eaten("a few days", c => eat_length(edit c))
    == (Length { least: 2, most: 5, unit: :day }, 3)
  expect eaten("2-3 weeks", c => eat_length(edit c))
    == (Length { least: 2, most: 3, unit: :week }, 4)
  expect eaten("a day or two", c => eat_length(edit c))
    == (Length { least: 1, most: 2, unit: :day }, 4)
  expect eaten(each("several days", "3-2 days", "two people"), c => eat_length(edit c)) == (none, 0)
}

test "every number up to ninety-nine can be in words" {
  units = ["", "one", "two", "three", "four", "five", "six", "seven", "eight", "nine"]
  teens = "ten eleven twelve thirteen fourteen fifteen sixteen seventeen eighteen nineteen"
  tens = "twenty thirty forty fifty sixty seventy eighty ninety"
  var names: List<Text> = units[1..].map(name => "{name}") + teens.words().map(name => "{name}")
  joiner = each("-", " ")
  for ten in tens.words() {
    for unit in units {
      names.push(if unit == "" { "{ten}" } else { "{ten}{joiner}{unit}" })
    }
  }

  expect names.size == 99
  for at, name in names {
    expect_parsed("in {name} days", today, [:slide(length(at + 1, :day))])
  }
}

test "every kind of length" {
  (words, expected) = each(
    ("a couple of days", length(2, :day)),
    ("3 working days", length(3, :working_day)),
    ("3 business days", length(3, :working_day)),
    ("3 weeks", length(3, :week)),
    ("3 fortnights", length(3, :fortnight)),
    ("3 months", length(3, :month)),
    ("3 quarters", length(3, :quarter)),
    ("3 years", length(3, :year)),
    ("a few weeks", Length { least: 2, most: 5, unit: :week }),
  )
  expect_parsed("in {words}", today, [:slide(expected)])
  expect_parsed("{words} from now", today, [:slide(expected)])
  expect_parsed("{words} ago", today, [:shift(expected, :before)])
  for lead in ["within", "the next"] {
    expect_parsed("{lead} {words}", today, [:within(expected, :after)])
  }

  for lead in ["the last", "the past"] {
    expect_parsed("{lead} {words}", today, [:within(expected, :before)])
  }
}

test "every form that takes a length takes one of two parts" {
  for large in Unit.all {
    for small in Unit.all[..Int(large)] {
      words = "2 {large.name}s and 3 {small.name}s".replace("_", " ")
      parts = [length(2, large), length(3, small)]
      for form in ["in #", "# from today"] {
        expect_parsed(form.replace("#", words), today, parts.map(part => Step.slide(part)))
      }

      for form in ["# ago", "# before today"] {
        expect_parsed(form.replace("#", words), today, parts.map(part => Step.shift(part, :before)))
      }

      for form in ["within #", "the next #", "within # of today"] {
        expect_parsed(form.replace("#", words), today, parts.map(part => Step.within(part, :after)))
      }

      for form in ["the past #", "the last #", "within # before today"] {
        expect_parsed(
          form.replace("#", words),
          today,
          parts.map(part => Step.within(part, :before)),
        )
      }
    }
  }
}

test "\"within\" takes all of its length" {
  expect_meaning("within two weeks and three days", "Wed 2027-01-06 to Sat 2027-01-23")
  expect found("within a week and a half") == ""
  expect found("within 3 days and a week later we sign").starts_with("within 3 days = ")
}
