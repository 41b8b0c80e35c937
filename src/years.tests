import ./calendar { Month }
import ./forms { EarlyDay, Outer }
import ./helpers { expect_annotated, meant, parsed }

test "a year counts after a comma, year-end, \"to\" or a hyphen" {
  expect_annotated("""
    # 2027-01-06
    We will hire in Q3, 2028 [= Sat 2028-07-01 to Sat 2028-09-30].
    We will move by year-end 2028 [= Sun 2028-12-31].
    We will meet March 15 to 17, 2028 [= Wed 2028-03-15 to Fri 2028-03-17].
    We will renew by 15-Mar-28 [= Wed 2028-03-15].

    """)
}

type ShortYear = Int where 0 <= it <= 99

test "each way of writing a year gives that year, inside any form" (
  short: ShortYear,
  month: Month,
  day: EarlyDay,
) {
  year = 2000 + short
  name = month.name.upper_ascii()
  wordings = [
    ("Q{day % 4 + 1}, {year}", "Q{day % 4 + 1} {year}"),
    ("the third quarter, {year}", "Q3 {year}"),
    ("year-end {year}", "the end of {year}"),
    ("EOY {year}", "the end of {year}"),
    ("{name} {day} to {day + 2}, {year}", "{name} {day}-{day + 2}, {year}"),
    ("{name} {day}th to {day + 2}th {year}", "{name} {day}-{day + 2}, {year}"),
    ("{name} {day} to {day + 2}", "{name} {day}-{day + 2}"),
    ("{day}-{name[..3]}-{short.zero_pad(2)}", "{day} {name} {year}"),
    ("{day.zero_pad(2)}-{name}-{short.zero_pad(2)}", "{day} {name} {year}"),
  ]

  for (words, plain) in wordings {
    expect parsed("by {words}.").map(found => found.0) == [copy words]
    for outer in Outer.all.filter(form => form.need == :anything) {
      expect meant("by {outer.words} {words}.") == meant("by {outer.words} {plain}.")
    }
  }
}

test "a number that's something else isn't taken for a year or a last day" {
  (words, rest) = each(
    ("Q3", ", 1500 units"),
    ("Q3", ", 2000 people"),
    ("Q3", ", next year"),
    ("Q4", ", 2028-Q1"),
    ("year-end", " 2000 users"),
    ("March 15", " to 20 people"),
    ("March 15", " to 20 customers"),
    ("March 15", " to 17 April"),
    ("March 5", " to 6 pm"),
    ("15-Mar", " 28"),
  )
  expect parsed("by {words}{rest}.")[0] == parsed("by {words}.")[0]
  expect meant("by 15-Mar-28-Mar") == meant("by 15 March through 28 March")
  expect meant("by 2028-Mar-15") == []
}

test "a time after a date isn't its year" {
  expect_annotated("""
    # 6 January 2027
    We will start on 15 March [= Mon 2027-03-15] 1400 hrs.
    We will stop on 15 March [= Mon 2027-03-15] 2000 hrs.
    It was signed on 4 July 1776 [= Thu 1776-07-04].

    """)
}

type FourDigits = Int where 0 <= it <= 9999

test "four digits after a day and a month are its year, unless \"hrs\" follows" (
  number: FourDigits,
) {
  unit = each("hrs", "HRS")
  for written in [number, 2000] {
    digits = written.zero_pad(4)
    year = Anchor.year(written)
    for date in ["15 March", "the 15th of March", "March 15", "Monday, Mar. 15", "15-17 March"] {
      for gap in [" ", ", "] {
        expect parsed("by {date}{gap}{digits} {unit}.") == parsed("by {date}.")
        expect meant("by {date}{gap}{digits} sharp.").last()?.chain.anchor == year
        expect meant("by {date}{gap}{digits} 1400 hrs.") == meant("by {date}{gap}{digits}.")
      }
    }

    // Straight after a month, a number below 100 is its day.
    expect meant("by March {digits} hrs")[0].chain.anchor
      == if written < 100 { Anchor.month(:march, none) } else { year }
  }
}
