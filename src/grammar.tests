import ./conventions { Conventions }
import ./readings
import ./tokens

// The phrases in a line that was written on Wednesday 6 January 2027, each with its readings.
fn found(line: Str) -> Text {
  all = tokens.split(line, 0)
  heading = Phrase { chain: Chain { anchor: :iso(2027, 1, 6) } }
  find(all)
    .map(each_found => {
      words = line[all[each_found.start].start..all[each_found.end - 1].end]
      "{words} = {readings.resolve(each_found.phrase, heading, Conventions {}.choices()).label()}"
    })
    .join("; ")
}

// Expects "by WORDS." to have just that phrase.
fn expect_meaning(words: Str, label: Str) { expect found("by {words}.") == "{words} = {label}" }

test "days" {
  expect_meaning("this afternoon", "Wed 2027-01-06")
  expect_meaning("tomorrow", "Thu 2027-01-07")
  expect_meaning("last night", "Tue 2027-01-05")
  expect_meaning("Friday", "Fri 2027-01-08")
  expect_meaning("Wed", "Wed 2027-01-06 or Wed 2027-01-13")
  expect_meaning("next Friday", "Fri 2027-01-08 or Fri 2027-01-15")
  expect_meaning("last Monday", "Mon 2026-12-28 or Mon 2027-01-04")
  expect_meaning("this coming Monday", "Mon 2027-01-11")
  expect_meaning("the 15th", "Fri 2027-01-15")
  expect_meaning("the twenty-first", "Thu 2027-01-21")
}

test "dates" {
  expect_meaning("2027-03-15", "Mon 2027-03-15")
  expect_meaning("3/4", "Thu 2027-03-04 or Sat 2027-04-03")
  expect_meaning("March 15", "Mon 2027-03-15")
  expect_meaning("Mar. 15-17", "Mon 2027-03-15 to Wed 2027-03-17")
  expect_meaning("December the 20th", "Sun 2026-12-20 or Mon 2027-12-20")
  expect_meaning("February 30", "! no such date")
  expect found("the March 15 release") == "March 15 = Mon 2027-03-15"
  expect found("in March 15 people left") == "March = Mon 2027-03-01 to Wed 2027-03-31"
}

test "periods" {
  expect_meaning("next week's", "Mon 2027-01-11 to Sun 2027-01-17")
  expect_meaning("this weekend", "Sat 2027-01-09 to Sun 2027-01-10")
  expect_meaning("last year", "Thu 2026-01-01 to Thu 2026-12-31")
  expect_meaning("May", "Sat 2027-05-01 to Mon 2027-05-31")
  expect_meaning("Q3", "Thu 2027-07-01 to Thu 2027-09-30")
}

test "lengths from the note" {
  expect_meaning("in two weeks' time", "Wed 2027-01-20")
  expect_meaning("in a month and three days", "Tue 2027-02-09")
  expect_meaning("in 2-3 days", "Fri 2027-01-08 to Sat 2027-01-09")
  expect_meaning("3 working days ago", "Fri 2027-01-01")
  expect_meaning("within a fortnight", "Wed 2027-01-06 to Wed 2027-01-20")
  expect_meaning("the past two days", "Mon 2027-01-04 to Wed 2027-01-06")
  expect_meaning("in 999999999 years", "! outside the years 0 to 9999")
}

test "words that only look like dates" {
  line = each(
    "Jan and April may go, and we sat in the sun",
    "Send it to Jan",
    "on the 3rd floor, by the 2nd-largest vendor",
    "by 3/4 of the team, split 50/50, with 1/2 left",
    "every Monday, Tuesday and Thursday",
    "Black Friday, or the following Monday",
    "the last week of the project",
    "in two weeks from launch, or within 3 days of delivery",
    "in a week and a half, or half a year ago",
    "twice in a week",
    "see https://example.org/2027-03-15",
  )
  expect found(line) == ""
}
