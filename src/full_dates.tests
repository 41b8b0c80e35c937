// Which dates are written in full, and that --brief leaves out just their brackets.
import ./annotate { WordNumber, annotate, vocabulary }
import ./brackets
import ./conventions { Conventions }
import ./tokens

// For each phrase in "on WORDS", whether it's a date that's written in full.
fn are_full(words: Str) -> List<Bool> {
  find(tokens.split("on {words}", 0)).map(each_found => each_found.is_full_date)
}

test "a date is written in full if its own words give a day, a month and a four-digit year" {
  date = each(
    "15 January YEAR",
    "the 15th of Jan. YEAR",
    "the fifteenth of January, YEAR",
    "January 15, YEAR",
    "January the 15th YEAR",
    "15-Jan-YEAR",
    "15/1/YEAR",
    "1/15/YEAR",
    "15/1/YEART09:00",
  )
  form = each("X", "Friday X", "Fri., X", "next Friday, X", "Friday 1400 hrs X", "X (Fri)", "X EOD")
  words = form.replace("X", date)
  expect are_full(words.replace("YEAR", "2027")) == [true]
  expect not are_full(words.replace("YEAR", each("27", "'27", "", "next year"))).has(true)
}

test "so is one with its year first, or with dots or hyphens" {
  date = each("2027-02-01", "2027/2/1", "2027-02-01T09:00", "16.3.2027", "16-3-2027", "0027-02-01")
  expect are_full(date) == [true]
  expect are_full("March 2027, on the 15th") == [true]
}

test "a month, a range, or a phrase around a full date isn't one" {
  words = each(
    "March 2027",
    "Q1 2027",
    "the end of 2027",
    "the 15th day of March 2027",
    "15-17 March 2027",
    "March 15 to 17, 2027",
    "2027-03-15 through 2027-03-15",
    "15/3-17/3/2027",
    "Friday, January 15-17, 2027",
    "a week from 15 March 2027",
    "0 days after 15/3/2027",
    "the Friday after 2027-03-15",
    "the week of 15 March 2027",
    "EOD 15 March 2027",
  )
  expect are_full(words) == [false]
}

test "a date that takes its month or its year from the next isn't written in full" {
  first = each("16", "the 16th", "0016", "15 February", "Monday 2027 hrs, 15 February")
  expect are_full("{first} {each("or", "and")} 17 March 2027") == [false, true]
  expect are_full("16 March 2027 or 17 March 2027") == [true, true]
}

fn expect_brief(expected: Str) {
  expect annotate(brackets.remove(expected), Conventions {}, is_brief: true).utf8_lossy()
    == expected
}

test "brief notes have no bracket after a full date, in words or in figures" {
  expect_brief("""
    The lease ends on 31 December 2029.

    # 2027-01-06
    - ship on 2027-02-01
    - test by 15/3/2027
    - bill on 16.3.2027
    - file by 17-Mar-2027
    - open on the 3rd of May 2027
    - meet on Friday 15 January 2027
    - call on 2027-01-18 (Monday)

    """)
}

test "brief notes keep the brackets of other phrases" {
  expect_brief("""
    # 2027-01-06
    - pay by 15 March [= Mon 2027-03-15]
    - test by 15/3/27 [= Mon 2027-03-15]
    - renew by 15 March next year [= Wed 2028-03-15]
    - hire in March 2027 [= Mon 2027-03-01 to Wed 2027-03-31]
    - away 15-17 March 2027 [= Mon 2027-03-15 to Wed 2027-03-17]
    - bill a week from 15 March 2027 [= Mon 2027-03-22]
    - report by the Friday after 2027-03-15 [= Fri 2027-03-19]
    - meet on 16 [= Tue 2027-03-16] or 17 March 2027

    """)
}

test "brief notes keep the bracket of a full date that's doubtful" {
  expect_brief("""
    # Tuesday 6 January 2027 [= Wed 2027-01-06 (! not a Tuesday)]
    - pay by 3/4/2027 [= Thu 2027-03-04 or Sat 2027-04-03], or by 4/4/2027
    - sign on Thursday 15 January 2027 [= Fri 2027-01-15 (! not a Thursday)]
    - close on 30 February 2027 [= ! no such date]
    - file 48 hours before 15 March 2027 [= Mon 2027-03-15 (! starting point only)]
    """)
}

test "brief notes still protect a bracket of the writer's own" {
  expect_brief("We sign on 20 January 2027 [ [=]= Wednesday].")
}

const full_dates: [Str] = ["15 March 2027", "2027-03-15", "15/3/2027"]

type Jumble = List<(WordNumber, Bool)> where it.size <= 40

test "brief notes are the annotated ones, less some brackets that repeat a date" (words: Jumble) {
  var text = "# 2027-01-06\n"
  for (word, has_date) in words {
    text.add(
      " {vocabulary[word]}{if has_date { " {full_dates[word % full_dates.size]}" } else { "" }}"
    )
  }

  whole = annotate(text, Conventions {}).utf8_lossy().split_text(" [=")
  var rest = annotate(text, Conventions {}, is_brief: true).utf8_lossy().trim_prefix(whole[0])
  for piece in whole[1..] {
    (label, some(after)) = piece.cut(']') else panic("a bracket is closed")
    is_kept = rest.starts_with(" [={piece}")
    expect is_kept or (label.size == " Mon 2027-03-15".size and rest.starts_with(after))
    rest = rest.trim_prefix(if is_kept { " [={piece}" } else { after })
  }

  expect rest == ""
}
