import ./annotate { annotate }
import ./conventions { Conventions }
import ./helpers { expect_annotated }

test "a week's heading is counted from its date as written" {
  expect_annotated("""
    # Sync, 6 January 2027
    ## Week of 1 March 2027 [= Mon 2027-03-01 to Sun 2027-03-07]
    Ann will call tomorrow [= Thu 2027-01-07].
    # Week of 13 January 2027
    Bob will call tomorrow [= Thu 2027-01-14].
    # Week commencing 18 January 2027
    Cy will call tomorrow [= Tue 2027-01-19].
    # Week beginning 25 January 2027
    Ann will call tomorrow [= Tue 2027-01-26].
    # Standup EOD 27 January 2027
    Bob will call tomorrow [= Thu 2027-01-28].

    """)
}

test "a week's heading gets the same brackets as with \"Week ending\", however its date is written" {
  heading = each("# WORDS", "## Plans for the WORDS: today", "**WORDS**\n===").replace(
    "WORDS",
    each(
      "LEAD 13 January 2027",
      "LEAD Tuesday, January 13, 2027",
      "LEAD Thursday - 14 January 2027",
      "LEAD the 13th of January",
      "LEAD 3/4/2027",
      "LEAD 13-Jan-27",
      "LEAD 30 February 2027",
      "LEAD 2027-01-11 through 2027-01-15",
      "LEAD 11 January - 15 January 2027",
      "LEAD 11 January 2027, and the week of 18 January 2027",
      "EOD report, LEAD 13 January 2027",
    ),
  )
  lead = each("Week of", "week-commencing", "WEEK BEGINNING", "EOD", "EOD on")
  text = "## 2027-01-06\n\n{heading}\ntoday"
  conventions = Conventions { week_start: [:monday, :sunday] }
  expected = annotate(text.replace("LEAD", "Week ending"), conventions).utf8_lossy()
  expect annotate(text.replace("LEAD", lead), conventions).utf8_lossy()
    == expected.replace("Week ending", lead)
}

test "a week is still a phrase in a line that \"Week ending\" wouldn't make a heading" {
  lead = each("Week of", "Date: week of", "Sync, week of", "- # Week of", "## Week of")
  week = "11 January 2027 [= Mon 2027-01-11 to Sun 2027-01-17]"
  expect_annotated("# 2027-01-06\n\n{lead} {week}\ntoday [= Wed 2027-01-06]")
}

test "a week's heading doesn't stop the notes below it" {
  expect_annotated("""
    # Week of 4 January 2027
    Ann will call tomorrow [= Tue 2027-01-05].
    ## Sync, 6 January 2027
    Bob will call tomorrow [= Thu 2027-01-07].
    # Week of 11 January 2027
    Cy will call tomorrow [= Tue 2027-01-12].
    ## Sync, 13 January 2027
    Ann will call tomorrow [= Thu 2027-01-14].

    """)
}

test "of the week's headings, only one with a range or a second date stops a later line" {
  expect_annotated("""
    Project log, 4 January 2027
    Ann will call tomorrow [= Tue 2027-01-05].

    ## Sync, 6-Jan-27
    Bob will call tomorrow [= Thu 2027-01-07].

    ## Week of 11 January 2027:
    13 January 2027
    Cy will call tomorrow [= Thu 2027-01-14].

    ## Sync, 20 January 2027
    Ann will call tomorrow [= Thu 2027-01-21].

    # Week of 25-29 January 2027
    ## Sync, 27 January 2027 [= Wed 2027-01-27]
    Bob will call tomorrow [= Tue 2027-01-26].

    """)
}

test "a date below a week's heading still dates the note, and the next note still begins" {
  rest = each(" [= Mon 2027-01-11 to Sun 2027-01-17]\n- Date:", ":\n")
  expect_annotated("""
    ## Sync, 6 January 2027
    ## Week of 11 January 2027{rest} 13 January 2027
    today [= Wed 2027-01-13]
    ## Sync, 20 January 2027
    today [= Wed 2027-01-20]
    """)
}
