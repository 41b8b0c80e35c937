// Which lines have the form of a heading, and which date each then has.
import ./annotate { annotate }
import ./conventions { Conventions }
import ./helpers { expect_annotated }

// The main forms

test "each form of heading starts a note" {
  heading = each(
    "# 2027-03-01",
    "# Standup on Monday, 1 March 2027",
    "## March 1st, 2027: planning",
    "Date: 2027-03-01T09:00",
    "**1 March 2027**",
    "=== 1 Mar 2027 ===",
    "2027-03-01 Standup",
    "# Offsite, 2027-03-01 through 2027-03-03",
    "\u{feff}2027-03-01\r",
  )
  expect_annotated("2027-01-06\ntoday [= Wed 2027-01-06]\n\n{heading}\ntoday [= Mon 2027-03-01]\n")
}

test "other lines with a date don't start one" {
  date = "1 March 2027 [= Mon 2027-03-01]"
  line = each(
    "## Launch on {date}",
    "- {date}: launch",
    "{date}: launch",
    "{date} is the launch",
    "Next meeting: {date}",
    "Deadline:\n{date}",
    "We ship on\n{date}",
    "{date}.",
  )
  expect_annotated("# 2027-01-06\n\n{line}\ntoday [= Wed 2027-01-06]")
}

test "a date with no year, and a title, don't begin a note" {
  expect_annotated("2027-01-06\n\n1 March [= Mon 2027-03-01] Launch\ntoday [= Wed 2027-01-06]")
}

test "a heading with a weekday at each end of a range is counted from the first" {
  expect_annotated(
    "# Monday 15 - Friday 19 March 2027 [= Fri 2027-03-19]\ntoday [= Mon 2027-03-15]"
  )
}

test "underscores can stress a heading, but a name that has them is no phrase" {
  expect_annotated("# _13 January 2027_\ntoday [= Wed 2027-01-13], due__today, docs/_tomorrow")
}

// The fallback forms

test "a title, a comma or a dash, and a date start a note" {
  expect_annotated("""
    Weekly sync, 6 January 2027
    Ann will send it tomorrow [= Thu 2027-01-07].

    Budget review - Wednesday 13 January 2027
    Bob will call tomorrow [= Thu 2027-01-14].

    Board meeting, January 20, 2027
    We will sign in a week [= Wed 2027-01-27].

    """)
}

test "a title needs a comma or a dash, and a year" {
  line = each("Launch, 1 March", "Launch 1 March 2027", "Orders pre-1 March 2027")
  expect_annotated("2027-01-06\n\n{line} [= Mon 2027-03-01]\ntoday [= Wed 2027-01-06]")
}

test "a remark that ends in a date isn't a title" {
  expect_annotated("""
    2027-01-06 Sync
    Ann will send it tomorrow [= Thu 2027-01-07].

    Next meeting: 20 January 2027 [= Wed 2027-01-20]

    - Launch, 15 March 2027 [= Mon 2027-03-15]

    We sign in Leeds, 1 March 2027 [= Mon 2027-03-01].
    Bob will call tomorrow [= Thu 2027-01-07].

    Budget review, Tuesday 13 January 2027 [= Wed 2027-01-13 (! not a Tuesday)]
    Bob will call tomorrow [= Thu 2027-01-14].

    """)
}

test "a title can have dates of its own, and a range counts as its first day" {
  heading = each(
    "Review of the 5 May 2026 [= Tue 2026-05-05] outage, 1 March 2027",
    "15 March [= Mon 2027-03-15] launch -- 2027-03-01",
    "Offsite, 1 March - 2 April 2027 [= Fri 2027-04-02]",
    "**Offsite, 1-3 March 2027**",
    "Sync, 1 March 2027 (Monday)",
  )
  expect_annotated("2027-01-06\n\n{heading}\ntoday [= Mon 2027-03-01]")
}

test "an underlined line counts as it would after # or ##" {
  expect_annotated("""
    # Sync, 6 January 2027
    Ann will send it tomorrow [= Thu 2027-01-07].

    Minutes of 13 January 2027
    ==========================
    Bob will call tomorrow [= Thu 2027-01-14].

    Launch on 15 March 2027 [= Mon 2027-03-15]
    -----------------------
    We will decide tomorrow [= Thu 2027-01-14].

    """)
}

test "a # title can have its date on the next line" {
  expect_annotated("""
    # Sync 1
    Date: 6 January 2027
    Ann will send it tomorrow [= Thu 2027-01-07].

    # Sync 2
    - Date: 13 January 2027
    Bob will call tomorrow [= Thu 2027-01-14].

    ## Offsite
    - Date: 15 March 2027 [= Mon 2027-03-15]
    We will book it tomorrow [= Thu 2027-01-14].

    # Sync 3

    Meeting date: 20 January 2027
    We will sign tomorrow [= Thu 2027-01-21].

    """)
}

test "a # title doesn't take the date of a remark below it" {
  lead = each("- Launch:", "-", "Meeting on", "Launch date:")
  expect_annotated(
    "# 2027-01-06\n# Plans\n{lead} 1 March 2027 [= Mon 2027-03-01]\ntoday [= Wed 2027-01-06]"
  )
}

// Dates with loose wordings

test "a title can end in a number or a weekday" {
  expect_annotated("""
    Sync, 6 January 2027
    Ann will send it tomorrow [= Thu 2027-01-07].

    Sprint 3 - 13 January 2027
    Bob will call tomorrow [= Thu 2027-01-14].

    Sync Thursday - 21 January 2027
    Cy will sign tomorrow [= Fri 2027-01-22].

    """)
}

// The date that "today" gets below a line, and below a later title, in each place for the line.
fn notes_begun(line: Str) -> List<Text> {
  var all = List<Text>()
  for above in ["", "2027-01-06\n", "2027-01-06\n\n", "# 2027-01-06\n\n", "## Log, 2027-01-06\n"] {
    for form in ["LINE", "# LINE", "## LINE", "LINE\n---", "- LINE"] {
      text = "{above}{form.replace("LINE", line)}\ntoday\n\nSync, 2027-06-01\ntoday\n## A 2027-07-01\ntoday"
      lines = annotate(text, Conventions {}).utf8_lossy().lines().map(each_line => "{each_line}")
      all.append(lines.filter(each_line => each_line.starts_with("today")))
    }
  }

  all
}

test "a title that ends in a weekday begins a note just where any other title does" {
  title = each("", "Sync ", "Sync, ", "Week of ", "The day after ", "Monday through ", "For next ")
  rest = "{each(" - ", " at 3pm, ", " noon on ")}14 January 2027"
  expect notes_begun("{title}{each("Thursday", "Friday")}{rest}") == notes_begun("Leeds{rest}")
}

test "a title that ends in a number begins a note where any other does, from the first day" {
  title = each("Offsite:", "Plans for", "Sync, from")
  expect notes_begun("{title} 15 - 17 March 2027") == notes_begun("Leeds - 15 March 2027")
  expect notes_begun("{title} 15 or 17 March 2027") == notes_begun("Leeds 15 March 2027")
  expect notes_begun("Sprint 15 - 17 March 2027") == notes_begun("Leeds - 17 March 2027")
}

test "a heading's weekday is checked across a time or a dash" {
  heading =
    each("\nSync Friday -", "# Friday at 3pm,", "Date: Friday -", "# Sync\n- Date: Friday -")
  expect_annotated(
    "2027-01-06\n{heading} 14 January 2027 [= Thu 2027-01-14 (! not a Friday)]\ntoday [= Thu 2027-01-14]"
  )
}

test "a heading's year can follow hyphens or \"to\", and it then stops no later heading" {
  date = each("1-Mar-27", "March 1 to 3, 2027")
  heading = each("## {date}", "Date: {date}", date, "Sync, {date}", "{date} Sync")
  expect_annotated("{heading}\ntoday [= Mon 2027-03-01]")
  expect_annotated(
    "## Sync, 2027-01-06\n{date}\ntoday [= Mon 2027-03-01]\n## Sync, 2027-01-13\ntoday [= Wed 2027-01-13]"
  )
}

test "a heading whose year is a time still begins a note, which has no date" {
  undated = "[= ! the note has no date]"
  expect_annotated(
    "# 2027-01-06\n{each("# Sync", "##", "Date:")} 15 March {undated} 1400 hrs\ntoday {undated}"
  )
}
