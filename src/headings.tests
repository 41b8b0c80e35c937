// Where a heading counts, and what it means for the lines below it. headings_model.tests tries all
// the forms together.
import ./helpers { expect_annotated }

test "a file's own dated title doesn't swallow the notes below it" {
  title = each("Log, 4 January 2027", "Log of 4 January 2027\n===", "# Log\n- Date: 4 January 2027")
  heading = each("## Sync, 1 March 2027", "1 March 2027 Sync")
  expect_annotated("{title}\n\n{heading}\ntoday [= Mon 2027-03-01]")
}

test "a note with no usable date never borrows another's" {
  undated = "today [= ! the note has no date], or 1 March 2027 [= Mon 2027-03-01]"
  expect_annotated("{undated}\n# 2027-01-06")
  expect_annotated("# 2027-01-06\n# 2027-02-30 [= ! no such date]\n{undated}")
  expect_annotated("# 2027-01-06\n# 13 January [= ! the note has no date]\n{undated}")
  expect_annotated("2027-01-06\n\nSync, 30 February 2027 [= ! no such date]\n{undated}")
  expect_annotated("2027-01-06\n\nSync, 13 January [= ! the note has no date]\n===\n{undated}")
  expect_annotated("2027-01-06\n# Sync\n- Date: 13 January [= ! the note has no date]\n{undated}")
}

test "a doubtful heading gets a bracket" {
  expect_annotated(
    "# Tue 6 Jan 2027 [= Wed 2027-01-06 (! not a Tuesday)]\ntoday [= Wed 2027-01-06]"
  )
  expect_annotated(
    "3/4/2027 [= Thu 2027-03-04 or Sat 2027-04-03]\ntoday [= Thu 2027-03-04 or Sat 2027-04-03]"
  )
}

// Lists and tasks

test "no list item begins a note, and nor does a task's second line" {
  lead = each("> - [ ]", "-  [ ]", "- []", "\u{feff}\t+ *", "- [ ] pay\n ")
  date = "15 March 2027 [= Mon 2027-03-15]"
  expect_annotated("# 2027-01-06\n{lead} {date}\ntoday [= Wed 2027-01-06]")
}

test "a date in a list or a quotation doesn't begin a note" {
  expect_annotated("""
    # Sync, 6 January 2027
    - 📅 16 March 2027 [= Tue 2027-03-16]
    - [-] 17 March 2027 [= Wed 2027-03-17]
    > - [ ] 18 March 2027 [= Thu 2027-03-18]
      * (19 March 2027 [= Fri 2027-03-19])
    Bob will call tomorrow [= Thu 2027-01-07].

    **13 January 2027**
    Cy will call tomorrow [= Thu 2027-01-14].

    # Retro
    - Date: 20 January 2027
    Ann will call tomorrow [= Thu 2027-01-21].

    """)
}

test "a task's first line never begins a note" {
  lead = "{each("", "\u{feff}", " \t")}{each("-", "*", "+", "12.")} {each("[ ]", "[x]", "[X]")}"
  date = "{each("15 March 2027", "2027-03-15", "15-Mar-27")} [= Mon 2027-03-15]"
  rest = each("", " Launch", "\n===", "\r")
  expect_annotated("2027-01-06\n\n{lead} {date}{rest}\ntoday [= Wed 2027-01-06]")
}

test "a task's date is its own, and the next note begins as usual" {
  expect_annotated("""
    6 January 2027

    - [ ] 2027-03-15 [= Mon 2027-03-15] Launch
    - [ ] call Acme tomorrow [= Thu 2027-01-07]

    2027-01-13 Sync
    - [ ] call Zenith tomorrow [= Thu 2027-01-14]

    """)
}

test "a dated task doesn't let a later line begin a note" {
  task = "- [ ] 15 March 2027 [= Mon 2027-03-15]"
  date = "13 January 2027 [= Wed 2027-01-13]"
  rest = each("\n\n{date} Sync", "\n\nSync, {date}", ":\n{date}")
  expect_annotated("# 2027-01-06\n{task}{rest}\ntoday [= Wed 2027-01-06]")
}

test "a dated task doesn't make a subheading of the next note's heading" {
  expect_annotated("""
    ## Sync, 6 January 2027
    - [ ] 15 March 2027 [= Mon 2027-03-15]

    ## Sync, 13 January 2027
    - [ ] call Acme tomorrow [= Thu 2027-01-14]

    """)
}

test "a line that only looks like a list item, or is outside every task, still begins a note" {
  lead = each("[ ]", "--", ">>", "-[ ]", "- pay\n ", " - [ ] pay\n", "```\n- [ ] pay\n```\n ")
  expect_annotated("# 2027-01-06\n{lead} 15 March 2027\ntoday [= Mon 2027-03-15]")
}

// Code, and other lines that look like headings

test "an issue's number, a comment in code and a wrapped date don't begin a note" {
  expect_annotated("""
    # Sync, 6 January 2027
    #123 fixed on 5 March 2027 [= Fri 2027-03-05]
    Ann will send it tomorrow [= Thu 2027-01-07].
    ```sh
    # updated 5 March 2026 [= Thu 2026-03-05]
    make release
    ```
    Bob will call tomorrow [= Thu 2027-01-07].
    The final payment is due
    15 March 2027 [= Mon 2027-03-15]
    and Cy will check it tomorrow [= Thu 2027-01-07].

    #Sync, 13 January 2027
    Ann will send it tomorrow [= Thu 2027-01-14].
    ```

    # Sync, 20 January 2027
    Bob will call tomorrow [= Thu 2027-01-21].

    """)
}

test "code, a bullet and a table's row don't begin a note, though \">>\" does" {
  expect_annotated("""
    \u{feff}```
    # 1 January 2020 [= Wed 2020-01-01]
    ```
    Ann will call tomorrow [= ! the note has no date].

    # 2027-01-06
    • 15 March 2027 [= Mon 2027-03-15]
    | 16 March 2027 [= Tue 2027-03-16]
    Bob will call tomorrow [= Thu 2027-01-07].

    >> 13 January 2027
    Cy will call tomorrow [= Thu 2027-01-14].

    # Week of 18 January [= ! the note has no date]
    Ann will call tomorrow [= ! the note has no date].

    """)
}
