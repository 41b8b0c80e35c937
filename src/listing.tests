import ./annotate { annotate }

fn listed(text: [u8]) -> Text { report(entries("notes", text, Conventions {})) }

const sample = """
  # 2027-01-06
  Ann is away. She will send it a week
  from tomorrow, at noon.
  - Bob: 30 February, or else next Friday.

  # 2027-01-13
  Call them tomorrow! Sign on Thursday the 15th.
  """

test "phrases are in date order, ties are in the text's order, and doubtful ones are marked" {
  expect listed(sample) == """
    ? Fri 2027-01-08 or Fri 2027-01-15
        notes:4: Bob: 30 February, or else «next Friday».
      Thu 2027-01-14
        notes:2: She will send it «a week from tomorrow», at noon.
      Thu 2027-01-14
        notes:7: Call them «tomorrow»!
    ? Fri 2027-01-15 (! not a Thursday)
        notes:7: Sign on «Thursday the 15th».
    ? ! no such date
        notes:4: Bob: «30 February», or else next Friday.

    """
}

test "a starting point is marked, and keeps its place and its quotation" {
  text = """
    Weekly sync, 6 January 2027
    We will file 48 hours before next Tuesday.
    We will pay a week from Friday.
    Ann will call several days after Friday.
    Bob will call after Monday.

    """
  expect report(entries("notes.md", text, Conventions {})) == """
    ? Fri 2027-01-08 (! starting point only)
        notes.md:4: Ann will call several days after «Friday».
      Mon 2027-01-11
        notes.md:5: Bob will call after «Monday».
    ? Tue 2027-01-12 (! starting point only)
        notes.md:2: We will file 48 hours before «next Tuesday».
      Fri 2027-01-15
        notes.md:3: We will pay «a week from Friday».

    """
}

test "annotated notes give the same list" {
  expect listed(annotate(sample, Conventions {})) == listed(sample)
}

test "a note can't send codes to the terminal" {
  expect not listed("2027-01-06\n\u{1b}[2J today").contains("\u{1b}")
}

test "a phrase with a time or a comma in it is listed once" {
  text = """
    # Sync, 6 January 2027
    #123 is due on 5 March 2027
    Ann will present Thursday at 3pm, 15 January.
    Bob will ship next week, on Tuesday.
    Cy will call tomorrow.

    """
  expect report(entries("notes.md", text, Conventions {})) == """
      Thu 2027-01-07
        notes.md:5: Cy will call «tomorrow».
      Tue 2027-01-12
        notes.md:4: Bob will ship «next week, on Tuesday».
    ? Fri 2027-01-15 (! not a Thursday)
        notes.md:3: Ann will present «Thursday at 3pm, 15 January».
      Fri 2027-03-05
        notes.md:2: #123 is due on «5 March 2027»

    """
}
