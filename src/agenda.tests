import ./annotate { annotate }

fn described(text: [u8]) -> List<Text> {
  entries("notes", text, Conventions {}).map(entry => match entry {
    :phrase(phrase, some(task)) => "{phrase.source} for {task.owners.keys().join(" ")}"
    :phrase(phrase, none) => phrase.source
    :bare_task(source, _) => "{source} has no phrase"
  })
}

const sample = """
  # 2027-01-06
  - [ ] @ann   plan it
    - [ ] @bob book it today
      - [ ] @cy pay by next
      Friday.
      Confirm it tomorrow.
      # 2027-01-13
      Ask on Monday.
  """

test "a phrase is in the innermost task in which it starts, and a new note ends them all" {
  expect described(sample) == [
    "notes:3: [ ] @bob book it «today» for bob",
    "notes:4: [ ] @cy pay by «next Friday». for cy",
    "notes:6: Confirm it «tomorrow». for bob",
    "notes:8: Ask on «Monday».",
    "notes:2: [ ] @ann plan it has no phrase",
  ]
}

test "annotated notes have the same entries" {
  expect described(annotate(sample, Conventions {})) == described(sample)
}

test "a task whose date is taken for a heading isn't lost" {
  expect described("# 2027-01-06\n- [ ] 15 March 2027")
    == ["notes:2: [ ] 15 March 2027 has no phrase"]
}

test "a task can't send codes to the terminal" {
  expect described("- [ ] \u{1b}[2J\tpay\r\n") == ["notes:1: [ ] \u{fffd}[2J pay has no phrase"]
}
