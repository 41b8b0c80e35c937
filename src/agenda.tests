import ./annotate { annotate }
import ./calendar

fn described(text: [u8]) -> List<Text> {
  entries("notes", text, Conventions {}).map(entry => match entry {
    :phrase(phrase, some(task)) => "{phrase.source} for {task.owners.keys().join(" ")}"
    :phrase(phrase, none) => phrase.source
    :bare_task(source, _) => "{source} has no phrase"
  })
}

const sample = """
  # 2027-01-06
  - [ ] @ann   plan it
    - [ ] @bob book it today
      - [ ] @cy pay by next
      Friday.
      Confirm it tomorrow.
      # 2027-01-13
      Ask on Monday.
  """

test "a phrase is in the innermost task in which it starts, and a new note ends them all" {
  expect described(sample) == [
    "notes:3: [ ] @bob book it «today» for bob",
    "notes:4: [ ] @cy pay by «next Friday». for cy",
    "notes:6: Confirm it «tomorrow». for bob",
    "notes:8: Ask on «Monday».",
    "notes:2: [ ] @ann plan it has no phrase",
  ]
}

test "annotated notes have the same entries" {
  expect described(annotate(sample, Conventions {})) == described(sample)
}

test "a task whose date is taken for a heading isn't lost" {
  expect described("# 2027-01-06\n- [ ] 15 March 2027")
    == ["notes:2: [ ] 15 March 2027 has no phrase"]
}

test "a task can't send codes to the terminal" {
  expect described("- [ ] \u{1b}[2J\tpay\r\n") == ["notes:1: [ ] \u{fffd}[2J pay has no phrase"]
}

fn january(on: Int, until: Int, who: [Text] = []) -> Query {
  window = calendar.span(calendar.day_from(2027, 1, on), calendar.day_from(2027, 1, until))
  Query { window, who }
}

// The groups of the entries in a line that was written on Wednesday 6 January 2027.
fn groups(line: Str, query: Query) -> List<Group> {
  entries("notes", "# 2027-01-06\n{line}", Conventions {}).map(entry => entry.group(query))
}

test "a range is due while it has a day in the window, and overdue once it has ended" {
  task = "- [ ] pay next week"
  expect groups(task, january(6, 10)) == [:other_days]
  expect groups(task, january(6, 11)) == [:due]
  expect groups(task, january(13, 13)) == [:due]
  expect groups(task, january(17, 24)) == [:due]
  expect groups(task, january(18, 25)) == [:overdue]
}

test "each reading counts, and the days between two don't" {
  task = "- [ ] call next Friday"
  expect groups(task, january(8, 8)) == [:due]
  expect groups(task, january(each(9, 15), 15)) == [:maybe_overdue]
  expect groups(task, january(16, 16)) == [:overdue]
  expect groups("Bob will call next Friday.", january(9, 14)) == [:other_days]
  expect groups("Bob will call next Friday.", january(9, 15)) == [:due]
}

test "a promise outside any task is never overdue" {
  expect groups("Cy will pay by Friday.", january(9, 31)) == [:other_days]
}

test "a date that can't be trusted has to be checked in a task, and a missing one anywhere" {
  words = each("sign by Thursday the 15th", "file 48 hours before next Tuesday")
  expect groups("- [ ] {words}", january(each(6, 20), 20)) == [:check]
  expect groups("We will {words}.", january(6, 20)) == [:due]
  expect groups("We will {words}.", january(20, 20)) == [:other_days]
  expect groups("{each("- [ ]", "We")} pay by 30 February", january(6, 6)) == [:check]
}

test "being done counts before the owner does, and the owner before the date" {
  words = each("pay", "pay by Friday", "pay by 30 February")
  query = january(20, 20, ["ann", "cy"])
  expect groups("- [x] {each("@ann", "@bob")} {words}", query) == [:done]
  expect groups("{each("- [ ] @anna", "- [ ]")} {words}", query) == [:not_yours]
  expect groups("- @ann {words}", query) == if words == "pay" { [] } else { [:not_yours] }
  expect groups("- [ ] @bob @Cy {words}", query) == groups("- [ ] {words}", january(20, 20))
}
