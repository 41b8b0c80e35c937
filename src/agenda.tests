import ./annotate { annotate }
import ./calendar

fn described(text: [u8]) -> List<Text> {
  entries("notes", text, Conventions {}).map(entry => match entry {
    :phrase(phrase, some(task)) => "{phrase.source} for {task.owners.keys().join(" ")}"
    :phrase(phrase, none) => phrase.source
    :bare_task(source, _) => "{source} has no phrase"
  })
}

const sample = """
  # 2027-01-06
  - [ ] @ann   plan it
    - [ ] @bob book it today
      - [ ] @cy pay by next
      Friday.
      Confirm it tomorrow.
      # 2027-01-13
      Ask on Monday.
  # 2027-01-20
      Sign on Monday.
  """

test "a phrase is in the innermost task in which it starts, and a line that isn't indented ends them all" {
  expect described(sample) == [
    "notes:3: [ ] @bob book it «today» for bob",
    "notes:4: [ ] @cy pay by «next Friday». for cy",
    "notes:6: Confirm it «tomorrow». for bob",
    "notes:7: # «2027-01-13» for bob",
    "notes:8: Ask on «Monday». for bob",
    "notes:10: Sign on «Monday».",
    "notes:2: [ ] @ann plan it has no phrase",
  ]
}

test "annotated notes have the same entries" {
  expect described(annotate(sample, Conventions {})) == described(sample)
}

test "a task that's only a date has that phrase, and doesn't end the task that it's in" {
  expect described("# 2027-01-06\n- [ ] @ann pay\n  - [ ] 15 March 2027\n  Ask today.")
    == ["notes:3: [ ] «15 March 2027» for ann", "notes:4: Ask «today». for ann"]
}

test "a task can't send codes to the terminal" {
  expect described("- [ ] \u{1b}[2J\tpay\r\n") == ["notes:1: [ ] \u{fffd}[2J pay has no phrase"]
}

fn january(on: Int, until: Int, who: [Text] = []) -> Query {
  window = calendar.span(calendar.day_from(2027, 1, on), calendar.day_from(2027, 1, until))
  Query { window, who }
}

// The groups of the entries in a line that was written on Wednesday 6 January 2027.
fn groups(line: Str, query: Query) -> List<Group> {
  entries("notes", "# 2027-01-06\n{line}", Conventions {}).map(entry => entry.group(query))
}

test "a range is due while it has a day in the window, and overdue once it has ended" {
  task = "- [ ] pay next week"
  expect groups(task, january(6, 10)) == [:other_days]
  expect groups(task, january(6, 11)) == [:due]
  expect groups(task, january(13, 13)) == [:due]
  expect groups(task, january(17, 24)) == [:due]
  expect groups(task, january(18, 25)) == [:overdue]
}

test "each reading counts, and the days between two don't" {
  task = "- [ ] call next Friday"
  expect groups(task, january(8, 8)) == [:due]
  expect groups(task, january(each(9, 15), 15)) == [:maybe_overdue]
  expect groups(task, january(16, 16)) == [:overdue]
  expect groups("Bob will call next Friday.", january(9, 14)) == [:other_days]
  expect groups("Bob will call next Friday.", january(9, 15)) == [:due]
}

test "a promise outside any task is never overdue" {
  expect groups("Cy will pay by Friday.", january(9, 31)) == [:other_days]
}

test "a date that can't be trusted has to be checked in a task, and a missing one anywhere" {
  words = each("sign by Thursday the 15th", "file 48 hours before next Tuesday")
  expect groups("- [ ] {words}", january(each(6, 20), 20)) == [:check]
  expect groups("We will {words}.", january(6, 20)) == [:due]
  expect groups("We will {words}.", january(20, 20)) == [:other_days]
  expect groups("{each("- [ ]", "We")} pay by 30 February", january(6, 6)) == [:check]
}

test "being done counts before the owner does, and the owner before the date" {
  words = each("pay", "pay by Friday", "pay by 30 February")
  query = january(20, 20, ["ann", "cy"])
  expect groups("- [x] {each("@ann", "@bob")} {words}", query) == [:done]
  expect groups("{each("- [ ] @anna", "- [ ]")} {words}", query) == [:not_yours]
  expect groups("- @ann {words}", query) == if words == "pay" { [] } else { [:not_yours] }
  expect groups("- [ ] @bob @Cy {words}", query) == groups("- [ ] {words}", january(20, 20))
}

table Lead | text: Str {
  remark   | "- @ann"
  mine     | "- [ ] @ann"
  theirs   | "* [ ] @bob"
  ticked   | "1. [x] @ann"
}

// The readings are days of January, for a note of the 6th.
table Words    | text: Str                      | readings: List<(Int, Int)> | is_suspect: Bool {
  bare         | "pay"                          | []                         | false
  impossible   | "pay by 30 February"           | []                         | false
  day          | "pay by Friday"                | [(8, 8)]                   | false
  range        | "pay next week"                | [(11, 17)]                 | false
  two_days     | "pay next Friday"              | [(8, 8), (15, 15)]         | false
  two_ranges   | "pay next weekend"             | [(9, 10), (16, 17)]        | false
  wrong_day    | "pay by Thursday the 15th"     | [(15, 15)]                 | true
  counted_from | "pay 2 hours before 8 January" | [(8, 8)]                   | true
}

data Item { lead: Lead, words: Words }

type Items = List<Item> where it.size <= 12
type On = Int where 6 <= it <= 19
type ExtraDays = Int where 0 <= it <= 8

// The seven rules that DUE.md gives for an entry, day by day.
fn Item.title(self, on: Int, until: Int, is_for_ann: Bool) -> Str {
  readings =
    @words.readings.map(((first, last)) => List.filled_by(last - first + 1, i => first + i))
  late = readings.count(days => days.all(day => day < on))
  is_task = @lead != :remark
  if @lead == :ticked { return "done" }
  if is_for_ann and @lead != :mine { return "not yours" }
  if readings.is_empty() or (is_task and @words.is_suspect) { return "Check" }
  if is_task and late == readings.size { return "Overdue" }
  if is_task and late > 0 { return "Maybe overdue" }
  if readings.any(days => days.any(day => on <= day <= until)) { "Due" } else { "on other days" }
}

test "the report is what list prints and then the bare tasks, dealt out by the rules" (
  items: Items,
  on: On,
  extra_days: ExtraDays,
  is_for_ann: Bool,
) {
  text = "# 2027-01-06\n" + items.map(item => "{item.lead.text} {item.words.text}\n").join("")
  listed = listing.report(listing.entries("notes", text, Conventions {}))
  var printed = List<(Item, Text)>()
  for pair in listed.lines().chunks(2) {
    line = pair[1].split(':').list()[1].to_int() else panic("a source has a line number")
    printed.push((items[line - 2], "{pair[0]}\n{pair[1]}\n"))
  }

  for at, item in items {
    if item.words != :bare or item.lead == :remark { continue }
    box = item.lead.text[item.lead.text.find_or_end('[')..]
    printed.push((item, "? ! no date found\n    notes:{at + 2}: {box} pay\n"))
  }

  var dealt = Map<Text, List<Text>>(), expected = ""
  for (item, lines) in printed {
    dealt.get_or_insert(item.title(on, on + extra_days, is_for_ann), []).push(lines)
  }

  for title in ["Overdue", "Maybe overdue", "Due", "Check"] {
    if dealt.get(title) is some(members) { expected.add("{title}:\n{members.join("")}\n") }
  }

  counts =
    ["done", "not yours", "on other days"].map(title => "{dealt.get(title)?.size else 0} {title}")
  expected.add("Not shown: {counts.join(", ")}.\n")

  query = january(on, on + extra_days, if is_for_ann { ["ann"] } else { [] })
  expect report(entries("notes", text, Conventions {}), query) == expected
  expect report(entries("notes", annotate(text, Conventions {}), Conventions {}), query) == expected
}
