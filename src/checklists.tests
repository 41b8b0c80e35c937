fn checklist_of(text: [u8]) -> Checklist { find(lines.split(text)) }

// For each line, the number of the line on which its innermost task begins, or 0.
fn first_lines(checklist: Checklist) -> List<Int> {
  checklist.innermost.map(index => if index is some(at) { checklist.tasks[at].line } else { 0 })
}

test "a task has any indentation, a bullet or a number, a space and a box" {
  lead = "{each("", "\u{feff}")}{each("", "   ", "\t ")}{each("-", "*", "+", "1.", "120.")}"
  box = each("[ ]", "[x]", "[X]")
  rest = "{box}{each("", " pay", "pay", "\r")}"
  expect checklist_of("{lead} {rest}").tasks is [task]
    and task.text == rest.bytes
    and task.status.is_done == (box != "[ ]")
}

test "look-alikes aren't tasks" {
  lead = each("", "-", "-  ", "-- ", "1 ", "1.", "1) ", ". ", "a. ", "1.2. ", "> - ", "see - ")
  expect checklist_of("{lead}[ ] pay").tasks.is_empty()
  expect checklist_of("- []\n- [y]\n- [  ]\n- [ \n- pay [ ]\n-\n1").tasks.is_empty()
}

test "a task takes in the lines that are blank or indented further" {
  expect first_lines(checklist_of("- [ ] a\n\n b\r\n\r\n\u{a0}\n c\nd\n e"))
    == [1, 1, 1, 1, 1, 1, 0, 0]
  expect first_lines(checklist_of("- [ ] a\n    - [ ] b\n     c\n  d\n      e")) == [1, 2, 2, 1, 1]
}

test "a tab counts as four spaces, wherever it is" {
  expect first_lines(checklist_of("   - [ ] a\n\tb")) == [1, 1]
  expect first_lines(checklist_of("    - [ ] a\n \tb\n\tc")) == [1, 1, 0]
}

test "no task begins in a code block" {
  expect first_lines(checklist_of("```\n- [ ] a\n```\n```\n- [ ] b")) == [0, 0, 0, 0, 5]
}

fn owners(text: [u8]) -> List<Text> {
  checklist_of(text).tasks.map(task => task.status.owners.keys().join(" "))
}

test "owners are the words of the first line that start with @" {
  expect owners("- [ ] @Ann, @bob: ask\t@mary-jo.li?! and\u{a0}@cy…\r\n  with @di")
    == ["ann bob mary-jo.li cy"]
  expect owners("- [ ]@ann mail help@ann (@bob) @ noon @!") == [""]
}

test "a task with no owner takes those of the task that it's in" {
  text = """
    - [ ] @ann @bob plan it
      - [ ] meet @ noon
        - [ ] book a room
      - [ ] @cy print it
        - [ ] buy paper
      - [ ] send it
    - [ ] file it
    """
  expect owners(text) == ["ann bob", "ann bob", "ann bob", "cy", "cy", "ann bob", ""]
}

test "names are compared without their case, in any alphabet" {
  expect owner_key("@ÉLODIE") == owner_key("e\u{301}lodie")
  expect owner_key("@Иван,") == owner_key("иван")
  expect owner_key("@J.R.") == owner_key("j.r.")
  expect owner_key("@élodie") != owner_key("elodie")
}

test "a name in Latin-1 keeps its last letter" {
  name = concat(["ren", [0xe9]])
  expect owners(concat(["- [ ] @", name])) == [system.decode_file_name(name)]
}

table Indent | text: Str | width: Int {
  flush      | ""        | 0
  two        | "  "      | 2
  four       | "    "    | 4
  tab        | "\t"      | 4
  mixed      | "  \t"    | 6
}

table Kind | text: Str {
  open     | "- [ ] pay"
  done     | "1. [x] pay"
  remark   | "- pay"
  blank    | ""
  heading  | "# 2027-01-06"
}

data DrawnLine { indent: Indent, kind: Kind }

type DrawnLines = List<DrawnLine> where 1 <= it.size <= 16

// The first lines of all the tasks that a line is in, from the outermost.
fn tasks_around(drawn: [DrawnLine], at: Int) -> List<Int> {
  List.filled_by(at + 1, first => first).filter(first => {
    drawn[first].kind is :open | :done and drawn[first + 1..at + 1].all(line => {
      line.kind == :blank or line.indent.width > drawn[first].indent.width
    })
  })
}

test "tasks nest as they do in a model that looks at each by itself" (
  drawn: DrawnLines,
  has_returns: Bool,
) {
  var text = ""
  for line in drawn {
    text.add("{line.indent.text}{line.kind.text}")
    text.add(if has_returns { "\r\n" } else { "\n" })
  }

  checklist = checklist_of(text)
  expect checklist.tasks.size == drawn.count(line => line.kind is :open | :done)
  for at in 0..drawn.size {
    around = tasks_around(drawn, at)
    expect first_lines(checklist)[at] == (around.last() else -1) + 1
    index = checklist.innermost[at] else continue
    expect checklist.tasks[index].status.is_done == around.any(first => drawn[first].kind == :done)
  }
}
