// Finds a file's tasks, their owners and their lines. DUE.md gives the rules for users.
import system
import unicode
import ./bullets { indentation }
import ./lines { Line, without_byte_order_mark }

const tab_width = 4
const digits = ascii_set("0123456789")

// Each name is an `owner_key`. The set is shared with the tasks that inherit it.
pub type Owners = Frozen<Set<Text>>

pub data Status { is_done: Bool, owners: Owners }

pub data Task {
  line: Int,       // the number of its first line, counting from 1
  text: List<u8>,  // that line, from the box on
  status: Status,
}

pub data Checklist {
  tasks: List<Task>,      // in the order of the text
  innermost: List<Int?>,  // for each line, the index of the innermost task that it's in
}

// The index of the innermost task that a line is in. Lines count from 1.
pub fn Checklist.task_at(self, line: Int) -> Int? { @innermost[line - 1] }

// A task that may still take in more lines.
data Enclosing { index: Int, indent: Int }

pub fn find(all: [Line]) -> Checklist {
  var tasks = List<Task>(), innermost = List<Int?>(), enclosing = List<Enclosing>()
  for line in all {
    bytes = without_byte_order_mark(line.bytes)
    indent = indent_of(bytes)
    if not is_blank(bytes) {
      while enclosing.last() is some(last) and last.indent >= indent { _ = enclosing.pop() }
    }

    if from_box(bytes) is some(rest) and not line.is_code {
      var status = Status { is_done: not rest.starts_with("[ ]"), owners: owners_on(rest) }
      if enclosing.last() is some(outer) { status = status.inside(tasks[outer.index].status) }
      enclosing.push(Enclosing { index: tasks.size, indent })
      tasks.push(Task { line: line.number, text: rest, status })
    }

    innermost.push(enclosing.last()?.index)
  }

  Checklist { tasks, innermost }
}

// Whether a line is a list item, or any line of a task.
pub fn Checklist.is_in_list(self, line: Line) -> Bool {
  has_item_form(line.bytes) or @task_at(line.number) is not none
}

// Whether a line starts as a task, a bullet or a quotation does.
pub fn has_item_form(whole_line: [u8]) -> Bool {
  line = without_byte_order_mark(whole_line)
  bullets.starts_item(line) or from_box(line) is not none
}

fn indent_of(line: [u8]) -> Int {
  line[..line.skip(0, indentation)].sum(byte => if byte == '\t' { tab_width } else { 1 })
}

fn is_blank(line: [u8]) -> Bool { line.utf8() is some(text) and unicode.trim(text).is_empty() }

// The line from its box on, if it has the form of a task's first line.
fn from_box(line: [u8]) -> [u8]? {
  item = line[line.skip(0, indentation)..]
  rest = try match try item.first() {
    '-' | '*' | '+' => item[1..].strip_prefix(" ")
    '0'..='9' => item[item.skip(0, digits)..].strip_prefix(". ")
    else => none
  }

  if rest is ['[', ' ' | 'x' | 'X', ']', ..] { rest } else { none }
}

fn Status.inside(self, outer: Status) -> Status {
  Status {
    is_done: @is_done or outer.is_done,
    owners: if @owners.is_empty() { outer.owners } else { @owners },
  }
}

fn owners_on(line: [u8]) -> Owners {
  // This escapes bytes that aren't UTF-8 as the command line does, so that --who can match them.
  text = system.decode_file_name(line)
  names = unicode.words(text).filter(word => word.starts_with("@")).map(owner_key)
  Frozen.of(Set.of(names.filter(name => not name.is_empty())))
}

// The form in which a name is compared, whether it's from a task or from --who.
pub fn owner_key(word: Str) -> Text {
  (name, _) = unicode.split_suffix_where(word.trim_prefix("@"), unicode.is_punctuation_or_symbol)
  unicode.name_key(name)
}
