// Draws files that mix every form of heading with remarks that look like them, and compares
// annotate with a model of HEADINGS.md. The model knows each line's form without reading it.
import ./annotate { annotate }
import ./brackets
import ./conventions { Conventions }

type Depth = Int where 1 <= it <= 3

table Separator | text: Str {
  comma         | ", "
  hyphen        | " - "
  em_dash       | "—"
  en_dash       | "–"
}

table Underline | text: Str | depth: Int {
  equals        | "==="     | 1
  hyphens       | "-------" | 2
}

table DateLabel | text: Str {
  dash          | "- Date:"
  star          | "* Date:"
  meeting       | "Meeting date:"
  after_blank   | "\n- **Date:**"
}

// DATE stands for a block's own date, and TODAY for a phrase that's counted from its note.
table Remark | text: Str {
  bullet     | "- Launch, DATE"
  numbered   | "1. Launch, DATE"
  quoted     | "> Launch, DATE"
  sentence   | "We sign in Leeds, DATE."
  question   | "Shall we sign in Leeds, DATE?"
  next       | "Next meeting: DATE"
  stray      | "- Date: DATE"
  late_label | "# Plans\nAll were there.\nMeeting date: DATE"
  thin_line  | "Launch on DATE\n=="
  mixed_line | "Launch on DATE\n=-="
  issue      | "#123 fixed on DATE"
  issues     | "##4 and #5 fixed on DATE"
  issue_date | "#123 is open\n- Date: DATE"
  due        | "The payment is due\nDATE"
  by         | "We pay by\nDATE"
  code_date  | "# Settings\n```\n- Date: DATE\n```"
  code_title | "```\n# Settings\n```\n- Date: DATE"
  on_fence   | "``` DATE\n``` DATE"
}

// Each would be a heading if it weren't in a list, a quotation or a task.
table Lookalike | text: Str {
  alone         | "DATE"
  with_title    | "DATE Plans for TODAY"
  after_title   | "Plans for TODAY, DATE"
  hash          | "# DATE"
  labeled       | "Date: DATE"
  over_line     | "Plans for TODAY of DATE\n==="
  over_rule     | "Plans for TODAY of DATE\n---"
  over_date     | "# Plans for TODAY\n- Date: DATE"
}

table Item      | text: Str {
  open_task     | "- [ ] LINE"
  nested_task   | "  * [ ] LINE"
  numbered_task | "1. [x] LINE"
  dropped_task  | "+ [-] LINE"
  link          | "- [[LINE]]"
  emoji         | "\t- 📅 LINE"
  parentheses   | " * (LINE)"
  quoted_task   | "> - [ ] LINE"
  quoted_twice  | "> > LINE"
}

// A task, down to the indentation of a line that it takes in.
table Task    | text: Str                    | indent: Str {
  open        | "- [ ] pay\n"                | " "
  after_blank | "12. [x] pay\n\n"            | "\t"
  outer       | "* [ ] pay\n  + [ ] ask\n\n" | "  "
}

table Week   | text: Str {
  of         | "Week of"
  commencing | "Plans for TODAY, week commencing"
  beginning  | "The week beginning"
  eod        | "Standup EOD"
}

type Form =
  | hash(Depth)
  | hash_date_first(Depth)
  | labeled
  | alone
  | date_and_title(Underline?)
  | title_and_date(Separator, Underline?)
  | underlined(Underline)
  | title_over_date(Depth, DateLabel)
  | week(Depth, Week)
  | underlined_week(Underline, Week)
  | remark(Remark)
  | item(Item, Lookalike)
  | in_task(Task, Lookalike)

// A title that starts with a number such as #12 counts as any other does.
table Title | text: Str {
  words     | "Plans for TODAY"
  number    | "#12 Plans for TODAY"
}

fn Form.text(self, title: Str) -> Text {
  match self {
    :hash(depth) => "{"#".repeat(depth)} {title} of DATE"
    :hash_date_first(depth) => "{"#".repeat(depth)} DATE: plans for TODAY"
    :labeled => "Date: DATE"
    :alone => "DATE"
    :date_and_title(underline) => with_underline("DATE Plans for TODAY", underline)
    :title_and_date(separator, underline) =>
      with_underline("{title} in Leeds{separator.text}DATE", underline)
    :underlined(underline) => with_underline("{title} of DATE", underline)
    :title_over_date(depth, label) => "{"#".repeat(depth)} {title}\n{label.text} DATE"
    :week(depth, week) => "{"#".repeat(depth)} {week.text} DATE"
    :underlined_week(underline, week) => with_underline("{week.text} DATE", underline)
    :remark(remark) => remark.text
    :item(item, lookalike) => item.text.replace("LINE", lookalike.text)
    :in_task(task, lookalike) =>
      "{task.text}{task.indent}{lookalike.text.replace("\n", "\n{task.indent}")}"
  }
}

fn with_underline(line: Str, underline: Underline?) -> Text {
  if underline is some(marks) { "{line}\n{marks.text}" } else { line }
}

// Only the last of these makes a code block.
table Wrapping | text: Str {
  bare         | "FORM"
  inline       | "FORM\nRun ```make```."
  short        | "FORM\n``"
  code         | "```sh\n\nFORM\n```"
}

data Block { form: Form, title: Title, wrapping: Wrapping, is_after_blank: Bool, has_weekday: Bool }

type Blocks = List<Block> where it.size <= 12

fn Block.text(self) -> Text {
  text = @form.text(@title.text)
  if text.contains("```") { text } else { @wrapping.text.replace("FORM", text) }
}

// What a heading means for the lines below it. Above the first, any line can be a heading.
data Rank { depth: Int, allows_titles: Bool }

const top = Rank { depth: 3, allows_titles: true }
const plain_rank = Rank { depth: 1, allows_titles: true }

fn marked(depth: Int) -> Rank { Rank { depth, allows_titles: false } }

fn as_hash(depth: Int, current: Rank) -> Rank? {
  if depth <= current.depth { marked(depth) } else { none }
}

// The rank of a block that's a heading in one of the main forms.
fn Block.main_rank(self, current: Rank) -> Rank? {
  if @wrapping == :code { return none }
  match @form {
    :hash(depth) => as_hash(depth, current)
    :hash_date_first(depth) => marked(depth)
    :labeled => marked(1)
    :alone => plain_rank
    :date_and_title(_) if @is_after_blank and current.allows_titles => plain_rank
    else => none
  }
}

fn Block.fallback_rank(self, current: Rank) -> Rank? {
  if @wrapping == :code { return none }
  if @form is :title_over_date(depth, _) { return as_hash(depth, current) }
  if not @is_after_blank { return none }
  match @form {
    :underlined(underline) => as_hash(underline.depth, current)
    :date_and_title(some(underline)) => marked(underline.depth)
    :title_and_date(_, some(underline)) if underline.depth <= current.depth =>
      marked(underline.depth)
    :title_and_date(_, _) if current.allows_titles => plain_rank
    else => none
  }
}

// The ranks of the latest heading, and of the latest that counts with no fallback form above it.
data Ranks { current: Rank = top, without_fallbacks: Rank = top }

data Begun { rank: Rank, is_regardless: Bool }

fn Ranks.begun_by(self, block: Block) -> Begun? {
  // A heading in a main form counts wherever it would with no fallback form above it.
  regardless = block.main_rank(@without_fallbacks)
  rank = try (regardless else block.main_rank(@current) else block.fallback_rank(@current))
  Begun { rank, is_regardless: regardless is not none }
}

fn Ranks.begin(edit self, note: Begun) {
  @current = note.rank
  if note.is_regardless { @without_fallbacks = note.rank }
}

// A week's heading begins a note where one with any other title would, but it gets no rank.
fn Ranks.is_begun_by_week(self, block: Block) -> Bool {
  form: Form = match block.form {
    :week(depth, _) => :hash(depth)
    :underlined_week(underline, _) => :underlined(underline)
    else => return false
  }

  @begun_by(Block { ..block, form }) is not none
}

// 1 March 2027 is a Monday.
fn weekday(day: Int) -> Str {
  ["Mon", "Tue", "Wed", "Thu", "Fri", "Sat", "Sun"][(day - 1) % 7]
}

fn bracket(day: Int) -> Text { " [= {weekday(day)} 2027-03-{day.zero_pad(2)}]" }

test "every phrase is counted from the latest heading, in any mix of forms" (
  blocks: Blocks,
  has_returns: Bool,
  has_byte_order_mark: Bool,
  has_open_fence: Bool,
) {
  var expected = "", today = "today [= ! the note has no date]"
  var ranks = Ranks {}
  for at, block in blocks {
    day = at + 1
    var date = "{if block.has_weekday { "{weekday(day)} " } else { "" }}{day} March 2027"
    placed = Block { ..block, is_after_blank: block.is_after_blank or at == 0 }
    if ranks.begun_by(placed) is some(note) {
      ranks.begin(note)
      today = "today{bracket(day)}"
    } else if ranks.is_begun_by_week(placed) {
      today = "today{bracket(day)}"
    } else if block.form is :week(_, week) | :underlined_week(_, week) and week != :eod {
      monday = day - (day - 1) % 7
      date.add("{bracket(monday).trim_suffix("]")} to Sun 2027-03-{(monday + 6).zero_pad(2)}]")
    } else {
      date.add(bracket(day))
    }

    if block.is_after_blank { expected.add("\n") }
    expected.add("{block.text()}\nWe start TODAY.\n".replace("DATE", date).replace("TODAY", today))
  }

  if has_open_fence { expected.add("```\n# 31 March 2027\ntoday{bracket(31)}\n") }
  if has_byte_order_mark { expected.insert(0, "\u{feff}") }
  if has_returns { expected = expected.replace("\n", "\r\n") }
  expect annotate(brackets.remove(expected), Conventions {}).utf8_lossy() == expected
}
