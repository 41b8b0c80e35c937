// The third output: what's overdue, what's due, and what has to be checked by hand.
import ./brackets
import ./calendar { Span }
import ./checklists { Checklist, Status, Task }
import ./conventions { Conventions }
import ./lines
import ./listing
import ./meaning { Reading }
import ./notes

part agenda_rules

pub type Entry =
  | phrase(listing.Entry, Status?)   // It has the status of its task, if it's in one.
  | bare_task(source: Text, Status)  // a task with no phrase of its own

pub data Query {
  window: Span,
  who: List<Text>,  // Each is an `owner_key`. With none, everything is wanted.
}

table Group     | title: Str {
  overdue       | "Overdue"
  maybe_overdue | "Maybe overdue"
  due           | "Due"
  check         | "Check"
  done          | "done"
  not_yours     | "not yours"
  other_days    | "on other days"
}

const shown_groups: [Group; 4] = [:overdue, :maybe_overdue, :due, :check]
const counted_groups: [Group; 3] = [:done, :not_yours, :other_days]

// The text may have been annotated already.
pub fn entries(name: Str, annotated: [u8], conventions: Conventions) -> List<Entry> {
  // The phrases are list's own entries. No query is passed in, so --on can't change them.
  spec of_list = listing.entries(name, annotated, conventions)
  spec plain = brackets.remove(annotated)
  spec found = checklists.find(lines.split(plain))
  claim identical(result, phrase_entries(of_list, found) + bare_task_entries(name, of_list, found))

  text = brackets.remove(annotated)
  scan = notes.scan(text, conventions)
  listed = listing.entries_of(name, text, scan.findings)
  phrase_entries(listed, scan.checklist) + bare_task_entries(name, listed, scan.checklist)
}

fn phrase_entries(listed: [listing.Entry], checklist: Checklist) -> List<Entry> {
  claim result.size == listed.size
  claim every at, phrase in listed { result[at].is_of(phrase, checklist) }

  listed.map(phrase => {
    Entry.phrase(phrase, checklist.task_at(phrase.line).map(index => checklist.tasks[index].status))
  })
}

fn bare_task_entries(name: Str, listed: [listing.Entry], checklist: Checklist) -> List<Entry> {
  // Each task that no phrase stands for has one entry, in the order of the text.
  spec indexes =
    range_list(0, checklist.tasks.size).filter(index => is_bare(index, listed, checklist))
  claim identical(result, indexes.map(index => bare_task_entry(name, checklist.tasks[index])))

  with_phrases = Set.of(listed.filter_map(phrase => checklist.task_at(phrase.line)))
  var bare = List<Entry>()
  for index, task in checklist.tasks {
    if not with_phrases.has(index) { bare.push(bare_task_entry(name, task)) }
  }

  bare
}

fn bare_task_entry(name: Str, task: Task) -> Entry {
  :bare_task(listing.source(name, task.line, task.text), task.status)
}

fn Entry.task(self) -> Status? {
  match self {
    :phrase(_, task) => task
    :bare_task(_, task) => task
  }
}

fn Query.wants(self, task: Status?) -> Bool {
  @who.is_empty() or (task is some(status) and @who.any(name => status.owners.has(name)))
}

fn Entry.group(self, query: Query) -> Group {
  claim (result == :done) == @is_done()
  claim (result == :not_yours) == (not @is_done() and not @is_for(query.who))
  claim (result == :check) == (not @is_done() and @is_for(query.who) and @needs_checking())

  // Nothing is overdue unless it's open, and late on every reading.
  claim if result == :overdue {
    @is_open_task()
      and @readings().size > 0
      and every reading in @readings() { is_late(reading, query) }
  }

  // No open task of mine is hidden if any reading is late or in the window.
  claim if @is_open_task() and @is_for(query.who) and not shown_groups.has(result) {
    @readings().size > 0 and every reading in @readings() { reading.days.first > query.window.last }
  }

  // The rest go by their dates.
  spec may_be_late = @is_open_task() and any reading in @readings() { is_late(reading, query) }
  claim if result is not :done | :not_yours | :check {
    (result is :overdue | :maybe_overdue) == may_be_late
  }

  claim if result == :maybe_overdue {
    any reading in @readings() { not is_late(reading, query) }
  }

  claim if result is :due | :other_days {
    (result == :due) == any reading in @readings() { is_in_window(reading, query) }
  }

  task = @task()
  if task is some(status) and status.is_done { return :done }
  if not query.wants(task) { return :not_yours }
  :phrase(phrase, _) = self else return :check
  :dated(readings, role) = phrase.resolution else return :check
  if task is not none {
    has_wrong_weekday = readings.any(reading => not reading.clashes.is_empty())
    if role == :starting_point or has_wrong_weekday { return :check }
    if readings.all(reading => reading.days.last < query.window.first) { return :overdue }
    if readings.any(reading => reading.days.last < query.window.first) { return :maybe_overdue }
  }

  if readings.any(reading => reading.days.overlaps(query.window)) { :due } else { :other_days }
}

pub fn report(all: [Entry], query: Query) -> Text {
  // Each entry is shown or counted with its own group, and with no other.
  claim result
    == section(:overdue, in_group(all, :overdue, query))
      + section(:maybe_overdue, in_group(all, :maybe_overdue, query))
      + section(:due, in_group(all, :due, query))
      + section(:check, in_group(all, :check, query))
      + "Not shown: {in_group(all, :done, query).size} done, "
      + "{in_group(all, :not_yours, query).size} not yours, "
      + "{in_group(all, :other_days, query).size} on other days.\n"

  sections =
    shown_groups.map(group => section(group, all.filter(entry => entry.group(query) == group)))
  counts =
    counted_groups.map(group => "{all.count(entry => entry.group(query) == group)} {group.title}")
  "{sections.join("")}Not shown: {counts.join(", ")}.\n"
}

fn section(group: Group, members: [Entry]) -> Text {
  claim result.is_empty() == members.is_empty()
  claim if not members.is_empty() {
    result
      == group.title
        + ":\n"
        + listing.report(phrases_among(members))
        + members.flat_map(bare_task_lines)
        + "\n"
  }

  if members.is_empty() { return "" }
  var phrases = List<listing.Entry>(), bare_tasks = ""
  for entry in members {
    match entry {
      :phrase(phrase, _) => phrases.push(phrase)
      :bare_task(source, _) => bare_tasks.add("? ! no date found\n    {source}\n")
    }
  }

  "{group.title}:\n{listing.report(phrases)}{bare_tasks}\n"
}
