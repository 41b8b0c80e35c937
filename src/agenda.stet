// The third output: what's overdue, what's due, and what has to be checked by hand.
import ./brackets
import ./calendar { Span }
import ./checklists { Checklist, Status }
import ./conventions { Conventions }
import ./listing
import ./meaning { Reading }
import ./notes

part agenda_rules

pub type Entry =
  | phrase(listing.Entry, Status?)   // It has the status of its task, if it's in one.
  | bare_task(source: Text, Status)  // a task with no phrase of its own

pub data Query {
  window: Span,
  who: List<Text>,  // Each is an `owner_key`. With none, everything is wanted.
}

table Group     | title: Str {
  overdue       | "Overdue"
  maybe_overdue | "Maybe overdue"
  due           | "Due"
  check         | "Check"
  done          | "done"
  not_yours     | "not yours"
  other_days    | "on other days"
}

const shown_groups: [Group; 4] = [:overdue, :maybe_overdue, :due, :check]
const counted_groups: [Group; 3] = [:done, :not_yours, :other_days]

// The text may have been annotated already.
pub fn entries(name: Str, annotated: [u8], conventions: Conventions) -> List<Entry> {
  text = brackets.remove(annotated)
  scan = notes.scan(text, conventions)
  listed = listing.entries_of(name, text, scan.findings)
  checklist = checklists.find(text, scan.note_starts)
  phrase_entries(listed, checklist) + bare_task_entries(name, listed, checklist)
}

fn phrase_entries(listed: [listing.Entry], checklist: Checklist) -> List<Entry> {
  listed.map(phrase => {
    Entry.phrase(phrase, checklist.task_at(phrase.line).map(index => checklist.tasks[index].status))
  })
}

fn bare_task_entries(name: Str, listed: [listing.Entry], checklist: Checklist) -> List<Entry> {
  with_phrases = Set.of(listed.filter_map(phrase => checklist.task_at(phrase.line)))
  var bare = List<Entry>()
  for index, task in checklist.tasks {
    if with_phrases.has(index) { continue }
    bare.push(:bare_task(listing.source(name, task.line, task.text), task.status))
  }

  bare
}

fn Entry.task(self) -> Status? {
  match self {
    :phrase(_, task) => task
    :bare_task(_, task) => task
  }
}

fn Query.wants(self, task: Status?) -> Bool {
  @who.is_empty() or (task is some(status) and @who.any(name => status.owners.has(name)))
}

fn Entry.group(self, query: Query) -> Group {
  claim (result == :done) == @is_done()
  claim (result == :not_yours) == (not @is_done() and not @is_for(query.who))
  claim (result == :check) == (not @is_done() and @is_for(query.who) and @needs_checking())

  // Nothing is overdue unless it's open, and late on every reading.
  claim if result == :overdue {
    @is_open_task()
      and @readings().size > 0
      and every reading in @readings() { is_late(reading, query) }
  }

  // No open task of mine is hidden if any reading is late or in the window.
  claim if @is_open_task() and @is_for(query.who) and not shown_groups.has(result) {
    @readings().size > 0 and every reading in @readings() { reading.days.first > query.window.last }
  }

  // The rest go by their dates.
  spec may_be_late = @is_open_task() and any reading in @readings() { is_late(reading, query) }
  claim if result is not :done | :not_yours | :check {
    (result is :overdue | :maybe_overdue) == may_be_late
  }

  claim if result == :maybe_overdue {
    any reading in @readings() { not is_late(reading, query) }
  }

  claim if result is :due | :other_days {
    (result == :due) == any reading in @readings() { is_in_window(reading, query) }
  }

  task = @task()
  if task is some(status) and status.is_done { return :done }
  if not query.wants(task) { return :not_yours }
  :phrase(phrase, _) = self else return :check
  :dated(readings, role) = phrase.resolution else return :check
  if task is not none {
    has_wrong_weekday = readings.any(reading => not reading.clashes.is_empty())
    if role == :starting_point or has_wrong_weekday { return :check }
    if readings.all(reading => reading.days.last < query.window.first) { return :overdue }
    if readings.any(reading => reading.days.last < query.window.first) { return :maybe_overdue }
  }

  if readings.any(reading => reading.days.overlaps(query.window)) { :due } else { :other_days }
}

pub fn report(all: [Entry], query: Query) -> Text {
  sections =
    shown_groups.map(group => section(group, all.filter(entry => entry.group(query) == group)))
  counts =
    counted_groups.map(group => "{all.count(entry => entry.group(query) == group)} {group.title}")
  "{sections.join("")}Not shown: {counts.join(", ")}.\n"
}

fn section(group: Group, members: [Entry]) -> Text {
  if members.is_empty() { return "" }
  var phrases = List<listing.Entry>(), bare_tasks = ""
  for entry in members {
    match entry {
      :phrase(phrase, _) => phrases.push(phrase)
      :bare_task(source, _) => bare_tasks.add("? ! no date found\n    {source}\n")
    }
  }

  "{group.title}:\n{listing.report(phrases)}{bare_tasks}\n"
}
