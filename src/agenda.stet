// The third output: what's overdue, what's due, and what has to be checked by hand.
import ./brackets
import ./checklists { Checklist, Status }
import ./conventions { Conventions }
import ./listing
import ./notes

pub type Entry =
  | phrase(listing.Entry, Status?)   // It has the status of its task, if it's in one.
  | bare_task(source: Text, Status)  // a task with no phrase of its own

// The text may have been annotated already.
pub fn entries(name: Str, annotated: [u8], conventions: Conventions) -> List<Entry> {
  text = brackets.remove(annotated)
  scan = notes.scan(text, conventions)
  listed = listing.entries_of(name, text, scan.findings)
  checklist = checklists.find(text, scan.note_starts)
  phrase_entries(listed, checklist) + bare_task_entries(name, listed, checklist)
}

fn phrase_entries(listed: [listing.Entry], checklist: Checklist) -> List<Entry> {
  listed.map(phrase => {
    Entry.phrase(phrase, checklist.task_at(phrase.line).map(index => checklist.tasks[index].status))
  })
}

fn bare_task_entries(name: Str, listed: [listing.Entry], checklist: Checklist) -> List<Entry> {
  with_phrases = Set.of(listed.filter_map(phrase => checklist.task_at(phrase.line)))
  var bare = List<Entry>()
  for index, task in checklist.tasks {
    if with_phrases.has(index) { continue }
    bare.push(:bare_task(listing.source(name, task.line, task.text), task.status))
  }

  bare
}
