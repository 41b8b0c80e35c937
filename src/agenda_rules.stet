// The terms in which agenda.stet claims that no entry is lost, and where each goes.
part of agenda

spec fn Entry.is_done(self) -> Bool {
  self is :phrase(_, some(task)) | :bare_task(_, task) and task.is_done
}

spec fn Entry.is_open_task(self) -> Bool { self is not :phrase(_, none) and not @is_done() }

spec fn Entry.is_for(self, who: [Text]) -> Bool {
  who.is_empty()
    or (self is :phrase(_, some(task)) | :bare_task(_, task)
      and any name in who { task.owners.has(name) })
}

spec fn Entry.readings(self) -> [Reading] {
  if self is :phrase(phrase, _) and phrase.resolution is :dated(readings, _) {
    readings
  } else {
    []
  }
}

spec fn Entry.needs_checking(self) -> Bool {
  is_starting_point = self is :phrase(phrase, _) and phrase.resolution is :dated(_, :starting_point)
  has_wrong_weekday = any reading in @readings() { reading.clashes.size > 0 }
  @readings().is_empty() or (@is_open_task() and (is_starting_point or has_wrong_weekday))
}

spec fn is_late(reading: Reading, query: Query) -> Bool { reading.days.last < query.window.first }

spec fn is_in_window(reading: Reading, query: Query) -> Bool {
  max(reading.days.first, query.window.first) <= min(reading.days.last, query.window.last)
}

// Whether this is the entry of a phrase, with the status of the task that its line is in.
spec fn Entry.is_of(self, listed: listing.Entry, checklist: Checklist) -> Bool {
  :phrase(phrase, status) = self else return false
  phrase == listed and match checklist.innermost.get(listed.line - 1) {
    some(some(index)) => identical(status, checklist.tasks.get(index)?.status)
    else => status is none
  }
}

spec fn is_bare(index: Int, listed: [listing.Entry], checklist: Checklist) -> Bool {
  not any phrase in listed {
    checklist.innermost.get(phrase.line - 1) is some(some(own)) and own == index
  }
}

spec fn in_group(all: [Entry], group: Group, query: Query) -> [Entry] {
  all.filter(entry => entry.group(query) == group)
}

spec fn phrases_among(all: [Entry]) -> [listing.Entry] {
  all.filter_map(entry => if entry is :phrase(phrase, _) { phrase } else { none })
}

spec fn bare_task_lines(entry: Entry) -> [u8] {
  if entry is :bare_task(source, _) { "? ! no date found\n    " + source + "\n" } else { "" }
}
