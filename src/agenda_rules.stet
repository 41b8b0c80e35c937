// The terms in which agenda.stet claims where each entry goes. None of this is built.
part of agenda

spec fn Entry.is_done(self) -> Bool {
  self is :phrase(_, some(task)) | :bare_task(_, task) and task.is_done
}

spec fn Entry.is_open_task(self) -> Bool { self is not :phrase(_, none) and not @is_done() }

spec fn Entry.is_for(self, who: [Text]) -> Bool {
  who.is_empty()
    or (self is :phrase(_, some(task)) | :bare_task(_, task)
      and any name in who { task.owners.has(name) })
}

spec fn Entry.readings(self) -> [Reading] {
  if self is :phrase(phrase, _) and phrase.resolution is :dated(readings, _) {
    readings
  } else {
    []
  }
}

spec fn Entry.needs_checking(self) -> Bool {
  is_starting_point = self is :phrase(phrase, _) and phrase.resolution is :dated(_, :starting_point)
  has_wrong_weekday = any reading in @readings() { reading.clashes.size > 0 }
  @readings().is_empty() or (@is_open_task() and (is_starting_point or has_wrong_weekday))
}

spec fn is_late(reading: Reading, query: Query) -> Bool { reading.days.last < query.window.first }

spec fn is_in_window(reading: Reading, query: Query) -> Bool {
  max(reading.days.first, query.window.first) <= min(reading.days.last, query.window.last)
}
