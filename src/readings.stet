// Gathers a phrase's readings under all the choices that the conventions allow, and words them.
import ./calendar { Day, Problem, Span, Weekday, date_of, weekday_of }
import ./conventions { Choice }
import ./meaning { Clash, Context, Reading }
import ./phrases { Phrase }

part wording

type Readings = List<Reading> where it.size > 0

// Whether a phrase is all of what was meant, or only the "Friday" of "48 hours before Friday".
pub type Role = whole | starting_point

// A choice that gives no date only matters if none does: 13/4 is plainly in April.
pub type Resolution = dated(Readings, Role) | failed(Problem)

type Outcome = dated(Reading) | failed(Problem)

// The note's heading is read under the same choice as the phrase, since it may be ambiguous too.
fn outcome(phrase: Phrase, heading: Phrase?, choice: Choice) -> Outcome {
  spec defined = Context { written: written_on(heading, choice), choice }
  claim if result is :dated(reading) { defined.is_phrase(reading, phrase) }
  claim if defined.is_possible(phrase) { result is :dated(_) }

  context = Context { written: written_on(heading, choice), choice }
  :dated(context.read(phrase) catch problem { return :failed(problem) })
}

fn written_on(heading: Phrase?, choice: Choice) -> Day? {
  // A note's day is the first that its heading means.
  spec undated = Context { written: none, choice }
  claim if result is some(day) {
    heading is some(named)
      and any meant: Reading { undated.is_phrase(meant, named) and meant.days.first == day }
  }

  claim if heading is some(named) and undated.is_possible(named) { result is not none }

  date = try heading
  reading = Context { written: none, choice }.read(date) catch _ { return none }
  reading.days.first
}

pub fn resolve(phrase: Phrase, role: Role, heading: Phrase?, choices: [Choice]) -> Resolution {
  require choices.size > 0

  // Every choice's reading is there, and each reading is some choice's.
  claim every choice in choices {
    if outcome(phrase, heading, choice) is :dated(reading) {
      result is :dated(readings, _) and readings.has(reading)
    }
  }

  claim if result is :dated(readings, _) {
    every reading in readings {
      any choice in choices { outcome(phrase, heading, choice) == :dated(reading) }
    }
  }

  claim if result is :dated(readings, _) {
    every reading in readings { readings[0].days.first <= reading.days.first }
  }

  // No reading is given twice, which would make a certain phrase look doubtful.
  claim if result is :dated(readings, _) {
    every reading in readings { readings.count_of(reading) == 1 }
  }

  claim if result is :failed(problem) {
    any choice in choices { outcome(phrase, heading, choice) == :failed(problem) }
  }

  // A phrase that isn't marked can be relied on: no allowed choice gives it another date, or finds
  // a wrong weekday in it.
  claim if not result.is_doubtful() {
    every choice in choices {
      if outcome(phrase, heading, choice) is :dated(reading) {
        reading.clashes.is_empty() and result is :dated([only], _) and only == reading
      }
    }
  }

  // A starting point is never certain, and nothing else is taken for one.
  claim if role == :starting_point { result.is_doubtful() }
  claim if result is :dated(_, recorded) { recorded == role }

  var readings = List<Reading>(), problem: Problem? = none
  for choice in choices {
    match outcome(phrase, heading, choice) {
      :dated(reading) => readings.push_unique(reading)
      :failed(reason) => problem = problem else reason
    }
  }

  if readings.is_empty() {
    return :failed(problem else panic("a choice gives a date or a problem"))
  }

  readings.sort_by(reading => (reading.days.first, reading.days.last))
  :dated(readings, role)
}

pub fn Resolution.is_doubtful(self) -> Bool {
  claim result == @needs_mark()

  not (self is :dated([reading], :whole) and reading.clashes.is_empty())
}

pub fn Resolution.label(self) -> Text {
  claim result == @wording()
  claim if self is :dated(_, :starting_point) { result.ends_with(" (! starting point only)") }

  match self {
    :dated(readings, role) => {
      dates = readings.map(reading_label).join(" or ")
      if role == :starting_point { dates + " (! starting point only)" } else { dates }
    }
    :failed(problem) => "! {problem.message}"
  }
}

fn reading_label(reading: Reading) -> Text {
  claim result == reading_wording(reading)

  var label = day_label(reading.days.first)
  if reading.days.size() > 1 { label.add(" to {day_label(reading.days.last)}") }
  for clash in reading.clashes { label.add(" (! {clash_label(clash, reading.days)})") }
  label
}

fn day_label(day: Day) -> Text {
  claim result == day_wording(day)

  "{weekday_of(day).title.first_bytes(3)} {date_of(day)}"
}

fn clash_label(clash: Clash, days: Span) -> Text {
  claim " (! {result})" == clash_wording(clash, days)

  denial = "not a {clash.written.title}"
  if days.size() == 1 and days.first == clash.day {
    denial
  } else {
    "{date_of(clash.day)} is {denial}"
  }
}
