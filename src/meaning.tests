const usual = Choice {
  next: :nearest,
  week_start: :monday,
  week_edges: :work,
  date_order: :dmy,
  same_day: :today,
  direction: :ahead,
  year_start: :january,
  year_name: :start,
}

// The note was written on Wednesday 6 January 2027.
fn context(choice: Choice) -> Context { Context { written: day_from(2027, 1, 6), choice } }

fn shown(days: Span) -> Text {
  first = date_of(days.first)
  if days.size() == 1 { "{first}" } else { "{first} {date_of(days.last)}" }
}

fn means(anchor: Anchor, choice: Choice = usual) -> Text { shown(context(choice).anchor(anchor)) }

test "next, this and last depend on the rule, and on when the week starts" {
  by_calendar = Choice { ..usual, next: :calendar }
  expect means(:weekday(:friday, :next)) == "2027-01-08"
  expect means(:weekday(:friday, :next), by_calendar) == "2027-01-15"
  expect means(:weekday(:sunday, :next), by_calendar) == "2027-01-17"
  expect means(:weekday(:sunday, :next), Choice { ..by_calendar, week_start: :sunday })
    == "2027-01-10"
  expect means(:weekday(:monday, :this)) == "2027-01-11"
  expect means(:weekday(:monday, :this), by_calendar) == "2027-01-04"
  expect means(:weekend(:next)) == "2027-01-09 2027-01-10"
  expect means(:weekend(:next), by_calendar) == "2027-01-16 2027-01-17"
  expect means(:month(:march, :next)) == "2027-03-01 2027-03-31"
  expect means(:month(:march, :next), by_calendar) == "2028-03-01 2028-03-31"
}

test "quarters follow the start of the year" {
  from_february = Choice { ..usual, year_start: :february }
  expect means(:periods_away(:quarter, 1)) == "2027-04-01 2027-06-30"
  expect means(:periods_away(:quarter, 1), from_february) == "2027-02-01 2027-04-30"
  expect means(:quarter(4), from_february) == "2026-11-01 2027-01-31"
  expect means(:periods_away(:year, 0), from_february) == "2027-01-01 2027-12-31"
  expect means(:periods_away(:fiscal_year, 0), from_february) == "2026-02-01 2027-01-31"
}

test "a name alone goes in the chosen direction" {
  behind = Choice { ..usual, direction: :behind }
  recent = Choice { ..usual, direction: :recent }
  expect means(:weekday(:monday, none), behind) == "2027-01-04"
  expect means(:weekday(:wednesday, none)) == "2027-01-06"
  expect means(:weekday(:wednesday, none), Choice { ..usual, same_day: :week_away }) == "2027-01-13"
  expect means(:day_of_month(5)) == "2027-02-05"
  expect means(:day_of_month(7), behind) == "2026-12-07"
  expect means(:month(:october, none), recent) == "2026-10-01 2026-10-31"
  expect means(:month(:september, none), recent) == "2027-09-01 2027-09-30"
}

test "dates in figures follow the order, and have to exist" {
  expect means(:numeric(3, 4, 2027)) == "2027-04-03"
  expect means(:numeric(3, 4, none), Choice { ..usual, date_order: :mdy }) == "2027-03-04"
  expect means(:numeric(3, 14, none)) fails :no_such_date
  expect means(:iso(2027, 2, 29)) fails :no_such_date
}

test "only a full date needs no note" {
  undated = Context { written: none, choice: usual }
  expect shown(undated.anchor(:iso(2027, 3, 15))) == "2027-03-15"
  expect undated.anchor(:days_away(1)) fails :undated_note
}

fn nested(anchor: Anchor, steps: [Step], choice: Choice = usual) -> Text {
  shown(context(choice).read(Phrase { chain: Chain { anchor, steps: copy steps } }).days)
}

fn exactly(count: phrases.Count, unit: Unit) -> Length {
  Length { least: count, most: count, unit }
}

test "steps apply from the inside out" {
  expect nested(:weekday(:tuesday, :next), [:slide(exactly(1, :week))]) == "2027-01-19"
  expect nested(:periods_away(:quarter, 1), [:part(:end)]) == "2027-06-30"
  expect nested(:day_of_month(15), [:beyond(1, :weekday(:friday), :after)]) == "2027-01-22"
  expect nested(:month(:may, none), [:part(:end), :shift(exactly(2, :working_day), :before)])
    == "2027-05-27"
}

test "a range is counted from its nearer end, or moved as a whole" {
  february = Anchor.month(:february, none)
  expect nested(february, [:shift(exactly(1, :day), :after)]) == "2027-03-01"
  expect nested(february, [:shift(exactly(1, :day), :before)]) == "2027-01-31"
  expect nested(february, [:slide(exactly(1, :month))]) == "2027-03-01 2027-03-31"
}

test "a place in a month has to be in it" {
  february = Anchor.month(:february, none)
  expect nested(february, [:last_in(1, :working_day)]) == "2027-02-26"
  expect nested(february, [:nth_in(5, :weekday(:friday))]) fails :no_such_date
  expect nested(february, [:days_in(30, 30)]) fails :no_such_date
}

test "a year that starts in April has two names" {
  from_april = Choice { ..usual, year_start: :april }
  expect nested(:year(2028), [:quarter_in(1)], from_april) == "2028-04-01 2028-06-30"
  expect nested(:year(2028), [:quarter_in(1)], Choice { ..from_april, year_name: :end })
    == "2027-04-01 2027-06-30"
}

test "a weekday chooses the nearest date if it fits, and clashes otherwise" {
  expect nested(:day_of_month(4), [:check(:monday, none)]) == "2027-01-04"
  wrong = Chain {
    anchor: :day_of_month(15),
    steps: [:check(:thursday, none), :slide(exactly(1, :week))],
  }

  expect context(usual).read(Phrase { chain: wrong }) == Reading {
    days: only(day_from(2027, 1, 22)),
    clashes: [Clash { written: :thursday, day: day_from(2027, 1, 15) }],
  }
}

test "the end of a range is counted from its start" {
  range = Phrase {
    chain: Chain { anchor: :weekday(:monday, none) },
    until: Chain { anchor: :weekday(:friday, none) },
  }

  expect shown(context(usual).read(range).days) == "2027-01-11 2027-01-15"
}

// This ends in a date or a Problem, and never in a panic.
test "any steps on any day" (written: Day, choice: Choice, month: Month, steps: List<Step>) {
  chain = Chain { anchor: :month(month, none), steps }
  _ = Context { written, choice }.read(Phrase { chain }) catch _ { return }
}
