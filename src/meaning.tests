import time

const usual = Choice {
  next: :nearest,
  week_start: :monday,
  week_edges: :work,
  date_order: :dmy,
  same_day: :today,
  direction: :ahead,
  year_start: :january,
  year_name: :start,
}

// The note was written on Wednesday 6 January 2027.
fn context(choice: Choice) -> Context { Context { written: day_from(2027, 1, 6), choice } }

fn shown(days: Span) -> Text {
  first = date_of(days.first)
  if days.size() == 1 { "{first}" } else { "{first} {date_of(days.last)}" }
}

fn means(anchor: Anchor, choice: Choice = usual) -> Text { shown(context(choice).anchor(anchor)) }

test "next, this and last depend on the rule, and on when the week starts" {
  by_calendar = Choice { ..usual, next: :calendar }
  expect means(:weekday(:friday, :next)) == "2027-01-08"
  expect means(:weekday(:friday, :next), by_calendar) == "2027-01-15"
  expect means(:weekday(:sunday, :next), by_calendar) == "2027-01-17"
  expect means(:weekday(:sunday, :next), Choice { ..by_calendar, week_start: :sunday })
    == "2027-01-10"
  expect means(:weekday(:monday, :this)) == "2027-01-11"
  expect means(:weekday(:monday, :this), by_calendar) == "2027-01-04"
  expect means(:weekend(:next)) == "2027-01-09 2027-01-10"
  expect means(:weekend(:next), by_calendar) == "2027-01-16 2027-01-17"
  expect means(:month(:march, :next)) == "2027-03-01 2027-03-31"
  expect means(:month(:march, :next), by_calendar) == "2028-03-01 2028-03-31"
}

test "quarters follow the start of the year" {
  from_february = Choice { ..usual, year_start: :february }
  expect means(:periods_away(:quarter, 1)) == "2027-04-01 2027-06-30"
  expect means(:periods_away(:quarter, 1), from_february) == "2027-02-01 2027-04-30"
  expect means(:quarter(4), from_february) == "2026-11-01 2027-01-31"
  expect means(:periods_away(:year, 0), from_february) == "2027-01-01 2027-12-31"
  expect means(:periods_away(:fiscal_year, 0), from_february) == "2026-02-01 2027-01-31"
}

test "a name alone goes in the chosen direction" {
  behind = Choice { ..usual, direction: :behind }
  recent = Choice { ..usual, direction: :recent }
  expect means(:weekday(:monday, none), behind) == "2027-01-04"
  expect means(:weekday(:wednesday, none)) == "2027-01-06"
  expect means(:weekday(:wednesday, none), Choice { ..usual, same_day: :week_away }) == "2027-01-13"
  expect means(:day_of_month(5)) == "2027-02-05"
  expect means(:day_of_month(7), behind) == "2026-12-07"
  expect means(:month(:october, none), recent) == "2026-10-01 2026-10-31"
  expect means(:month(:september, none), recent) == "2027-09-01 2027-09-30"
}

test "dates in figures follow the order, and have to exist" {
  expect means(:numeric(3, 4, 2027)) == "2027-04-03"
  expect means(:numeric(3, 4, none), Choice { ..usual, date_order: :mdy }) == "2027-03-04"
  expect means(:numeric(3, 14, none)) fails :no_such_date
  expect means(:iso(2027, 2, 29)) fails :no_such_date
}

test "only a full date needs no note" {
  undated = Context { written: none, choice: usual }
  expect shown(undated.anchor(:iso(2027, 3, 15))) == "2027-03-15"
  expect undated.anchor(:days_away(1)) fails :undated_note
}
