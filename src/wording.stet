// What the outputs say of a phrase, for claims to compare the code with. None of this is built.
part of readings

spec fn weekday_name(weekday: Weekday) -> [u8] {
  match weekday {
    :monday => "Monday"
    :tuesday => "Tuesday"
    :wednesday => "Wednesday"
    :thursday => "Thursday"
    :friday => "Friday"
    :saturday => "Saturday"
    :sunday => "Sunday"
  }
}

spec fn date_wording(day: Day) -> [u8] { "{date_of(day)}" }

spec fn day_wording(day: Day) -> [u8] {
  weekday_name(weekday_of(day))[..3] + " " + date_wording(day)
}

spec fn days_wording(days: Span) -> [u8] {
  if days.first == days.last { return day_wording(days.first) }
  day_wording(days.first) + " to " + day_wording(days.last)
}

spec fn denial_wording(weekday: Weekday) -> [u8] { "not a " + weekday_name(weekday) + ")" }

// A contradiction names its date, unless that's the reading's only day.
spec fn clash_wording(clash: Clash, days: Span) -> [u8] {
  if days.first == clash.day and days.last == clash.day {
    return " (! " + denial_wording(clash.written)
  }

  " (! " + date_wording(clash.day) + " is " + denial_wording(clash.written)
}

spec fn reading_wording(reading: Reading) -> [u8] {
  days_wording(reading.days) + reading.clashes.flat_map(clash => clash_wording(clash, reading.days))
}

pub spec fn Resolution.wording(self) -> [u8] {
  opaque
  match self {
    :dated(readings, :whole) => readings.map(reading_wording).join(" or ")
    :dated(readings, :starting_point) =>
      readings.map(reading_wording).join(" or ") + " (! starting point only)"
    :failed(problem) => "! " + problem.message
  }
}

pub spec fn Resolution.needs_mark(self) -> Bool {
  :dated(readings, role) = self else return true
  readings.size > 1
    or role == :starting_point
    or any reading in readings { reading.clashes.size > 0 }
}

// Whatever the wording around them, no reading and no contradiction is left out of a label.
pub proof fn a_label_hides_nothing(resolution: Resolution, reading: Reading) {
  require resolution is :dated(readings, _) and readings.has(reading)

  claim resolution.wording().contains(days_wording(reading.days))
  claim every clash in reading.clashes {
    resolution.wording().contains(clash_wording(clash, reading.days))
  }

  spec own = reading_wording(reading)
  prove resolution.wording().contains(own)
  prove every clash in reading.clashes {
    resolution.wording().contains(clash_wording(clash, reading.days))
  } by {
    has_each_clash(reading.clashes, reading.days, clash)
  }
}

proof fn has_each_clash(clashes: [Clash], days: Span, clash: Clash) {
  require clashes.has(clash)
  claim clashes.flat_map(each => clash_wording(each, days)).contains(clash_wording(clash, days))
}
