// Compares annotate with a slow model, which is written from PHRASES.md. The model turns over the
// calendar's pages one at a time, and calls nothing of the program's or of the time library's.
import ./annotate { annotate }
import ./conventions { Conventions }

data Page { year: Int, month: Int, day: Int, weekday: Int }  // Monday is 0.
data Days { first: Page, last: Page }

pub const weekday_names: [Str] = [
  "Monday", "Tuesday", "Wednesday", "Thursday", "Friday", "Saturday", "Sunday",
]

const month_names: [Str] = [
  "January", "February", "March", "April", "May", "June", "July", "August", "September", "October",
  "November", "December",
]

fn month_size(year: Int, month: Int) -> Int {
  is_leap = year % 400 == 0 or (year % 4 == 0 and year % 100 != 0)
  [31, if is_leap { 29 } else { 28 }, 31, 30, 31, 30, 31, 31, 30, 31, 30, 31][month - 1]
}

// `way` is 1 or -1.
fn Page.turn(self, way: Int) -> Page {
  weekday = (@weekday + 7 + way) % 7
  if 1 <= @day + way <= month_size(@year, @month) {
    return Page { ..self, day: @day + way, weekday }
  }

  month = (@month + 11 + way) % 12 + 1
  year = if month == @month + way { @year } else { @year + way }
  Page { year, month, day: if way == 1 { 1 } else { month_size(year, month) }, weekday }
}

// The first page that's wanted, starting with this one.
fn Page.seek(self, way: Int, is_wanted: fn(Page) -> Bool) -> Page {
  var page = self
  while not is_wanted(page) { page = page.turn(way) }
  page
}

// The nth page that's wanted, leaving out this one.
fn Page.nth(self, count: Int, way: Int, is_wanted: fn(Page) -> Bool) -> Page {
  var page = self
  for _ in 0..count { page = page.turn(way).seek(way, is_wanted) }
  page
}

fn Page.key(self) -> Int { (@year * 100 + @month) * 100 + @day }

fn Page.iso(self) -> Text { "{@year}-{@month.zero_pad(2)}-{@day.zero_pad(2)}" }

fn Page.label(self) -> Text { "{weekday_names[@weekday].first_bytes(3)} {@iso()}" }

fn one(page: Page) -> Days { Days { first: page, last: page } }

fn Days.label(self) -> Text {
  if @first == @last { @first.label() } else { "{@first.label()} to {@last.label()}" }
}

type Small = Int where 1 <= it <= 3
type WeekdayNumber = Int where 0 <= it < weekday_names.size
type DayNumber = Int where 1 <= it <= 28
type Period = week | month | quarter

table Which | way: Int {
  last      | -1
  this      | 0
  next      | 1
}

table Way | way: Int {
  before  | -1
  after   | 1
}

data Rules { by_calendar: Bool, from_sunday: Bool, from_february: Bool, working_week: Bool }

fn Rules.begins(self, period: Period, page: Page) -> Bool {
  match period {
    :week => page.weekday == if @from_sunday { 6 } else { 0 }
    :month => page.day == 1
    :quarter => page.day == 1 and page.month % 3 == if @from_february { 2 } else { 1 }
  }
}

// The period that holds a page, or the one before or after that.
fn Rules.period(self, period: Period, page: Page, way: Int) -> Days {
  start = page.seek(-1, p => @begins(period, p))
  first = start.nth(way.abs(), way, p => @begins(period, p))
  Days { first, last: first.nth(1, 1, p => @begins(period, p)).turn(-1) }
}

type Inner =
  | tomorrow
  | weekday(Which, WeekdayNumber)
  | day(DayNumber)
  | period(Which, Period)
  | last_working_day(Which, Period)
  | end(Which, Period)
  | nth_weekday(Small, WeekdayNumber, Which)

type Outer =
  | days(Small, Way)
  | working_days(Small, Way)
  | weeks(Small, Way)
  | months(Small, Way)
  | weekday(WeekdayNumber, Way)
  | period(Period, Way)

fn Inner.words(self) -> Text {
  match self {
    :tomorrow => "tomorrow"
    :weekday(which, weekday) => "{which.name} {weekday_names[weekday]}"
    :day(day) => "the {day}{if day is 1 | 21 { "st" } else if day is 2 | 22 { "nd" } else if day is 3 | 23 { "rd" } else { "th" }}"
    :period(which, period) => "{which.name} {period.name}"
    :last_working_day(which, period) => "the last working day of {which.name} {period.name}"
    :end(which, period) => "the end of {which.name} {period.name}"
    :nth_weekday(nth, weekday, which) =>
      "the {["first", "second", "third"][nth - 1]} {weekday_names[weekday]} of {which.name} month"
  }
}

fn Inner.days(self, today: Page, rules: Rules) -> Days {
  match self {
    :tomorrow => one(today.turn(1))
    :weekday(which, weekday) if rules.by_calendar =>
      one(rules.period(:week, today, which.way).first.seek(1, p => p.weekday == weekday))
    :weekday(:this, weekday) => one(today.seek(1, p => p.weekday == weekday))
    :weekday(which, weekday) => one(today.nth(1, which.way, p => p.weekday == weekday))
    :day(day) => one(today.seek(1, p => p.day == day))
    :period(which, period) => rules.period(period, today, which.way)
    :last_working_day(which, period) =>
      one(rules.period(period, today, which.way).last.seek(-1, p => p.weekday < 5))
    :end(which, period) => one(
      rules.period(period, today, which.way).last
        .seek(-1, p => p.weekday < 5 or period != :week or not rules.working_week)
    )
    :nth_weekday(nth, weekday, which) => one(
      rules.period(:month, today, which.way).first.turn(-1).nth(nth, 1, p => p.weekday == weekday)
    )
  }
}

fn Outer.words(self) -> Text {
  match self {
    :days(count, way) => "{count} days {way.name}"
    :working_days(count, way) => "{count} working days {way.name}"
    :weeks(count, way) => "{["a week", "two weeks", "three weeks"][count - 1]} {way.name}"
    :months(count, way) => "{count} months {way.name}"
    :weekday(weekday, way) => "the {weekday_names[weekday]} {way.name}"
    :period(period, way) => "the {period.name} {way.name}"
  }
}

fn Days.edge(self, way: Way) -> Page {
  if way == :after { @last } else { @first }
}

fn Outer.apply(self, inner: Days, rules: Rules) -> Days {
  match self {
    :days(count, way) => one(inner.edge(way).nth(count, way.way, _ => true))
    :working_days(count, way) => one(inner.edge(way).nth(count, way.way, p => p.weekday < 5))
    :weeks(count, way) => one(inner.edge(way).nth(count * 7, way.way, _ => true))
    :months(count, way) => {
      day = inner.edge(way).day
      one(inner.edge(way).nth(count, way.way, p => p.day == min(day, month_size(p.year, p.month))))
    }
    :weekday(weekday, way) => one(inner.edge(way).nth(1, way.way, p => p.weekday == weekday))
    :period(period, way) => rules.period(period, inner.edge(way), way.way)
  }
}

// Which answers to a yes-or-no question the user allows.
table Allowed | answers: List<Bool> {
  no          | [false]
  yes         | [true]
  both        | [false, true]
}

data Options {
  by_calendar: Allowed,
  from_sunday: Allowed,
  from_february: Allowed,
  working_week: Allowed,
}

fn Options.rules(self) -> List<Rules> {
  var all = List<Rules>()
  for by_calendar in @by_calendar.answers {
    for from_sunday in @from_sunday.answers {
      for from_february in @from_february.answers {
        for working_week in @working_week.answers {
          all.push(Rules { by_calendar, from_sunday, from_february, working_week })
        }
      }
    }
  }

  all
}

fn Options.conventions(self) -> Conventions {
  Conventions {
    next: @by_calendar.answers.map(yes => if yes { :calendar } else { :nearest }),
    week_start: @from_sunday.answers.map(yes => if yes { :sunday } else { :monday }),
    year_start: @from_february.answers.map(yes => if yes { :february } else { :january }),
    week_edges: @working_week.answers.map(yes => if yes { :work } else { :full }),
  }
}

// These notes are written from 2027 to 2030, which has a leap year in it.
type Age = Int where 0 <= it <= 1460
data Note { age: Age, inner: Inner, outers: List<Outer> }

fn Note.today(self) -> Page {
  Page { year: 2027, month: 1, day: 1, weekday: 4 }.nth(@age, 1, _ => true)
}

fn Note.label(self, options: Options) -> Text {
  today = @today()
  var readings = options.rules().map(rules => {
    var days = @inner.days(today, rules)
    for outer in reverse @outers { days = outer.apply(days, rules) }
    days
  })

  readings.sort_by(days => (days.first.key(), days.last.key()))
  readings.dedup()
  readings.map(days => days.label()).join(" or ")
}

test "nested phrases in several notes match the model" (notes: List<Note>, options: Options) {
  var text = "", expected = ""
  for note in notes {
    words = (note.outers.map(outer => outer.words()) + [note.inner.words()]).join(" ")
    text.add("# {note.today().iso()}\nAnn will ship it {words}.\n")
    expected.add("# {note.today().iso()}\nAnn will ship it {words} [= {note.label(options)}].\n")
  }

  expect annotate(text, options.conventions()).utf8_lossy() == expected
}

test "a nested phrase means the same at the end of a range as by itself" (
  note: Note,
  outer: Outer,
) {
  outers = note.outers + [outer]
  words = (outers.map(step => step.words()) + [note.inner.words()]).join(" ")
  options = Options { by_calendar: :no, from_sunday: :no, from_february: :no, working_week: :no }
  last = Note { ..note, outers }.label(options)
  text = "# {note.today().iso()}\nIt will run 1900-01-01 through {words}"
  expect annotate(text, options.conventions()).utf8_lossy()
    == "{text} [= Mon 1900-01-01 to {last.last_bytes(14)}]"
}

type Stay = Int where 1 <= it <= 330

test "a range needn't give the year of its start" (age: Age, stay: Stay, is_in_figures: Bool) {
  first = Note { age, inner: :tomorrow, outers: [] }.today()
  last = first.nth(stay, 1, _ => true)
  words = if is_in_figures {
    "{first.day}/{first.month}-{last.day}/{last.month}/{last.year}"
  } else {
    "{first.day} {month_names[first.month - 1]}-{last.day} {month_names[last.month - 1]} {last.year}"
  }

  days = Days { first, last }
  text = "# 2027-01-06\nWe will be away on {words}"
  expect annotate(text, Conventions { date_order: [:dmy] }).utf8_lossy()
    == "{text} [= {days.label()}]"
}

type LateDay = Int where 28 <= it <= 31

test "a late day in the past tense is the last such day, or the coming one if its month has it" (
  age: Age,
  day: LateDay,
) {
  start = Note { age, inner: :tomorrow, outers: [] }.today()
  for today in [
    start,
    start.seek(1, page => page.day == 1),
    start.seek(1, page => page.day == 30),
  ] {
    behind = today.seek(-1, page => page.day == day)
    ahead = today.seek(1, page => page.day == day)
    month = if day < today.day { today.nth(1, 1, page => page.day == 1) } else { today }
    is_ahead = ahead.month == month.month

    words = "the {day}{if day == 31 { "st" } else { "th" }}"
    paid = "# {today.iso()}\nWe paid on {words}"
    also = if is_ahead and ahead != behind { " or {ahead.label()}" } else { "" }
    expect annotate(paid, Conventions {}).utf8_lossy() == "{paid} [= {behind.label()}{also}]"

    promise = "# {today.iso()}\nWe will pay on {words}"
    label = if is_ahead { ahead.label() } else { "! no such date" }
    expect annotate(promise, Conventions {}).utf8_lossy() == "{promise} [= {label}]"
  }
}

// Weekdays beside dates

test "a weekday is flagged just when it contradicts its date" (age: Age, weekday: WeekdayNumber) {
  page = Note { age, inner: :tomorrow, outers: [] }.today()
  words = "{weekday_names[weekday]} {page.iso()}"
  flag = if weekday == page.weekday { "" } else { " (! not a {weekday_names[weekday]})" }
  expect annotate("by {words}", Conventions {}).utf8_lossy()
    == "by {words} [= {page.label()}{flag}]"
}

// A weekday that may be wrong, and a full date.
data Dated { weekday: WeekdayNumber, age: Age }

fn Dated.page(self) -> Page { Note { age: @age, inner: :tomorrow, outers: [] }.today() }

fn Dated.words(self) -> Text { "{weekday_names[@weekday]} {@page().iso()}" }

fn Dated.flag(self, days: Days) -> Text {
  if @weekday == @page().weekday { return "" }
  subject = if days == one(@page()) { "" } else { "{@page().iso()} is " }
  " (! {subject}not a {weekday_names[@weekday]})"
}

test "a wrong weekday is flagged at any depth" (dated: Dated, outers: List<Outer>) {
  rules = Rules {
    by_calendar: false,
    from_sunday: false,
    from_february: false,
    working_week: false,
  }

  var days = one(dated.page())
  for outer in reverse outers { days = outer.apply(days, rules) }
  words = (outers.map(outer => outer.words()) + [dated.words()]).join(" ")
  expect annotate("by {words}", Conventions {}).utf8_lossy()
    == "by {words} [= {days.label()}{dated.flag(days)}]"
}

test "a wrong weekday is flagged at either end of a range" (start: Dated, end: Dated) {
  days = Days { first: start.page(), last: end.page() }
  label = if end.age < start.age {
    "! ends before it starts"
  } else {
    "{days.label()}{start.flag(days)}{end.flag(days)}"
  }

  words = "{start.words()} {each("through", "and")} {end.words()}"
  expect annotate("between {words}", Conventions {}).utf8_lossy() == "between {words} [= {label}]"
}

test "a weekday chooses the 15th that's behind only if that's the nearer, and fits" {
  today = Page { year: 2027, month: 1, day: 1, weekday: 4 }.nth(each(0..70), 1, _ => true)
  weekday = each(0..7)
  var ahead = today, behind = today
  while ahead.day != 15 and behind.day != 15 { (ahead, behind) = (ahead.turn(1), behind.turn(-1)) }
  is_behind = ahead.day != 15 and behind.weekday == weekday
  meant = if is_behind { behind } else { today.seek(1, page => page.day == 15) }

  flag = if weekday == meant.weekday { "" } else { " (! not a {weekday_names[weekday]})" }
  text = "# {today.iso()}\non {weekday_names[weekday]} the 15th"
  expect annotate(text, Conventions {}).utf8_lossy() == "{text} [= {meant.label()}{flag}]"

  // A promise also keeps the 15th that's ahead.
  next = today.seek(1, page => page.day == 15)
  next_flag = if weekday == next.weekday { "" } else { " (! not a {weekday_names[weekday]})" }
  earlier = if is_behind { "{behind.label()} or " } else { "" }
  promise = text.replace("\non ", "\nby ")
  expect annotate(promise, Conventions {}).utf8_lossy()
    == "{promise} [= {earlier}{next.label()}{next_flag}]"
}

test "a weekday never hides a promise's next date, or overrules the user's direction" (
  age: Age,
  day: DayNumber,
) {
  today = Note { age, inner: :tomorrow, outers: [] }.today()
  for weekday, name in weekday_names {
    text = "# {today.iso()}\nWe will ship on {name} {Inner.day(day).words()}"
    for way in Way.all {
      meant = today.seek(way.way, page => page.day == day)
      label = meant.label() + if weekday == meant.weekday { "" } else { " (! not a {name})" }
      told = Conventions { direction: [if way == :after { :ahead } else { :behind }] }
      expect annotate(text, told).utf8_lossy() == "{text} [= {label}]"
      if way == :after { expect annotate(text, Conventions {}).contains(label) }
    }
  }
}

// A and B stand for weekdays, X and Y for two days in a row, and M for their month.
const weekday_wordings: [Str] = [
  "<A>, <X> <M> 2028",
  "<A> <M> <X>, 2028",
  "<a>. <M> <X>, 2028",
  "<a>., <X> <M> 2028",
  "<X> <M> 2028 (<a>.)",
  "<A>, <M> <X>-<Y>, 2028",
  "<A> <X>-<Y> <M> 2028",
  "<A> and <B>, <X>-<Y> <M> 2028",
  "<A> to <B> (<M> <X>-<Y>, 2028)",
  "<a>-<b> <X>-<Y> <M> 2028",
  "<a>.-<b>., <M> <X>-<Y>, 2028",
  "<A>-<B>, <X> <M>-<Y> <M> 2028",
  "<X>-<Y> <M> 2028 (<a>-<b>)",
]

type MonthNumber = Int where 1 <= it <= month_names.size

test "each weekday beside a date is checked against its own day, whatever word comes before" (
  month: MonthNumber,
  day: DayNumber,
  weekdays: (WeekdayNumber, WeekdayNumber),
) {
  first = Page { year: 2028, month: 1, day: 1, weekday: 5 }.seek(
    1,
    page => page.month == month and page.day == day,
  )
  (a, b) = (weekday_names[weekdays.0], weekday_names[weekdays.1])
  for wording in weekday_wordings {
    words = wording
      .replace("<A>", a)
      .replace("<a>", a[..3])
      .replace("<B>", b)
      .replace("<b>", b[..3])
      .replace("<X>", "{day}")
      .replace("<Y>", "{day + 1}")
      .replace("<M>", month_names[month - 1])
    last = if wording.contains("<Y>") { first.turn(1) } else { first }
    var label = Days { first, last }.label()
    if weekdays.0 != first.weekday {
      label.add(" (! {if first == last { "" } else { "{first.iso()} is " }}not a {a})")
    }

    if wording.lower_ascii().contains("<b>") and weekdays.1 != last.weekday {
      label.add(" (! {last.iso()} is not a {b})")
    }

    for lead in ["We meet", "He said that", "on the following"] {
      expect annotate("{lead} {words}", Conventions {}).utf8_lossy() == "{lead} {words} [= {label}]"
    }
  }
}
