// What a parsed phrase means is proved, so this tries the part that isn't: that each wording in
// PHRASES.md is parsed as the right phrase, by itself and inside the others. Other tests use
// its tables of forms too.
import ./helpers { expect_parsed }
import ./phrases { Anchor, Count, Length, Step, Unit }

pub fn length(count: Count, unit: Unit) -> Length { Length { least: count, most: count, unit } }

// What kind of days a form gives, which decides the forms that can go around it.
pub type Kind = day | week | month | year | other

pub table Inner | words: Str             | kind: Kind | anchor: Anchor                 | steps: List<Step> {
  tonight       | "tonight"              | :day       | :days_away(0)                  | []
  morning       | "this morning"         | :day       | :days_away(0)                  | []
  cob           | "COB"                  | :day       | :days_away(0)                  | []
  yesterday     | "yesterday"            | :day       | :days_away(-1)                 | []
  friday        | "Friday"               | :day       | :weekday(:friday, none)        | []
  this_friday   | "this Friday"          | :day       | :weekday(:friday, :this)       | []
  past_friday   | "this past Friday"     | :day       | :weekday(:friday, :last)       | []
  coming        | "this coming Friday"   | :day       | :days_away(0)                  | [:beyond(1, :weekday(:friday), :after)]
  fifteenth     | "the 15th"             | :day       | :day_of_month(15)              | []
  date          | "15 March"             | :day       | :month(:march, none)           | [:days_in(15, 15)]
  full_date     | "March 15, 2028"       | :day       | :year(2028)                    | [:month_in(:march), :days_in(15, 15)]
  dotted        | "15.3.2027"            | :day       | :numeric(15, 3, 2027)          | []
  checked       | "Monday the 15th"      | :day       | :day_of_month(15)              | [:check(:monday, none)]
  eow           | "EOW"                  | :day       | :periods_away(:week, 0)        | [:part(:end)]
  eoq           | "EOQ"                  | :day       | :periods_away(:quarter, 0)     | [:part(:end)]
  quarter_end   | "quarter-end"          | :day       | :periods_away(:quarter, 0)     | [:part(:end)]
  eoy           | "EOY"                  | :day       | :periods_away(:year, 0)        | [:part(:end)]
  fiscal_end    | "fiscal year end"      | :day       | :periods_away(:fiscal_year, 0) | [:part(:end)]
  this_time     | "this time last month" | :day       | :days_away(0)                  | [:shift(length(1, :month), :before)]
  this_week     | "this week"            | :week      | :periods_away(:week, 0)        | []
  before_last   | "the week before last" | :week      | :periods_away(:week, -1)       | [:beyond(1, :period(:week), :before)]
  this_month    | "this month"           | :month     | :periods_away(:month, 0)       | []
  march         | "March"                | :month     | :month(:march, none)           | []
  this_march    | "this March"           | :month     | :month(:march, :this)          | []
  march_2028    | "March 2028"           | :month     | :year(2028)                    | [:month_in(:march)]
  this_year     | "this year"            | :year      | :periods_away(:year, 0)        | []
  fiscal_year   | "this fiscal year"     | :year      | :periods_away(:fiscal_year, 0) | []
  quarter       | "this quarter"         | :other     | :periods_away(:quarter, 0)     | []
  q3            | "Q3 FY28"              | :other     | :year(2028)                    | [:quarter_in(3)]
  third         | "the third quarter"    | :other     | :quarter(3)                    | []
  midweek       | "midweek"              | :other     | :periods_away(:week, 0)        | [:part(:mid)]
  weekend       | "the weekend"          | :other     | :weekend(none)                 | []
}

// What a form needs inside it.
pub type Need = anything | several_days | kind(Kind)

pub table Outer  | words: Str                     | need: Need    | kind: Kind | step: Step {
  from           | "2 months from"                | :anything     | :day       | :slide(length(2, :month))
  after          | "2 days after"                 | :anything     | :day       | :shift(length(2, :day), :after)
  before         | "2 years before"               | :anything     | :day       | :shift(length(2, :year), :before)
  within_of      | "within 2 days of"             | :anything     | :other     | :within(length(2, :day), :after)
  within_after   | "within 2 days after"          | :anything     | :other     | :within(length(2, :day), :after)
  within_before  | "within 2 days before"         | :anything     | :other     | :within(length(2, :day), :before)
  second_after   | "the second working day after" | :anything     | :day       | :beyond(2, :working_day, :after)
  last_before    | "the last Monday before"       | :anything     | :day       | :beyond(1, :weekday(:monday), :before)
  week_after     | "the second week after"        | :anything     | :week      | :beyond(2, :period(:week), :after)
  month_before   | "the month before"             | :anything     | :month     | :beyond(1, :period(:month), :before)
  year_after     | "the year after"               | :anything     | :year      | :beyond(1, :period(:year), :after)
  weekend_before | "the weekend before"           | :anything     | :other     | :beyond(1, :weekend, :before)
  start          | "the start of"                 | :anything     | :day       | :part(:start)
  beginning      | "the beginning of"             | :anything     | :day       | :part(:start)
  end            | "the end of"                   | :anything     | :day       | :part(:end)
  first_day      | "the first day of"             | :several_days | :day       | :nth_in(1, :day)
  third_week     | "the third week of"            | :several_days | :week      | :nth_in(3, :period(:week))
  last_month     | "the last month of"            | :several_days | :month     | :last_in(1, :period(:month))
  second_last    | "the second-to-last Monday of" | :several_days | :day       | :last_in(2, :weekday(:monday))
  penultimate    | "the penultimate weekend of"   | :several_days | :other     | :last_in(2, :weekend)
  early          | "early"                        | :several_days | :other     | :part(:early)
  mid            | "mid"                          | :several_days | :other     | :part(:mid)
  middle         | "the middle of"                | :several_days | :other     | :part(:mid)
  late           | "late"                         | :several_days | :other     | :part(:late)
  first_half     | "the first half of"            | :several_days | :other     | :part(:first_half)
  second_half    | "the second half of"           | :several_days | :other     | :part(:second_half)
  week_of        | "the week of"                  | :kind(:day)   | :week      | :holding(:week)
  month_of       | "the month of"                 | :kind(:day)   | :month     | :holding(:month)
  month_named    | "the month of"                 | :kind(:month) | :month     | :holding(:month)
  tuesday        | "Tuesday of"                   | :kind(:week)  | :day       | :weekday_in(:tuesday)
  third          | "the 3rd of"                   | :kind(:month) | :day       | :days_in(3, 3)
  june           | "June of"                      | :kind(:year)  | :month     | :month_in(:june)
  q2             | "Q2 of"                        | :kind(:year)  | :other     | :quarter_in(2)
}

pub fn Outer.can_go_around(self, kind: Kind) -> Bool {
  match @need {
    :anything => true
    :several_days => kind != :day
    :kind(needed) => kind == needed
  }
}

// Puts each form around the phrase so far, passing over those that don't fit it.
fn expect_nested(inner: Inner, outers: [Outer]) {
  var words = "{inner.words}", kind = inner.kind, steps = copy inner.steps
  for outer in outers {
    if not outer.can_go_around(kind) { continue }
    words = "{outer.words} {words}"
    kind = outer.kind
    steps.push(outer.step)
  }

  expect_parsed(words, inner.anchor, steps)
}

test "every form, alone and inside every other" {
  for inner in Inner.all {
    expect_nested(inner, [])
    for outer in Outer.all { expect_nested(inner, [outer]) }
  }
}

test "forms nest to any depth" (inner: Inner, outers: List<Outer>) { expect_nested(inner, outers) }

pub type EarlyDay = Int where 1 <= it <= 29  // Two days later is still a day of a month.

// Every form that gives this kind of days, alone or around a day.
pub fn forms_of(kind: Kind) -> List<Text> {
  around = Outer.all.filter(form => form.kind == kind and form.need is :anything | :kind(:day))
  Inner.all.filter(form => form.kind == kind).map(form => "{form.words}")
    + around.map(form => "{form.words} 15 March")
}
