// What a parsed phrase means is proved, so this tries the part that isn't: that each wording in
// PHRASES.md is parsed as the right phrase, by itself and inside the others.
import ./calendar { Month, Weekday }
import ./helpers { expect_parsed, meant, parsed }
import ./phrases { Anchor, Chain, Count, Length, Phrase, Step, Unit }

pub fn length(count: Count, unit: Unit) -> Length { Length { least: count, most: count, unit } }

// What kind of days a form gives, which decides the forms that can go around it.
pub type Kind = day | week | month | year | other

pub table Inner | words: Str             | kind: Kind | anchor: Anchor                 | steps: List<Step> {
  tonight       | "tonight"              | :day       | :days_away(0)                  | []
  morning       | "this morning"         | :day       | :days_away(0)                  | []
  cob           | "COB"                  | :day       | :days_away(0)                  | []
  yesterday     | "yesterday"            | :day       | :days_away(-1)                 | []
  friday        | "Friday"               | :day       | :weekday(:friday, none)        | []
  this_friday   | "this Friday"          | :day       | :weekday(:friday, :this)       | []
  past_friday   | "this past Friday"     | :day       | :weekday(:friday, :last)       | []
  coming        | "this coming Friday"   | :day       | :days_away(0)                  | [:beyond(1, :weekday(:friday), :after)]
  fifteenth     | "the 15th"             | :day       | :day_of_month(15)              | []
  date          | "15 March"             | :day       | :month(:march, none)           | [:days_in(15, 15)]
  full_date     | "March 15, 2028"       | :day       | :year(2028)                    | [:month_in(:march), :days_in(15, 15)]
  dotted        | "15.3.2027"            | :day       | :numeric(15, 3, 2027)          | []
  checked       | "Monday the 15th"      | :day       | :day_of_month(15)              | [:check(:monday, none)]
  eow           | "EOW"                  | :day       | :periods_away(:week, 0)        | [:part(:end)]
  eoq           | "EOQ"                  | :day       | :periods_away(:quarter, 0)     | [:part(:end)]
  quarter_end   | "quarter-end"          | :day       | :periods_away(:quarter, 0)     | [:part(:end)]
  eoy           | "EOY"                  | :day       | :periods_away(:year, 0)        | [:part(:end)]
  fiscal_end    | "fiscal year end"      | :day       | :periods_away(:fiscal_year, 0) | [:part(:end)]
  this_time     | "this time last month" | :day       | :days_away(0)                  | [:shift(length(1, :month), :before)]
  this_week     | "this week"            | :week      | :periods_away(:week, 0)        | []
  before_last   | "the week before last" | :week      | :periods_away(:week, -1)       | [:beyond(1, :period(:week), :before)]
  this_month    | "this month"           | :month     | :periods_away(:month, 0)       | []
  march         | "March"                | :month     | :month(:march, none)           | []
  this_march    | "this March"           | :month     | :month(:march, :this)          | []
  march_2028    | "March 2028"           | :month     | :year(2028)                    | [:month_in(:march)]
  this_year     | "this year"            | :year      | :periods_away(:year, 0)        | []
  fiscal_year   | "this fiscal year"     | :year      | :periods_away(:fiscal_year, 0) | []
  quarter       | "this quarter"         | :other     | :periods_away(:quarter, 0)     | []
  q3            | "Q3 FY28"              | :other     | :year(2028)                    | [:quarter_in(3)]
  third         | "the third quarter"    | :other     | :quarter(3)                    | []
  midweek       | "midweek"              | :other     | :periods_away(:week, 0)        | [:part(:mid)]
  weekend       | "the weekend"          | :other     | :weekend(none)                 | []
}

// What a form needs inside it.
pub type Need = anything | several_days | kind(Kind)

pub table Outer  | words: Str                     | need: Need    | kind: Kind | step: Step {
  from           | "2 months from"                | :anything     | :day       | :slide(length(2, :month))
  after          | "2 days after"                 | :anything     | :day       | :shift(length(2, :day), :after)
  before         | "2 years before"               | :anything     | :day       | :shift(length(2, :year), :before)
  within_of      | "within 2 days of"             | :anything     | :other     | :within(length(2, :day), :after)
  within_after   | "within 2 days after"          | :anything     | :other     | :within(length(2, :day), :after)
  within_before  | "within 2 days before"         | :anything     | :other     | :within(length(2, :day), :before)
  second_after   | "the second working day after" | :anything     | :day       | :beyond(2, :working_day, :after)
  last_before    | "the last Monday before"       | :anything     | :day       | :beyond(1, :weekday(:monday), :before)
  week_after     | "the second week after"        | :anything     | :week      | :beyond(2, :period(:week), :after)
  month_before   | "the month before"             | :anything     | :month     | :beyond(1, :period(:month), :before)
  year_after     | "the year after"               | :anything     | :year      | :beyond(1, :period(:year), :after)
  weekend_before | "the weekend before"           | :anything     | :other     | :beyond(1, :weekend, :before)
  start          | "the start of"                 | :anything     | :day       | :part(:start)
  beginning      | "the beginning of"             | :anything     | :day       | :part(:start)
  end            | "the end of"                   | :anything     | :day       | :part(:end)
  first_day      | "the first day of"             | :several_days | :day       | :nth_in(1, :day)
  third_week     | "the third week of"            | :several_days | :week      | :nth_in(3, :period(:week))
  last_month     | "the last month of"            | :several_days | :month     | :last_in(1, :period(:month))
  second_last    | "the second-to-last Monday of" | :several_days | :day       | :last_in(2, :weekday(:monday))
  penultimate    | "the penultimate weekend of"   | :several_days | :other     | :last_in(2, :weekend)
  early          | "early"                        | :several_days | :other     | :part(:early)
  mid            | "mid"                          | :several_days | :other     | :part(:mid)
  middle         | "the middle of"                | :several_days | :other     | :part(:mid)
  late           | "late"                         | :several_days | :other     | :part(:late)
  first_half     | "the first half of"            | :several_days | :other     | :part(:first_half)
  second_half    | "the second half of"           | :several_days | :other     | :part(:second_half)
  week_of        | "the week of"                  | :kind(:day)   | :week      | :holding(:week)
  month_of       | "the month of"                 | :kind(:day)   | :month     | :holding(:month)
  month_named    | "the month of"                 | :kind(:month) | :month     | :holding(:month)
  tuesday        | "Tuesday of"                   | :kind(:week)  | :day       | :weekday_in(:tuesday)
  third          | "the 3rd of"                   | :kind(:month) | :day       | :days_in(3, 3)
  june           | "June of"                      | :kind(:year)  | :month     | :month_in(:june)
  q2             | "Q2 of"                        | :kind(:year)  | :other     | :quarter_in(2)
}

pub fn Outer.can_go_around(self, kind: Kind) -> Bool {
  match @need {
    :anything => true
    :several_days => kind != :day
    :kind(needed) => kind == needed
  }
}

// Puts each form around the phrase so far, passing over those that don't fit it.
fn expect_nested(inner: Inner, outers: [Outer]) {
  var words = "{inner.words}", kind = inner.kind, steps = copy inner.steps
  for outer in outers {
    if not outer.can_go_around(kind) { continue }
    words = "{outer.words} {words}"
    kind = outer.kind
    steps.push(outer.step)
  }

  expect_parsed(words, inner.anchor, steps)
}

test "every form, alone and inside every other" {
  for inner in Inner.all {
    expect_nested(inner, [])
    for outer in Outer.all { expect_nested(inner, [outer]) }
  }
}

test "forms nest to any depth" (inner: Inner, outers: List<Outer>) { expect_nested(inner, outers) }

test "a phrase is read the same after an amount, and with emphasis" {
  for inner in Inner.all {
    meant = Phrase { chain: Chain { anchor: inner.anchor, steps: inner.steps } }
    for marks in ["*", "**", "_", "__", "**_"] {
      expect parsed("by {marks}{inner.words}{marks}.").map(found => found.1) == [meant]
    }

    for amount in ["half", "two hundred", "ten thousand"] {
      expect parsed("pay {amount} {inner.words}.") == parsed("pay it {inner.words}.")
    }
  }
}

test "a phrase that can't repeat is read the same after \"each\" or \"any\"" {
  words = each("tomorrow", "yesterday", "next Friday", "this month", "in 2 days", "within a week")
  expect parsed("pay {each("$5 each", "any")} {words}") == parsed("pay it {words}")
}

test "the end of the day after any day is still that day" {
  for inner in Inner.all.filter(form => form.kind == :day and form != :cob) {
    for end in ["EOD", "by COB", "at close of business", "end of day", "by the end of the day"] {
      expect_parsed("{inner.words} {end}", inner.anchor, inner.steps)
    }

    // Unless it has a day of its own.
    expect parsed("by {inner.words} EOD Monday").map(found => found.0)
      == ["{inner.words}", "EOD Monday"]
  }
}

test "no name is counted from the note if it's of a period that repeats or has no date" {
  for inner in Inner.all.filter(form => form.anchor.is_floating()) {
    for which in ["each", "every", "that", "the following", "the previous", "the same"] {
      for period in ["week", "month", "quarter", "year", "fiscal year"] {
        expect parsed("by {inner.words} of {which} {period}") == []
      }
    }
  }

  expect parsed("tell them on Friday of the following changes").size == 1
}

pub type EarlyDay = Int where 1 <= it <= 29  // Two days later is still a day of a month.

// Every form that gives this kind of days, alone or around a day.
pub fn forms_of(kind: Kind) -> List<Text> {
  around = Outer.all.filter(form => form.kind == kind and form.need is :anything | :kind(:day))
  Inner.all.filter(form => form.kind == kind).map(form => "{form.words}")
    + around.map(form => "{form.words} 15 March")
}

test "a day means the same after its week or its month as before it" {
  for on in [" on", ", on"] {
    for month in forms_of(:month) {
      expect meant("by {month}{on} the 15th.") == meant("by the 15th of {month}.")
    }

    for week in forms_of(:week) {
      for first in Weekday.all {
        one = meant("by {first.title} of {week}.")
        expect meant("by {week}{on} {first.title}.") == one
        for second in Weekday.all {
          two = one + meant("by {second.title} of {week}.")
          expect meant("by {week}{on} {first.title} or {second.title}.") == two
          expect meant("by {week}{on} {first.title}, {second.title} and Sunday.")
            == two + meant("by Sunday of {week}.")
        }
      }
    }
  }
}

test "a day that says more of itself isn't put in the week or the month before it" {
  for day in ["Friday next week", "Friday 22 January", "Friday after the 15th"] {
    for lead in ["this week, on", "this week on Monday or"] {
      expect meant("by {lead} {day}.") == meant("by {lead}") + meant("by {day}.")
    }
  }

  for day in ["the 15th March", "the 15th of March", "the 15th next month"] {
    expect meant("by this month, on {day}.") == meant("by this month") + meant("by {day}.")
  }

  expect meant("by Monday next week or Friday") == meant("by Monday next week. By Friday")
  expect meant("by next week, Friday") == meant("by next week. By Friday")
}

test "two numbers are both read after each word that leads into them, and after no other" (
  month: Month,
  day: EarlyDay,
) {
  for date in [
    "{day + 2} {month.name.upper_ascii()}",
    "{day + 2} {month.name[..3].upper_ascii()} 2028",
  ] {
    for lead in ["on", "By", "from", "for", "in", "within", "Offsite:", "**Due:**"] {
      for joiner in ["or", "and"] {
        expect meant("{lead} {day} {joiner} {date}")
          == meant("by the {day}th {joiner} the {date.replace_first(" ", "th of ")}")
      }

      for dash in ["-", "–"] {
        for rest in [date[..], "{day + 2} weeks", "{day + 2} working days after Friday"] {
          expect meant("{lead} {day} {dash} {rest}") == meant("{lead} {day}-{rest}")
        }
      }
    }

    expect meant("Offsite: {day}th - {date}") == meant("Offsite: {day}-{date}")
    for lead in ["Sprint", "", "room 4:", "on room", "in,"] {
      for joiner in ["-", "or", "and"] {
        expect meant("{lead} {day} {joiner} {date}") == meant(date)
      }

      expect meant("{lead} {day} - {day + 2} weeks ago") == meant("{day + 2} weeks ago")
    }
  }
}

test "the first of two numbers is never counted from the note" {
  expect meant("on 17 {each("or", "-")} 16 March") == meant("16 March")
  expect meant("on 16 or 17 March of each year") == []
  expect meant("on 16 or 17 sites") == []
}

test "a weekday is never counted from the note if it's of a week with a name of one or two words" {
  weekday = each(Weekday.all)
  names = ["launch", "the", "Ann's", "go-live", "3rd", "#12", "café"]
  for first in names {
    for week in ["{first} week"] + names.map(second => "{first} {second} week") {
      for lead in ["on", "on the", "this", "next", "2 days after", "by EOD", "next week, on"] {
        found = meant("{lead} {weekday.title} of {week}.")
        expect not found.any(phrase => phrase.chain.anchor is :weekday(_, _))
      }
    }
  }
}

test "a weekday is still read before a known week, or other words" {
  for week in forms_of(:week) + ["next week", "the next week", "this coming week"] {
    expect meant("on the Friday of {week}")[0].chain.steps.last() == Step.weekday_in(:friday)
  }

  for rest in ["the new launch week", "launch weekend", "plans, week 2", "the past week's sales"] {
    expect parsed("tell them on Friday of {rest}")[0].0 == "Friday"
  }
}

test "a name isn't put in a week or a month that's written before its own day" {
  for joiner in [" or", " and", ",", " to"] {
    for on in [" on", ", on"] {
      for (name, kind, day) in [
        ("Monday", Kind.week, "Friday"),
        ("the 8th", Kind.month, "the 15th"),
      ] {
        for period in forms_of(kind) {
          expect meant("by {name}{joiner} {period}{on} {day}")[0]
            == meant("by {name}{joiner} {period}")[0]
        }
      }
    }
  }
}
