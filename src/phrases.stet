// What a phrase says, apart from its wording and from the date on which it was written.
import time
import ./calendar { Month, Weekday }

pub table Which | offset: Int {
  last          | -1
  this          | 0
  next          | 1
}

pub type Period = week | month | quarter | year | fiscal_year

// A number as it's written. It needn't make a real date.
pub type Count = Int where 0 <= it <= 999_999_999
pub type Quarter = Int where 1 <= it <= 4

// The part of a phrase that means something by itself. With no `Which`, the conventions say whether
// it's ahead of the note or behind it.
pub type Anchor =
  | days_away(Int)                              // today, tomorrow
  | periods_away(Period, Int)                   // next month, the week after next
  | weekend(Which?)                             // last weekend
  | weekday(Weekday, Which?)                    // Friday, next Friday
  | month(Month, Which?)                        // March, last March
  | quarter(Quarter)                            // Q3
  | day_of_month(Count)                         // the 15th
  | year(time.Year)                             // the 2027 in "March 2027"
  | iso(year: Count, month: Count, day: Count)  // 2027-03-15
  | numeric(Count, Count, year: Count?)         // 15/3, 3/15/2027
  // the 2/11 in "2/11-5/2/2028", whose year depends on the date order
  | range_start(Count, Count, dmy_year: Count, mdy_year: Count)

pub table Way | sign: Int {
  after       | 1
  before      | -1
}

pub type Unit = day | working_day | week | fortnight | month | quarter | year

// "Two weeks", or "two to three weeks".
pub data Length { least: Count, most: Count, unit: Unit } where least <= most

// What "the second" or "the last" counts.
pub type Counted = day | working_day | weekday(Weekday) | weekend | period(Period)
pub type Ordinal = Count where it >= 1

pub type Part = start | end | early | mid | late | first_half | second_half

// Words that come before a phrase, X, and make a new phrase of it.
pub type Step =
  | shift(Length, Way)             // two days after X
  | slide(Length)                  // a week from X
  | within(Length, Way)            // within three days of X
  | beyond(Ordinal, Counted, Way)  // the Friday after X, the second week before X
  | nth_in(Ordinal, Counted)       // the second Friday of X
  | last_in(Ordinal, Counted)      // the last working day of X
  | part(Part)                     // the end of X
  | holding(Period)                // the week of X
  | weekday_in(Weekday)            // Friday of X
  | days_in(Count, Count)          // the 15th of X, 15-17 X
  | month_in(Month)                // March of X
  | quarter_in(Quarter)            // Q3 of X
  | check(Weekday, Which?)         // the Friday in "Friday 15 March" or in "last Friday the 15th"

// A nested phrase. Its steps are in the order that they apply, so the last was written first. It's
// a list and not a tree, so that no depth of nesting can overflow the stack.
pub data Chain { anchor: Anchor, steps: List<Step> = [] }

// With `until`, it's a range such as "Monday through Friday".
pub data Phrase { chain: Chain, until: Chain? = none }

// The kind of span that a phrase gives, which decides the steps that can be put before it.
pub type Grain = day | week | month | year | range

fn Period.grain(self) -> Grain {
  match self {
    :week => :week
    :month => :month
    :quarter => :range
    :year | :fiscal_year => :year
  }
}

pub fn Anchor.grain(self) -> Grain {
  match self {
    :days_away(_) | :weekday(_, _) | :day_of_month(_) | :iso(_, _, _) | :numeric(_, _, _) => :day
    :range_start(_, _, _, _) => :day
    :periods_away(period, _) => period.grain()
    :month(_, _) => :month
    :year(_) => :year
    :weekend(_) | :quarter(_) => :range
  }
}

pub fn Step.grain(self) -> Grain {
  match self {
    :shift(length, _) | :slide(length) => if length.least == length.most { :day } else { :range }
    :beyond(_, counted, _) | :nth_in(_, counted) | :last_in(_, counted) => match counted {
      :day | :working_day | :weekday(_) => :day
      :weekend => :range
      :period(period) => period.grain()
    }
    :part(:start | :end) | :weekday_in(_) | :check(_, _) => :day
    :days_in(first, last) => if first == last { :day } else { :range }
    :holding(period) => period.grain()
    :month_in(_) => :month
    :within(_, _) | :part(_) | :quarter_in(_) => :range
  }
}

pub fn Step.accepts(self, inner: Grain) -> Bool {
  match self {
    :shift(_, _) | :slide(_) | :within(_, _) | :beyond(_, _, _) | :part(:start | :end) => true
    :nth_in(_, _) | :last_in(_, _) | :part(_) => inner != :day
    :holding(period) => inner == :day or inner == period.grain()
    :weekday_in(_) => inner == :week
    :days_in(_, _) => inner == :month
    :month_in(_) | :quarter_in(_) => inner == :year
    :check(_, _) => inner == :day
  }
}

// Whether it counts days away from X, and doesn't just pick some out of X or around it.
pub fn Step.counts_from(self) -> Bool {
  self is :shift(_, _) | :slide(_) | :within(_, _) | :beyond(_, _, _)
}

pub fn Chain.grain(self) -> Grain { @steps.last()?.grain() else @anchor.grain() }

// Whether it's a name such as "Friday" or "the end of March", with nothing counted from it.
pub fn Chain.is_name_alone(self) -> Bool {
  @anchor.is_floating() and not @steps.any(step => step.counts_from())
}

// Whether it names a day and its month, or several days of one month, and counts nothing from them.
// It may have a year, and a weekday.
pub fn Chain.is_calendar_date(self) -> Bool {
  steps = @steps.filter(step => step is not :check(_, _))
  match @anchor {
    :iso(_, _, _) | :numeric(_, _, _) | :range_start(_, _, _, _) => steps.is_empty()
    :year(_) => steps is [:month_in(_), :days_in(_, _)]
    :month(_, none) => steps is [:days_in(_, _)]
    else => false
  }
}

// Whether the anchor is a name alone, which could be ahead of the note or behind it.
pub fn Anchor.is_floating(self) -> Bool {
  self is :weekend(none)
    | :weekday(_, none)
    | :month(_, none)
    | :quarter(_)
    | :day_of_month(_)
    | :numeric(_, _, none)
}
