// The points on which English speakers differ. A user's Conventions allow one or more answers to
// each point, and a Choice takes one answer to each. A phrase is read once for each Choice, so all
// the parts of a nested phrase are read in the same way.
import cli
import ./calendar { Month, Weekday }

// Whether "next Friday" is the first one to come, or the one in the calendar's next week.
pub type NextRule = nearest | calendar

// Whether "the end of the week" is its last working day, or the last of its seven.
pub type WeekEdges = work | full

pub type DateOrder = dmy | mdy

// What "Friday" means when it's written on a Friday.
pub type SameDay = today | week_away

// Which "Friday", "15th" or "March" is meant. `recent` is like `ahead`, except that it takes a
// month or a quarter that has only just ended.
pub type Direction = ahead | recent | behind

// Whether a year from April 2027 to March 2028 is called 2027 or 2028.
pub type YearName = start | end

pub data Choice {
  next: NextRule,
  week_start: Weekday,
  week_edges: WeekEdges,
  date_order: DateOrder,
  same_day: SameDay,
  direction: Direction,
  // Whether "Monday the 4th" may go against the direction, if the nearest 4th is a Monday.
  weekday_decides: Bool = true,
  year_start: Month,
  year_name: YearName,
}

// Each option can be repeated, to allow several readings.
pub data Conventions {
  // "next Friday" is the first to come (nearest), or the one in next week (calendar)
  next: List<NextRule> = [:nearest, :calendar],
  // the first day of a week
  week_start: List<Weekday> = [:monday],
  // "the end of the week" is its last working day (work), or its seventh day (full)
  week_edges: List<WeekEdges> = [:work, :full],
  // 3/4 is 3 April (dmy), or March 4 (mdy)
  date_order: List<DateOrder> = [:dmy, :mdy],
  // what "Friday" means on a Friday
  same_day: List<SameDay> = [:today, :week_away],
  // where to look for "Friday", "the 15th" or "March"; without this, the sentence's tense decides
  direction: List<Direction> = [],
  // the first month of Q1 and of the fiscal year
  year_start: List<Month> = [:january],
  // whether the year in "Q1 2028" is the one that the fiscal year starts in or ends in
  year_name: List<YearName> = [:start, :end],
}

pub Conventions is cli.Cli {
  next as "--next",
  week_start as "--week-start",
  week_edges as "--week-edges",
  date_order as "--date-order",
  same_day as "--same-day",
  direction as "--direction",
  year_start as "--year-start",
  year_name as "--year-name"
}

pub spec fn Conventions.allows(self, choice: Choice) -> Bool {
  @next.has(choice.next)
    and @week_start.has(choice.week_start)
    and @week_edges.has(choice.week_edges)
    and @date_order.has(choice.date_order)
    and @same_day.has(choice.same_day)
    and @direction.has(choice.direction)
    and @year_start.has(choice.year_start)
    and @year_name.has(choice.year_name)
}

pub fn Conventions.choices(self, weekday_decides: Bool = true) -> List<Choice> {
  claim every choice: Choice {
    result.has(choice) == (@allows(choice) and choice.weekday_decides == weekday_decides)
  }

  weeks = pairs(pairs(@next, @week_start), pairs(@week_edges, @same_day))
  dates = pairs(pairs(@date_order, @direction), pairs(@year_start, @year_name))
  combinations = pairs(weeks, dates)
  prove every c: Choice {
    week = ((c.next, c.week_start), (c.week_edges, c.same_day))
    date = ((c.date_order, c.direction), (c.year_start, c.year_name))
    if @allows(c) { combinations.has((week, date)) }
  }

  combinations.map(((week, date)) => {
    ((next, week_start), (week_edges, same_day)) = week
    ((date_order, direction), (year_start, year_name)) = date
    Choice {
      next,
      week_start,
      week_edges,
      date_order,
      same_day,
      direction,
      weekday_decides,
      year_start,
      year_name,
    }
  })
}

fn pairs<A: Copy + Equal, B: Copy + Equal>(lefts: [A], rights: [B]) -> List<(A, B)> {
  claim every pair: (A, B) {
    result.has(pair) == (lefts.has(pair.0) and rights.has(pair.1))
  }

  lefts.flat_map(left => rights.map(right => (left, right)))
}

expect Conventions { direction: [:ahead, :behind] }.choices().size == 64
expect Conventions { week_start: [:monday, :sunday], direction: [:ahead] }.choices().size == 64
