// What a phrase says, apart from its wording and from the date on which it was written.
import time
import ./calendar { Month, Weekday }

pub table Which | offset: Int {
  last          | -1
  this          | 0
  next          | 1
}

pub type Period = week | month | quarter | year | fiscal_year

// A number as it's written. It needn't make a real date.
pub type Count = Int where 0 <= it <= 999_999_999
pub type Quarter = Int where 1 <= it <= 4

// The part of a phrase that means something by itself. With no `Which`, the conventions say whether
// it's ahead of the note or behind it.
pub type Anchor =
  | days_away(Int)                              // today, tomorrow
  | periods_away(Period, Int)                   // next month, the week after next
  | weekend(Which?)                             // last weekend
  | weekday(Weekday, Which?)                    // Friday, next Friday
  | month(Month, Which?)                        // March, last March
  | quarter(Quarter)                            // Q3
  | day_of_month(Count)                         // the 15th
  | year(time.Year)                             // the 2027 in "March 2027"
  | iso(year: Count, month: Count, day: Count)  // 2027-03-15
  | numeric(Count, Count, year: Count?)         // 15/3, 3/15/2027
