// Tells a year from any other number.
part of grammar

// Where a number stands decides how readily it's taken for a year. Two digits after an apostrophe,
// as in "'28", are one anywhere.
type YearPlace =
  | after_month  // "March 1776", "15-Mar-28"
  | by_quarter   // "Q1 1776", "Q1 FY28", "2028-Q1"
  | in_doubt     // "the end of 2028", where a quantity could stand too
  | unexpected   // "a week from '28"

// A year only counts as part of a longer phrase: "March 2028", "Q1 FY28", "the end of 2028".
fn year(edit cursor: Cursor, outer: Step?) -> Chain? {
  place: YearPlace = match try outer {
    :month_in(_) => :after_month
    :quarter_in(_) => :by_quarter
    :part(_) | :nth_in(_, _) | :last_in(_, _) => :in_doubt
    else => :unexpected
  }

  alone(try eat_year(edit cursor, place))
}

// As for anchors, call it through `attempt`.
fn eat_year(edit cursor: Cursor, place: YearPlace) -> Anchor? {
  is_short = cursor.eat("'")
    or (place == :by_quarter and cursor.peek().starts_with("fy"))
    or (place == :after_month and ends_hyphenated_date(cursor))
  digits = cursor.peek().trim_prefix(if place == :by_quarter { "fy" } else { "" })
  written = try time.Year.of(try digits.parse_digits(10))
  cursor.at += 1
  if is_short and digits.size == 2 { return :year(2000 + written) }

  is_modern = 1900 <= written < 2100
  is_likely = match place {
    :after_month | :by_quarter => is_modern or not measures_something(cursor)
    :in_doubt => is_modern and not measures_something(cursor)
    :unexpected => false
  }

  if digits.size == 4 and is_likely { :year(written) } else { none }
}

// The "2028" of "Q3, 2028", but not the number of "Q3, 1500 units" or "Q3, 2000 people".
fn is_likely_year(cursor: Cursor) -> Bool { cursor.sees(c => eat_year(edit c, :in_doubt)) }
