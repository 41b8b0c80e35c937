// Tells a rate from a length, so that it isn't counted. PHRASES.md gives the rule for users. There
// are two kinds:
// - A frequency, as in "twice a week", is never a length, whatever follows it. It's only passed
//   over, so in "twice a week from Monday" it's the unread "week from" that makes a starting point.
// - An amount's rate, as in "$500 a month from 1 March", could as well be a length, so it's only
//   taken for a rate before "from". The phrase after it is a starting point.
part of grammar

// Whether this is the "a week" of "five days a week", or the "in a week" of "twice in a week".
fn is_frequency(cursor: Cursor) -> Bool {
  cursor.peek(-1) is "once" | "twice" | "times" | "hours" | "days"
    and (cursor.peek() == "a" or (cursor.peek() == "in" and cursor.peek(1) == "a"))
}

// Reads the "a month from", if it comes straight after an amount.
fn eat_rate(edit cursor: Cursor) -> Bool {
  is_rate = cursor.peek() == "a"
    and cursor.peek(1) is "day" | "week" | "fortnight" | "month" | "quarter" | "year"
    and cursor.peek(2) == "from"
    and ends_amount(cursor.ahead(-1))
  if is_rate { cursor.at += 3 }
  is_rate
}

// Whether the phrase at token `start` is where the latest rate runs from. The "the" of "from the
// next quarter" is in neither of them.
fn follows_rate(tokens: [Token], start: Int, rate_end: Int?) -> Bool {
  phrase = Cursor { tokens, at: start }
  has_the = phrase.peek(-1) == "the" and phrase.sees(c => c.eat_which())
  rate_end == if has_the { start - 1 } else { start }
}

fn ends_amount(last: Cursor) -> Bool {
  (last.peek(-1) == "an" and last.peek() == "hour") or ends_sum(last) or ends_count(last)
}

// "$500", "£40-50", "€9,99" or "500 €".
fn ends_sum(last: Cursor) -> Bool {
  if is_currency(last.peek()) { return last.ahead(-1).is_in_figures() }
  first = last.ahead(if last.peek(-1) is "-" | "," { -2 } else { 0 })
  last.is_in_figures() and first.is_in_figures() and is_currency(first.peek(-1))
}

fn is_currency(mark: Str) -> Bool { mark is "$" | "£" | "€" }

// A number and one word, such as "two check-ins", that aren't a time of day.
fn ends_count(last: Cursor) -> Bool {
  var number = last.ahead(-1)
  while number.peek() == "-" { number.at -= 2 }
  last.kind() == :word and number.is_number() and not last.ends_time()
}
