// Tells the rate in "$500 a month from 1 March" from a length. PHRASES.md gives the rule for users.
part of grammar

// Reads the "a month from", if it comes straight after an amount.
fn eat_rate(edit cursor: Cursor) -> Bool {
  is_rate = cursor.peek() == "a"
    and cursor.peek(1) is "day" | "week" | "fortnight" | "month" | "quarter" | "year"
    and cursor.peek(2) == "from"
    and ends_amount(cursor.ahead(-1))
  if is_rate { cursor.at += 3 }
  is_rate
}

// Whether the phrase at token `start` is where the latest rate runs from. The "the" of "from the
// next quarter" is in neither of them.
fn follows_rate(tokens: [Token], start: Int, rate_end: Int?) -> Bool {
  phrase = Cursor { tokens, at: start }
  has_the = phrase.peek(-1) == "the" and phrase.sees(c => c.eat_which())
  rate_end == if has_the { start - 1 } else { start }
}

fn ends_amount(last: Cursor) -> Bool {
  (last.peek(-1) == "an" and last.peek() == "hour") or ends_sum(last) or ends_count(last)
}

// "$500", "£40-50", "€9,99" or "500 €".
fn ends_sum(last: Cursor) -> Bool {
  if is_currency(last.peek()) { return last.ahead(-1).is_in_figures() }
  first = last.ahead(if last.peek(-1) is "-" | "," { -2 } else { 0 })
  last.is_in_figures() and first.is_in_figures() and is_currency(first.peek(-1))
}

fn is_currency(mark: Str) -> Bool { mark is "$" | "£" | "€" }

// A number and one word, such as "two check-ins", that aren't a time of day.
fn ends_count(last: Cursor) -> Bool {
  var number = last.ahead(-1)
  while number.peek() == "-" { number.at -= 2 }
  last.kind() == :word and number.is_number() and not ends_time_of_day(last)
}

// The last word of "3 pm", "ten thirty", "1400 hrs" or "room 4 3pm", but not that of "20 hrs".
fn ends_time_of_day(last: Cursor) -> Bool {
  if last.peek() == "hrs" {
    return last.ahead(-1).kind() is :number(_) and last.peek(-1).size == 4
  }

  var time_of_day = last.ahead(0)
  time_of_day.eat_time()
    or last.sees(c => c.eat_count())
    or last.peek() is "am" | "pm" | "a.m" | "p.m" | "o'clock" | "oclock" | "sharp" | "utc" | "gmt"
      | "bst" | "cet" | "cest" | "ist" | "et" | "est" | "edt" | "ct" | "cst" | "cdt" | "mt" | "mst"
      | "mdt" | "pt" | "pst" | "pdt"
}
