// Tells a date that's written in full, such as "20 January 2027", from every other phrase.
part of grammar

const date_separators = ascii_set("/-.")

// Whether a phrase is just one calendar date, and its words give a day, a month and a four-digit
// year. It may have a weekday.
fn is_written_in_full(phrase: Phrase, words: [Token]) -> Bool {
  is_one_day = phrase.until is none and phrase.chain.grain() == :day
  has_year = not phrase.chain.anchor.is_floating()
  is_one_day and has_year and phrase.chain.is_calendar_date() and has_four_digit_year(words)
}

// A date's year is in its last figures. Any time comes before those, as in "Friday 1400 hrs, 15
// January '27", or is joined to them by a T.
fn has_four_digit_year(words: [Token]) -> Bool {
  words.last_where(token => token.kind is :number(_) | :figures(_)) is some(last)
    and last.text.cut('t').0.split_in(date_separators).any(digits => digits.size == 4)
}
