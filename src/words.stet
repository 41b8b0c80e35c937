// The vocabulary: a Cursor's `eat_` methods each read one small thing, such as a weekday or a
// number. One that finds nothing leaves the cursor where it was.
import ./calendar { Month, Weekday }
import ./phrases { Count, Counted, Ordinal, Period, Quarter, Which }
import ./tokens { Kind, Token }

// A strict cursor leaves out the wordings in loose_wordings.stet.
pub data Cursor { tokens: [Token], at: Int, is_strict: Bool = false }

// The text of the token that's `offset` places on, or "." beyond either end.
pub fn Cursor.peek(self, offset: Int = 0) -> Str {
  if @tokens.get(@at + offset) is some(token) { token.text } else { "." }
}

pub fn Cursor.kind(self) -> Kind { @tokens.get(@at)?.kind else :mark }

pub fn Cursor.is_capitalized(self) -> Bool { @tokens.get(@at)?.is_capitalized else false }

pub fn Cursor.ahead(self, offset: Int) -> Cursor { Cursor { ..self, at: @at + offset } }

// Reads these words, if they come next. A hyphen may join them, as in "end-of".
pub fn Cursor.eat(edit self, words: Str) -> Bool {
  if not words.starts_with(@peek()) { return false }  // Nearly every call ends here.
  var offset = 0
  for word in words.split(' ') {
    if offset > 0 and word != "-" and @peek(offset) == "-" { offset += 1 }
    if @peek(offset) != word { return false }
    offset += 1
  }

  @at += offset
  true
}

pub fn Cursor.eat_any(edit self, choices: [Str]) -> Bool {
  for words in choices {
    if @eat(words) { return true }
  }

  false
}

// Passes over one of these, if it's there.
pub fn Cursor.skip(edit self, choices: [Str]) { _ = @eat_any(choices) }

// Reads any one word, with its hyphens or its number sign.
pub fn Cursor.eat_word(edit self) -> Bool {
  start = if @peek() == "№" { 1 } else { 0 }
  if @ahead(start).kind() == :mark { return false }
  @at += start + 1
  while @peek() == "-" { @at += 2 }
  true
}

// Runs a rule, and goes back if it finds nothing.
pub fn Cursor.attempt<T>(edit self, rule: fn(edit Cursor) -> T?) -> T? {
  start = @at
  found = rule(edit self)
  if found is none { @at = start }
  found
}

// Whether a rule would find something here.
pub fn Cursor.sees<T>(self, rule: fn(edit Cursor) -> T?) -> Bool {
  var scout = @ahead(0)
  rule(edit scout) is not none
}

// Names

pub fn Cursor.eat_weekday(edit self) -> Weekday? {
  word = @peek()
  if word is "sat" | "sun" | "wed" and not @is_capitalized() { return none }
  weekday = try Weekday.all.first_where(day => {
    word == day.name
      or (word.size == 3 or word is "tues" | "thur" | "thurs") and day.name.starts_with(word)
  })

  @pass_name(is_short: word != weekday.name)
  weekday
}

pub fn Cursor.eat_month(edit self) -> Month? {
  word = @peek()
  if word == "may" and not @is_capitalized() and @peek(-1) != "of" { return none }
  month = try Month.all.first_where(month => {
    word == month.name or (word.size == 3 or word == "sept") and month.name.starts_with(word)
  })

  @pass_name(is_short: word != month.name)
  month
}

// The full stop of "Jan. 15" is part of the name, but that of "in Jan. We" isn't.
fn Cursor.pass_name(edit self, is_short: Bool) {
  @at += 1
  if is_short and @peek() == "." and @peek(1).get(0) is some('0'..='9') { @at += 1 }
}

// Passes over the full stop of "Thu., Jan. 15", after its weekday. That could also end a sentence,
// so only keep this if a date goes with the weekday.
pub fn Cursor.eat_weekday_stop(edit self) -> Bool {
  not @peek(-1).ends_with("day") and @peek(1) is not "the" | "." and @eat(".")
}

// "Friday", or the two of "Fri-Sun" or "Saturday and Sunday".
pub fn Cursor.eat_weekdays(edit self) -> (Weekday, Weekday?)? {
  first = try @eat_weekday()
  _ = @eat_weekday_stop()
  last = @attempt(cursor => {
    if not cursor.eat_any(["-", "—", "/", "&", "and", "to", "through", "thru"]) { return none }
    weekday = try cursor.eat_weekday()
    _ = cursor.eat_weekday_stop()
    some(weekday)
  })

  (first, last)
}

pub fn Cursor.eat_which(edit self) -> Which? {
  if @eat_any(["this past", "last"]) { return :last }
  if @eat("next") { return :next }
  if @eat("this") { :this } else { none }
}

pub fn Cursor.eat_period(edit self) -> Period? {
  if @eat_any(["fiscal year", "financial year"]) { return :fiscal_year }
  if @eat_any(["fiscal quarter", "financial quarter"]) { return :quarter }
  period = try Period.from_name(@peek())
  @at += 1
  period
}

pub fn Cursor.eat_counted(edit self) -> Counted? {
  if @eat("day") { return :day }
  if @eat_any(["working day", "business day", "workday", "weekday"]) { return :working_day }
  if @eat("weekend") { return :weekend }
  if @eat_weekday() is some(weekday) { :weekday(weekday) } else { :period(try @eat_period()) }
}

// "Q3" or "third quarter".
pub fn Cursor.eat_quarter(edit self) -> Quarter? {
  @attempt(cursor => {
    if ["q1", "q2", "q3", "q4"].find(cursor.peek()) is some(index) {
      cursor.at += 1
      return Quarter.of(index + 1)
    }

    cursor.skip(["the"])
    nth = try cursor.eat_ordinal()
    if cursor.eat("quarter") { Quarter.of(nth) } else { none }
  })
}

// Numbers

const cardinals: [Str; 19] = [
  "one", "two", "three", "four", "five", "six", "seven", "eight", "nine", "ten", "eleven", "twelve",
  "thirteen", "fourteen", "fifteen", "sixteen", "seventeen", "eighteen", "nineteen",
]

const ordinals: [Str; 20] = [
  "first", "second", "third", "fourth", "fifth", "sixth", "seventh", "eighth", "ninth", "tenth",
  "eleventh", "twelfth", "thirteenth", "fourteenth", "fifteenth", "sixteenth", "seventeenth",
  "eighteenth", "nineteenth", "twentieth",
]

const tens: [Str; 8] = [
  "twenty", "thirty", "forty", "fifty", "sixty", "seventy", "eighty", "ninety",
]

// Reads a word of a list that counts from 1.
fn Cursor.eat_numbered(edit self, names: [Str]) -> Int? {
  index = try names.find(@peek())
  @at += 1
  index + 1
}

// The "-one" of "twenty-one", or the " first" of "twenty first".
fn Cursor.eat_units(edit self, names: [Str]) -> Int? {
  @attempt(cursor => {
    cursor.skip(["-"])
    cursor.eat_numbered(names[..9])
  })
}

pub fn Cursor.eat_number(edit self) -> Count? {
  :number(number) = @kind() else return none
  @at += 1
  number
}

pub fn Cursor.eat_count(edit self) -> Count? {
  if @eat_any(["a couple of", "a couple"]) { return 2 }
  if @eat("a") { return 1 }
  if @eat_numbered(tens) is some(ten) { return (ten + 1) * 10 + (@eat_units(cardinals) else 0) }
  @eat_number() else Count.of(try @eat_numbered(cardinals))
}

// Whether this word starts with a digit, as in "15", "1.5m" or "$500".
pub fn Cursor.is_in_figures(self) -> Bool {
  @peek().get(0) is some('0'..='9') or (@tokens.get(@at)?.is_dollars else false)
}

// Whether this word is a number or the last of one, even if it's none that a length can have.
pub fn Cursor.is_number(self) -> Bool {
  word = @peek()
  if @kind() is :figures(_) { return false }
  if @is_in_figures() { return word.bytes.all(byte => byte is '0'..='9' | ',' | '.') }
  cardinals.has(word) or tens.has(word) or word is "dozen" | "hundred" | "thousand" | "million"
}

// Whether this is the "a" of "half a", the "two" of "a hundred and two" or the "five" of
// "sixty-five".
pub fn Cursor.is_inside_number(self) -> Bool {
  if @peek(-1) == "half" { return @peek() == "a" }
  if @peek(if @peek(-1) == "and" { -2 } else { -1 }) is "hundred" | "thousand" {
    return @kind() == :word and (@sees(c => c.eat_count()) or @sees(c => c.eat_ordinal()))
  }

  tens.has(@peek(if @peek(-1) == "-" { -2 } else { -1 })) and cardinals[..9].has(@peek())
}

pub fn Cursor.eat_ordinal(edit self) -> Ordinal? {
  @attempt(cursor => {
    if cursor.kind() is :ordinal(number) {
      cursor.at += 1
      return Ordinal.of(number)
    }

    if cursor.eat("thirtieth") { return 30 }
    if cursor.eat_numbered(tens) is some(ten) {
      return Ordinal.of((ten + 1) * 10 + try cursor.eat_units(ordinals))
    }

    Ordinal.of(try cursor.eat_numbered(ordinals))
  })
}

// Times of day

const clock_figures = ascii_set("0123456789:.")

fn is_time_suffix(word: Str) -> Bool { word is "am" | "pm" | "a.m" | "p.m" | "hrs" }

// "3pm", "3:30 p.m.", "15:00", "1400 hrs" or "noon".
pub fn Cursor.eat_time(edit self) -> Bool {
  if @eat_any(["noon", "12 noon", "midday", "midnight"]) { return true }
  word = @peek()
  if word.get(0) is not some('0'..='9') { return false }
  attached = word[word.bytes.skip(0, clock_figures)..]
  suffix = if attached.is_empty() { @peek(1) } else { attached }
  has_suffix = is_time_suffix(suffix)
  if not (has_suffix or (attached.is_empty() and word.has(':'))) { return false }

  @at += if has_suffix and attached.is_empty() { 2 } else { 1 }
  if suffix is "a.m" | "p.m" { @skip(["."]) }
  true
}

// Whether this word, which follows a number, ends a time of day and not an amount: "3 pm", "ten
// thirty", "9 GMT" or "room 4 3pm". It knows more endings than `eat_time`, which has only those
// that may come between a weekday and its date. Here "20 hrs" is an amount, though "1400 hrs"
// isn't.
pub fn Cursor.ends_time(self) -> Bool {
  if @peek() == "hrs" {
    return @ahead(-1).kind() is :number(_) and @peek(-1).size == 4
  }

  var whole_time = @ahead(0)
  whole_time.eat_time()
    or @sees(c => c.eat_count())
    or is_time_suffix(@peek())
    or @peek() is "o'clock" | "oclock" | "sharp" | "utc" | "gmt" | "bst" | "cet" | "cest" | "ist"
      | "et" | "est" | "edt" | "ct" | "cst" | "cdt" | "mt" | "mst" | "mdt" | "pt" | "pst" | "pdt"
}
