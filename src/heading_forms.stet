// The forms that a heading can have. None of this depends on the headings above.
part of headings

// A line that may be a heading, with the calendar dates that were read in it. It has some words.
data Candidate { words: [Token], above: Above, below: [Line], dates: List<Found>, is_strict: Bool }

// It's read strictly, so that its dates take no words from its title.
fn Candidate.new(words: [Token], above: Above, below: [Line]) -> Candidate {
  Candidate { words, above, below, dates: calendar_dates(words, is_strict: true), is_strict: true }
}

// "Sync, 6-Jan-27" and "Date: Thursday - 14 January 2027" are only headings if their dates are read
// with the loose wordings. Returns none unless a date is cut short, or may be after a label.
fn Candidate.read_loosely(self) -> Candidate? {
  may_have_label = if @dates.is_empty() { hash_count(@words) > 0 } else { @words[0].text == "date" }
  is_cut_short =
    @dates.any(date => not has_year(date.phrase) and @words.get(date.end)?.text is some("-" | "to"))
  if not (may_have_label or is_cut_short) { return none }
  Candidate { ..self, dates: calendar_dates(@words, is_strict: false), is_strict: false }
}

// One way in which a line could be a heading.
data Form {
  style: Style,
  date: Found,
  is_main: Bool = false,           // Otherwise it's a fallback form.
  is_unstoppable: Bool = false,    // It's so plainly a heading that none above stops it.
  title_end: Int = 0,              // Any dates before this token are the title's own.
  date_line: List<Token>? = none,  // the line that has the date, if it's below the title
}

// The forms that the line has, in the order in which they count.
fn Candidate.forms(self) -> List<Form> {
  var forms = List<Form>()
  if @main_form() is some(form) { forms.push(Form { ..form, is_main: true }) }
  if @underlined() is some(form) { forms.push(form) }
  if @title_and_date() is some(form) { forms.push(form) }
  if @title_over_date() is some(form) { forms.push(form) }
  forms
}

// A date that was read strictly can be part of a longer one, such as "Thursday - 14 January 2027",
// and the heading has all of that.
fn Form.heading(self, line: Candidate) -> Heading {
  words = if @date_line is some(below) { below[..] } else { line.words }
  dates = calendar_dates(words, is_strict: false)
  whole = dates.first_where(found => @title_end < found.end and found.start < @date.end) else @date
  Heading { start: line.words[0].start, date: whole.phrase, date_at: words[whole.start].start }
}

// "# Sync, 6 January 2027", "Date: 2027-01-06", "6 January 2027" or "2027-01-06 Sync".
fn Candidate.main_form(self) -> Form? {
  date = try @dates.first()
  before = @words[..date.start]
  level = hash_count(@words)
  if level > 0 { return markdown_form(level, before, date) }
  if is_date_label(before) { return Form { style: :labeled, date } }

  is_first = is_only_marks(before) and not (before is [mark] and bullets.could_be_bullet(mark))
  if not is_first or @above == :lead_in or @words[@words.size - 1].text == "." { return none }

  after = @words[date.end..]
  is_alone = is_only_marks(after)
  if is_alone and has_year(date.phrase) {
    return Form { style: :plain, date, is_unstoppable: true }
  }

  is_sentence = not is_alone
    and after[0].kind == :word
    and not after[0].is_capitalized
    and after[0].text.bytes.all(byte => byte.is_letter())
  is_likely = is_alone or (has_year(date.phrase) and not is_sentence)
  if is_likely and @above == :gap { Form { style: :plain, date } } else { none }
}

// One that starts with its date is never just a subheading.
fn markdown_form(level: Int, before: [Token], date: Found) -> Form {
  starts_with_date = is_only_marks(before) and has_year(date.phrase)
  Form { style: :markdown(level), date, is_unstoppable: starts_with_date }
}

// "Minutes of 13 January 2027", above "=====".
fn Candidate.underlined(self) -> Form? {
  date = try @dates.first()
  if @above != :gap or hash_count(@words) > 0 { return none }
  marks = (try @below.first()).bytes.trim()
  if marks.size < 3 or not marks.all(byte => byte == marks[0]) { return none }
  level = match marks[0] {
    '=' => 1
    '-' => 2
    else => return none
  }

  markdown_form(level, @words[..date.start], date)
}

// "Budget review, 13 January 2027". The title may have dates of its own.
fn Candidate.title_and_date(self) -> Form? {
  last = try @dates.last()
  if @above != :gap or hash_count(@words) > 0 { return none }
  if last.end < @words.size or not is_date_after_title(@words, last) { return none }
  if bullets.could_be_bullet(@words[0]) or bullets.is_numbered_item(@words) { return none }

  // In "Offsite, 30 March - 2 April 2027", the dash makes a range, which counts as its first day.
  if @dates.get(@dates.size - 2) is some(first)
      and @words[first.end..last.start] is [mark]
      and is_dash(mark)
      and is_date_after_title(@words, first) {
    return Form { style: :plain, date: first, title_end: first.start }
  }

  Form { style: :plain, date: last, title_end: last.start }
}

fn is_date_after_title(line: [Token], date: Found) -> Bool {
  before = line[..date.start]
  has_year(date.phrase)
    and not is_only_marks(before)
    and before.last() is some(mark)
    and (mark.text == "," or is_dash(mark))
}

// "# Sync", above "- Date: 13 January 2027".
fn Candidate.title_over_date(self) -> Form? {
  level = hash_count(@words)
  if level == 0 or not @dates.is_empty() { return none }
  next = try first_with_text(@below)
  if not bullets.is_dash_or_star(next[0]) and next[0].text != "meeting" { return none }
  date = try calendar_dates(next, @is_strict).first()
  if date.start == 0 or not is_date_label(next[1..date.start]) { return none }
  Form { ..markdown_form(level, @words, date), date_line: next }
}

// Returns none if that line is code. Another # line ends the search even if it has no words, so
// that no line is searched twice.
fn first_with_text(below: [Line]) -> List<Token>? {
  for line in below {
    words = tokens.split(line.bytes, line.start)
    if is_only_marks(words) and hash_count(words) == 0 { continue }
    return if line.is_code { none } else { words }
  }

  none
}

fn hash_count(line: [Token]) -> Int { line.find_where(token => token.text != "#") else line.size }

fn is_only_marks(words: [Token]) -> Bool { words.all(token => token.kind == :mark) }

fn is_date_label(words: [Token]) -> Bool {
  words.map(token => token.text) is ["date", ":"] | ["date", ":", "\""]
}

// An en dash with no spaces has the same text as a hyphen, but more bytes.
fn is_dash(token: Token) -> Bool {
  token.text == "—" or (token.text == "-" and token.end - token.start > 1)
}

// A date with no year still begins a note. That note has no date, which is better than having the
// date of the one before it. A range of dates counts as its first.
fn calendar_dates(line: [Token], is_strict: Bool) -> List<Found> {
  if not line.any(token => token.text.bytes.any(byte => byte.is_digit())) { return [] }

  // "# Rent of $500 a month from 1 March 2027" wasn't written on that day.
  grammar.find(line, is_strict)
    .filter(found => found.uncounted is none and found.phrase.chain.is_calendar_date())
}

fn has_year(date: Phrase) -> Bool { not date.chain.anchor.is_floating() }
