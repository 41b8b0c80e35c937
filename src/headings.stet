// Decides which lines begin a note. README.md gives the rules for users.
import ./bullets
import ./grammar { Found }
import ./lines { Line }
import ./phrases { Phrase }
import ./tokens { Token }
import ./words { Cursor }
import ./wrapping

part week_headings

type Style =
  | markdown(level: Int)  // ## Standup, 6 January 2027
  | labeled               // Date: 2027-01-06
  | plain                 // 2027-01-06 Standup

// `start` and `date_at` are the bytes at which the heading and its date start. The date can be on a
// line below the heading's first.
pub type Heading { pub start: Int, pub date: Phrase, pub date_at: Int, style: Style }

// A date that was read strictly can be part of a longer one, such as "Thursday - 14 January 2027",
// and the heading has all of that. Any dates before token `title_end` are the title's own.
fn heading_of(line: [Token], date: Found, style: Style, title_end: Int = 0) -> Heading {
  dates = calendar_dates(line, is_strict: false)
  whole = dates.first_where(found => title_end < found.end and found.start < date.end) else date
  Heading { start: line[0].start, date: whole.phrase, date_at: line[whole.start].start, style }
}

// What comes before a line: nothing or a blank line, a finished line, or one such as "Ship it by".
pub type Above = gap | text | lead_in

pub fn above_next_line(line: [Token]) -> Above {
  if is_only_marks(line) { return :gap }
  last = line[line.size - 1]
  if last.text == ":" or wrapping.is_unfinished(last) { :lead_in } else { :text }
}

// The basic forms are those of README.md's first list, and the others never stop them: under
// "Project log, 4 January 2027", each dated ## line is still a note. A loosely dated line stops
// none.
type Kind = basic | other | loosely_dated

data Match { heading: Heading, kind: Kind }

// The styles of the latest headings, which decide whether a line below them is one.
data Styles { current: Style? = none, latest_basic: Style? = none }

fn Styles.add(edit self, found: Match) {
  if found.kind != :loosely_dated { @current = found.heading.style }
  if found.kind == :basic { @latest_basic = found.heading.style }
}

pub type Outline {
  styles: Styles = Styles {},
  week_leads_in: Bool = false,  // whether the line above is one such as "# Week of 2027-01-11:"
}

pub fn Outline.new() -> Outline { Outline {} }

// Call this on each line in turn, with the lines that come after it.
pub fn Outline.read(
  edit self,
  line: [Token],
  is_in_list: Bool,
  is_code: Bool,
  above: Above,
  below: [Line],
) -> Heading? {
  claim if result is some(heading) { line.size > 0 and heading.start == line[0].start }

  // A line in a list is ordinary text, which has no say in whether a later line begins a note.
  claim if is_in_list { result is none and @styles == old @styles }

  is_led_into = replace(edit @week_leads_in, false)
  if is_in_list or is_code or line.is_empty() { return none }

  // A week's heading must never stop a later line, so the styles stay as they'd be without it. Nor
  // may a date that it leads into, which only begins a note because it's below a heading.
  week = @week_heading(line, above, below)
  found = @match_line(line, above, below) else {
    @week_leads_in = week is not none and above_next_line(line) == :lead_in
    return week
  }

  if not (is_led_into and found.heading.style == :plain) { @styles.add(found) }
  is_dated_below = found.heading.date_at > line[line.size - 1].start
  if is_dated_below { found.heading } else { week else found.heading }
}

fn Outline.match_line(self, line: [Token], above: Above, below: [Line]) -> Match? {
  claim if result is some(found) { line.size > 0 and found.heading.start == line[0].start }

  dates = calendar_dates(line, is_strict: true)
  if basic(line, dates, above, @styles.latest_basic) is some(heading) {
    return Match { heading, kind: :basic }
  }

  if any_form(line, dates, above, below, @styles.current, is_strict: true) is some(heading) {
    return Match { heading, kind: :other }
  }

  heading = try loosely_dated(line, dates, above, below, @styles.current)
  Match { heading, kind: :loosely_dated }
}

fn any_form(
  line: [Token],
  dates: [Found],
  above: Above,
  below: [Line],
  current: Style?,
  is_strict: Bool,
) -> Heading? {
  basic(line, dates, above, current)
    else underlined(line, dates, above, below, current)
    else title_and_date(line, dates, above, current)
    else title_over_date(line, dates, below, current, is_strict)
}

// "Sync, 6-Jan-27" and "Date: Thursday - 14 January 2027" are only headings if their dates are read
// whole.
fn loosely_dated(
  line: [Token],
  strict_dates: [Found],
  above: Above,
  below: [Line],
  current: Style?,
) -> Heading? {
  may_have_label = if strict_dates.is_empty() {
    hash_count(line) > 0
  } else {
    line[0].text == "date"
  }

  is_cut_short = strict_dates.any(
    date => not has_year(date.phrase) and line.get(date.end)?.text is some("-" | "to")
  )
  if not (may_have_label or is_cut_short) { return none }
  dates = calendar_dates(line, is_strict: false)
  heading = try any_form(line, dates, above, below, current, is_strict: false)
  if has_year(heading.date) { heading } else { none }
}

fn basic(line: [Token], dates: [Found], above: Above, current: Style?) -> Heading? {
  date = try dates.first()
  heading_of(line, date, try basic_style(line, date, above, current))
}

fn basic_style(line: [Token], date: Found, above: Above, current: Style?) -> Style? {
  before = line[..date.start]
  level = hash_count(line)
  if level > 0 { return markdown_style(level, before, date, current) }
  if is_date_label(before) { return :labeled }

  is_first = is_only_marks(before)
  is_item = before is [mark] and bullets.could_be_bullet(mark)
  if not is_first or is_item or above == :lead_in or line[line.size - 1].text == "." { return none }

  after = line[date.end..]
  is_alone = is_only_marks(after)
  if is_alone and has_year(date.phrase) { return :plain }

  // Anything less clear is only a heading in a file that has no clearer ones.
  is_sentence = not is_alone
    and after[0].kind == :word
    and not after[0].is_capitalized
    and after[0].text.bytes.all(byte => byte.is_letter())
  is_likely = is_alone or (has_year(date.phrase) and not is_sentence)
  if is_likely and allows_plain_title(above, current) { :plain } else { none }
}

fn allows_plain_title(above: Above, current: Style?) -> Bool {
  above == :gap and current is none | some(:plain)
}

// Under "# 2027-01-06", the line "## Launch on 15 March 2027" belongs to the same note.
fn markdown_style(level: Int, before: [Token], date: Found, current: Style?) -> Style? {
  is_subheading = match current {
    some(:markdown(outer)) => level > outer
    some(_) => level > 1
    none => false
  }

  starts_with_date = is_only_marks(before) and has_year(date.phrase)
  if is_subheading and not starts_with_date { none } else { :markdown(level) }
}

// "Minutes of 13 January 2027", above "=====".
fn underlined(
  line: [Token],
  dates: [Found],
  above: Above,
  below: [Line],
  current: Style?,
) -> Heading? {
  date = try dates.first()
  marks = (try below.first()).bytes.trim()
  if above != :gap or hash_count(line) > 0 or marks.size < 3 { return none }
  if not marks.all(byte => byte == marks[0]) { return none }
  level = match marks[0] {
    '=' => 1
    '-' => 2
    else => return none
  }

  heading_of(line, date, try markdown_style(level, line[..date.start], date, current))
}

// "Budget review, 13 January 2027". The title may have dates of its own.
fn title_and_date(line: [Token], dates: [Found], above: Above, current: Style?) -> Heading? {
  last = try dates.last()
  if last.end < line.size or not is_date_after_title(line, last) { return none }
  if hash_count(line) > 0 or bullets.could_be_bullet(line[0]) or bullets.is_numbered_item(line) {
    return none
  }

  if not allows_plain_title(above, current) { return none }

  // In "Offsite, 30 March - 2 April 2027", the dash makes a range, which counts as its first day.
  if dates.get(dates.size - 2) is some(first)
      and line[first.end..last.start] is [mark]
      and is_dash(mark)
      and is_date_after_title(line, first) {
    return heading_of(line, first, :plain, title_end: first.start)
  }

  heading_of(line, last, :plain, title_end: last.start)
}

fn is_date_after_title(line: [Token], date: Found) -> Bool {
  before = line[..date.start]
  has_year(date.phrase)
    and not is_only_marks(before)
    and before.last() is some(mark)
    and (mark.text == "," or is_dash(mark))
}

// "# Sync", above "- Date: 13 January 2027".
fn title_over_date(
  title: [Token],
  dates: [Found],
  below: [Line],
  current: Style?,
  is_strict: Bool,
) -> Heading? {
  level = hash_count(title)
  if level == 0 or not dates.is_empty() { return none }
  line = try first_with_text(below)
  if not bullets.is_dash_or_star(line[0]) and line[0].text != "meeting" { return none }
  date = try calendar_dates(line, is_strict).first()
  if date.start == 0 or not is_date_label(line[1..date.start]) { return none }
  style = try markdown_style(level, title, date, current)
  Heading { ..heading_of(line, date, style), start: title[0].start }
}

// Another # line ends the search even if it has no words, so that no line is searched twice. It
// gives none for a line of code.
fn first_with_text(below: [Line]) -> List<Token>? {
  for line in below {
    words = tokens.split(line.bytes, line.start)
    if is_only_marks(words) and hash_count(words) == 0 { continue }
    return if line.is_code { none } else { words }
  }

  none
}

fn hash_count(line: [Token]) -> Int { line.find_where(token => token.text != "#") else line.size }

fn is_only_marks(words: [Token]) -> Bool { words.all(token => token.kind == :mark) }

fn is_date_label(words: [Token]) -> Bool {
  words.map(token => token.text) is ["date", ":"] | ["date", ":", "\""]
}

// An en dash with no spaces has the same text as a hyphen, but more bytes.
fn is_dash(token: Token) -> Bool {
  token.text == "—" or (token.text == "-" and token.end - token.start > 1)
}

fn calendar_dates(line: [Token], is_strict: Bool) -> List<Found> {
  if not line.any(token => token.text.bytes.any(byte => byte.is_digit())) { return [] }

  // "# Rent of $500 a month from 1 March 2027" wasn't written on that day.
  grammar.find(line, is_strict)
    .filter(found => not found.is_starting_point and is_calendar_date(found.phrase))
}

// A date with no year still begins a note. That note has no date, which is better than having the
// date of the one before it. A range of dates counts as its first.
fn is_calendar_date(phrase: Phrase) -> Bool {
  steps = phrase.chain.steps.filter(step => step is not :check(_, _))
  match phrase.chain.anchor {
    :iso(_, _, _) | :numeric(_, _, _) | :range_start(_, _, _, _) => steps.is_empty()
    :year(_) => steps is [:month_in(_), :days_in(_, _)]
    :month(_, none) => steps is [:days_in(_, _)]
    else => false
  }
}

fn has_year(date: Phrase) -> Bool { not date.chain.anchor.is_floating() }
