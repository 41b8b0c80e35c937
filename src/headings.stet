// Decides which lines begin a note. HEADINGS.md gives the rules for users.
//
// A line begins one if it has a form of heading, and no heading above stops that form. The forms
// are in heading_forms.stet, and this file says which headings stop which.
import ./bullets
import ./grammar { Found }
import ./lines { Line }
import ./phrases { Phrase }
import ./tokens { Token }
import ./words { Cursor }
import ./wrapping

part heading_forms, week_headings

// `start` and `date_at` are the bytes at which the heading and its date start. The date can be on a
// line below the heading's first.
pub type Heading { pub start: Int, pub date: Phrase, pub date_at: Int }

type Style =
  | markdown(level: Int)  // ## Standup, 6 January 2027
  | labeled               // Date: 2027-01-06
  | plain                 // 2027-01-06 Standup

// Under "# 2027-01-06", the line "## Launch on 15 March 2027" is only a subheading, and
// "2027-03-15 Launch" is only a remark.
fn Style.stops(self, later: Style) -> Bool {
  match (self, later) {
    (:markdown(outer), :markdown(level)) => level > outer
    (:labeled | :plain, :markdown(level)) => level > 1
    (_, :plain) => self != :plain
    (_, :labeled) => false
  }
}

// Why a line is a heading, which decides the later forms that its style is held against. The weaker
// the grounds, the fewer it stops, so that a file's own title, such as "Project log, 4 January
// 2027", doesn't swallow the notes below it.
table Grounds      | stops_main_forms: Bool | stops_fallback_forms: Bool {
  main_form        | true                   | true
  fallback_form    | false                  | true
  loose_date       | false                  | false  // "Sync, 6-Jan-27"
  week             | false                  | false  // "# Week of 11 January 2027"
  led_into_by_week | false                  | false  // a date alone below "# Week of 11 January 2027:"
}

data Recognized { heading: Heading, style: Style, grounds: Grounds }

// The style of the latest heading that can stop each kind of form.
data Stoppers { of_main_forms: Style? = none, of_fallback_forms: Style? = none }

fn Stoppers.add(edit self, found: Recognized) {
  if found.grounds.stops_main_forms { @of_main_forms = found.style }
  if found.grounds.stops_fallback_forms { @of_fallback_forms = found.style }
}

// Returns none if the form is stopped. A main form that's stopped, or that needs a loose wording,
// can still pass as a fallback form does.
fn Stoppers.grounds_for(self, form: Form, line: Candidate) -> Grounds? {
  passes_as_main = form.is_main and line.is_strict and not form.is_stopped_by(@of_main_forms)
  if not passes_as_main and form.is_stopped_by(@of_fallback_forms) { return none }
  if not line.is_strict { return :loose_date }
  if line.above == :week_lead_in and form.style == :plain { return :led_into_by_week }
  if passes_as_main { :main_form } else { :fallback_form }
}

fn Form.is_stopped_by(self, stopper: Style?) -> Bool {
  not @is_unstoppable and stopper is some(earlier) and earlier.stops(@style)
}

// A loose wording can only make a heading of a line that's none without it, and whose date then
// has a year.
fn Stoppers.recognize(self, line: Candidate) -> Recognized? {
  claim if result is some(found) {
    line.words.size > 0 and found.heading.start == line.words[0].start
  }

  if @first_allowed(line) is some(found) { return found }
  found = try @first_allowed(try line.read_loosely())
  if has_year(found.heading.date) { found } else { none }
}

fn Stoppers.first_allowed(self, line: Candidate) -> Recognized? {
  for form in line.forms() {
    grounds = @grounds_for(form, line) else continue
    return Recognized { heading: form.heading(line), style: form.style, grounds }
  }

  none
}

// What comes before a line.
type Above =
  | gap           // nothing, a blank line or marks alone
  | text          // a heading, or a finished line
  | lead_in       // a line such as "Ship it by"
  | week_lead_in  // a week's heading that ends as such a line does

fn above_next_line(line: [Token]) -> Above {
  if is_only_marks(line) { return :gap }
  last = line[line.size - 1]
  if last.text == ":" or wrapping.is_unfinished(last) { :lead_in } else { :text }
}

// What the lines so far mean for whether the next one is a heading.
pub type Outline { stoppers: Stoppers = Stoppers {}, above: Above = :gap }

pub fn Outline.new() -> Outline { Outline {} }

// Call this on each line in turn, with its tokens and the lines after it, but pass over the rest of
// a heading whose date is on a later line.
pub fn Outline.read(
  edit self,
  line: Line,
  words: [Token],
  is_in_list: Bool,
  below: [Line],
) -> Heading? {
  claim if result is some(heading) { words.size > 0 and heading.start == words[0].start }

  // A line in a list or in code is ordinary text, which stops no later line, and lets none pass.
  claim if is_in_list or line.is_code { result is none and @stoppers == old @stoppers }

  above = replace(edit @above, above_next_line(words))
  if is_in_list or line.is_code or words.is_empty() { return none }
  found = try @stoppers.recognize_with_weeks(Candidate.new(words, above, below))
  @stoppers.add(found)
  @above = if found.grounds == :week and @above == :lead_in { :week_lead_in } else { :text }
  found.heading
}
