# datephrases

Finds phrases like "a week from next Tuesday" in dated English notes, and works out the dates that
they mean. [PHRASES.md](PHRASES.md) lists the phrases, which can nest.

Build it with `stet release -o out/datephrases`, and put out/ on your PATH. Given this notes.md:

    # Weekly sync, 6 January 2027
    Ann will send the draft a week from next Tuesday.
    Bob will call next Friday, and we sign on Thursday the 15th.

`datephrases annotate notes.md` prints the notes with a bracket after each phrase:

    # Weekly sync, 6 January 2027
    Ann will send the draft a week from next Tuesday [= Tue 2027-01-19].
    Bob will call next Friday [= Fri 2027-01-08 or Fri 2027-01-15], and we sign on Thursday the 15th [= Fri 2027-01-15 (! not a Thursday)].

`datephrases list notes.md` lists them in date order, with `?` before the doubtful ones. It takes
any number of files, annotated or not.

    ? Fri 2027-01-08 or Fri 2027-01-15
        notes.md:3: Bob will call «next Friday», and we sign on Thursday the 15th.
    ? Fri 2027-01-15 (! not a Thursday)
        notes.md:3: Bob will call next Friday, and we sign on «Thursday the 15th».
      Tue 2027-01-19
        notes.md:2: Ann will send the draft «a week from next Tuesday».

A length that can't be worked out, as in "48 hours before next Tuesday", leaves just the date that
it's counted from. That gets `(! starting point only)` and a `?`, if the phrase comes straight after
a word of time and a word such as "before" or "from". Other wordings, such as "two iterations after
Friday", get no warning. [PHRASES.md](PHRASES.md#starting-points) has the exact rule.

`datephrases strip` removes the added brackets, so this prints nothing:

    datephrases annotate notes.md | datephrases strip | cmp - notes.md

Each command reads standard input if it has no file, and none changes a file. The exit code is 0
even if phrases are doubtful, 2 for a wrong option or an unreadable file, and 3 if output was lost.

## Headings
A file can hold many notes. One begins at each of these lines, whose date has to have a year:

- `# Weekly sync, 6 January 2027`: a Markdown heading with a date in it. One that's deeper than the
  current note's heading only counts if it starts with its date.
- `Date: 2027-01-06`
- `6 January 2027`: a date alone on its line, unless the line above leads into it ("Deadline:").
- `2027-01-06 Weekly sync`: a date and a title, at the top or after a blank line. This doesn't count
  while the current note has a `#` or `Date:` heading.

If a line is none of those, these begin a note too:

- `Budget review, 13 January 2027`: a title, a comma or a dash, and a date that ends the line. The
  date may have its weekday. It counts where a date and a title does, so a bullet, a numbered item, a
  line that ends in a full stop and "Next meeting: 20 January 2027" don't.
- A line with a date, at the top or after a blank line, that's underlined by three or more `=` or
  `-`. It counts as it would after `#` (for `=`) or `##` (for `-`).
- A `#` title of any depth with no date, whose next line with text is `- Date:`, `* Date:` or
  `Meeting date:`, and a date. It counts as it would if the title ended in that date. Elsewhere
  those lines are ordinary text.

A heading of the second list never stops a line of the first from beginning a note.

**Under a heading that isn't recognized, the dates can be wrong, with no warning.** No rule can tell
every heading from a remark. Such a line is taken for ordinary text, so the phrases below it are
counted from the last heading that was recognized, and they get no `?` for that. If there's none
above, they get "the note has no date". A remark that looks like a heading, such as
"Launch, 15 March 2027" after a blank line, can begin a note in the same way. To check, look at what
`annotate` prints: a recognized heading's date has no bracket, unless it's doubtful. To mend a
missed one, put `# ` before it.

## Conventions
Give these to `annotate` or `list`. Repeat an option to allow several readings, as in
`--year-start january --year-start april`.

| Option | Values | Default | What it decides |
|-|-|-|-|
| `--next` | nearest, calendar | both | Whether "next Friday" is the first to come or next week's. Likewise "this", "last" and months |
| `--date-order` | dmy, mdy | both | Whether 3/4 is in April or March |
| `--week-start` | a weekday | monday | Which days "next week" has |
| `--week-edges` | work, full | both | Whether "the end of the week" is Friday or its seventh day |
| `--same-day` | today, week-away | both | What "Friday" means on a Friday |
| `--direction` | ahead, recent, behind | by the tense | Which "Friday", "15th" or "March" is meant. `recent` is ahead, except for the last three months |
| `--year-start` | a month | january | When Q1 and the fiscal year start. "Next year" is always the calendar's |
| `--year-name` | start, end | both | Whether "Q1 2028" is in the fiscal year that starts or ends in 2028 |

## How far to trust it
**Proved,** for every input on which the program finishes:
- Stripping annotated notes gives back the original bytes, whatever they are.
- A set of conventions gives every combination that it allows and no other, and a parsed phrase
  keeps the date that each combination gives it. A phrase that isn't doubtful has just one.
- In a phrase like "Thursday 15 January", the date is on that weekday or the contradiction is
  recorded. A weekday that's right is never recorded, and a phrase with a contradiction is doubtful.
- A phrase that was found to be a starting point is doubtful, and if it has a date, its label ends
  with the warning. Finding starting points is only tested.
- The arithmetic for "next Friday" and "the second Friday after" lands on a Friday, on the right
  side of the day that it starts from. "The fifth Friday of February" is never in another month.
- Sorting the list loses and repeats nothing, and orders it by each phrase's earliest reading.

**Only tested:** finding phrases and headings, guessing the tense, passing the options on, which
weekday a date falls on, the exact dates that phrases give, a wrong weekday inside a longer phrase
or a range, and the printed wording. The dates of the main nested forms are compared with an
independent day-by-day model, on generated notes, and which note a phrase is in with a model of
the heading rules, on generated mixes of headings. English has more ways to give a date than
PHRASES.md has, so the list can miss a promise.

**Checked at run time:** no label can close its own bracket, and every bracket is placed.
