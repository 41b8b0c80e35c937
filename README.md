# datephrases

Finds phrases like "a week from next Tuesday" in dated English notes, and works out the dates that
they mean. [PHRASES.md](PHRASES.md) lists the phrases, which can nest.

Build it with `stet release -o out/datephrases`, and put out/ on your PATH. Given this notes.md:

    # Weekly sync, 6 January 2027
    Ann will send the draft a week from next Tuesday.
    Bob will call next Friday, and we sign on Thursday the 15th.

`datephrases annotate notes.md` prints the notes with a bracket after each phrase:

    # Weekly sync, 6 January 2027
    Ann will send the draft a week from next Tuesday [= Tue 2027-01-19].
    Bob will call next Friday [= Fri 2027-01-08 or Fri 2027-01-15], and we sign on Thursday the 15th [= Fri 2027-01-15 (! not a Thursday)].

`datephrases list notes.md` lists them in date order, with `?` before the doubtful ones. It takes
any number of files, annotated or not.

    ? Fri 2027-01-08 or Fri 2027-01-15
        notes.md:3: Bob will call «next Friday», and we sign on Thursday the 15th.
    ? Fri 2027-01-15 (! not a Thursday)
        notes.md:3: Bob will call next Friday, and we sign on «Thursday the 15th».
      Tue 2027-01-19
        notes.md:2: Ann will send the draft «a week from next Tuesday».

A length that can't be worked out, as in "48 hours before next Tuesday", leaves just the date that
it's counted from. That gets `(! starting point only)` and a `?`, if the phrase comes straight after
a word of time and a word such as "before" or "from". Other wordings, such as "two iterations after
Friday", get no warning. The date after a rate, as in "$500 a month from 1 March", is a starting point
too, and so is the month of "two days before next month's launch".
[PHRASES.md](PHRASES.md#starting-points) has the exact rules.

`datephrases strip` removes the added brackets, so this prints nothing:

    datephrases annotate notes.md | datephrases strip | cmp - notes.md

Each command reads standard input if it has no file, and none changes a file. The exit code is 0
even if phrases are doubtful or overdue, 2 for a wrong option or an unreadable file, and 3 if output
was lost.

## Fewer brackets
`datephrases annotate --brief` leaves out the bracket after a date that's written in full. That's a
phrase that is just one calendar date, whose own words give its day, its month and a four-digit year,
with or without a weekday: "20 January 2027", "2027-02-01", "15/3/2027", "Friday 15 January 2027".

    We sign on 20 January 2027, and pay by 15 March [= Mon 2027-03-15].

Other phrases keep their brackets, such as "15/3/27", "15 March next year", a month, a range, "a week
from 15 March 2027", and the 16 of "on 16 or 17 March 2027".

**A doubtful date keeps its bracket too,** since that says more than the words do. It may have two
readings, as "3/4/2027" has without `--date-order`, have a wrong weekday, not exist, or be only a
starting point.

## What's due
    datephrases due --on DATE [--until DATE] [--who NAME] [FILES...]

This shows what to chase. Dates are YYYY-MM-DD. The window runs from `--on` to `--until`, both
included, and `--until` defaults to seven days after `--on`. Given this notes.md:

    # Sync, 6 January 2027
    - [ ] @ann send the draft by Friday
    - [x] @cy book the room tomorrow
    - [ ] @bob draft it two weeks before the launch
    The board meets on 18 January. Cy will pay by Friday.

`datephrases due --on 2027-01-11 notes.md` prints:

    Overdue:
      Fri 2027-01-08
        notes.md:2: [ ] @ann send the draft by «Friday»

    Due:
      Mon 2027-01-18
        notes.md:5: The board meets on «18 January».

    Check:
    ? ! no date found
        notes.md:4: [ ] @bob draft it two weeks before the launch

    Not shown: 1 done, 0 not yours, 1 on other days.

**A promise outside any task is never overdue,** since you can't tick it off. So Cy's payment is only
counted as "on other days".

**Tasks.** A task's first line has any indentation, then `-`, `*`, `+` or a number and a full stop, a
space, and `[ ]` (open) or `[x]` or `[X]` (done). None begins in a code block. A task takes in the
following lines that are blank or indented further. A tab counts as four spaces. Tasks nest, and one
inside a done task is done. A phrase belongs to the innermost task in which it starts.

**Owners.** A task's owners are the words on its first line that start with `@` after a space, less
any punctuation at their ends. A task with none takes those of the task it's in. `--who` can be
repeated, ignores case, and may have the `@`.

**Entries.** Each phrase that `list` prints is an entry, and so is each task with no phrase of its
own. Each goes by the first rule that fits:

1. Its task is done: counted as "done".
2. `--who` is given, and it has no task with such an owner: counted as "not yours".
3. It has no date, or it's in a task and is a starting point or has a wrong weekday: under `Check:`.
4. It's in a task, and every reading ends before `--on`: under `Overdue:`.
5. It's in a task, and some reading does: under `Maybe overdue:`.
6. Some reading has a day in the window: under `Due:`. Days between two readings don't count.
7. Otherwise: counted as "on other days".

Each group is in `list`'s order, and tasks with no phrase come last. Empty groups are left out.

## Headings
A file can hold many notes, each under a heading that has its date, with a year. These all work:
`# Weekly sync, 6 January 2027`, `Date: 2027-01-06`, and `6 January 2027` alone on its line.
[HEADINGS.md](HEADINGS.md) has the other forms, and the fine print.

**Under a heading that isn't recognized, the dates can be wrong, with no warning,** because they're
counted from the heading before it. To check, look at what `annotate` prints: a recognized heading's
date has no bracket, unless it's doubtful. To mend a missed heading, put `# ` before it.

## Conventions
Give these to `annotate`, `list` or `due`. Repeat an option to allow several readings, as in
`--year-start january --year-start april`.

| Option | Values | Default | What it decides |
|-|-|-|-|
| `--next` | nearest, calendar | both | Whether "next Friday" is the first to come or next week's. Likewise "this", "last" and months |
| `--date-order` | dmy, mdy | both | Whether 3/4 is in April or March |
| `--week-start` | a weekday | monday | Which days "next week" has |
| `--week-edges` | work, full | both | Whether "the end of the week" is Friday or its seventh day |
| `--same-day` | today, week-away | both | What "Friday" means on a Friday |
| `--direction` | ahead, recent, behind | by the tense | Which "Friday", "15th" or "March" is meant. `recent` is ahead, except for the last three months |
| `--year-start` | a month | january | When Q1 and the fiscal year start. "Next year" is always the calendar's |
| `--year-name` | start, end | both | Whether "Q1 2028" is in the fiscal year that starts or ends in 2028 |

## Limits
Each of these can give a wrong date with no `?`.

- **Half-read wordings.** If a wording isn't among the forms in PHRASES.md, only a part of it may be
  read. "A week Tuesday" gets just Tuesday's date, and "fiscal year end 2028" loses its year.
  [PHRASES.md](PHRASES.md#half-read-phrases) lists those that are known.
- **Unpaired weekdays.** A weekday is only checked in
  [the listed forms](PHRASES.md#weekdays-with-dates). In "Thursday 3-4pm, 15 January" it's a phrase
  of its own, and is counted from the note.
- **Past events.** After a past verb, "to", "for" or "by" only leaves the tense past if the next word
  is capitalized, or is [one such as](PHRASES.md#ahead-or-behind) "the", "our" or "them", and doesn't
  start the phrase. So "We sent it to legal on Monday" and "We sent it to @bob on Monday" get just the
  coming Monday. So do "We agreed it on Monday" and "We put it off on Monday", whose verbs aren't
  known to be past. A verb that's more than 16 words and marks away isn't seen. The other way round,
  "Send the revised plan to Bob on Monday" also gets the Monday that's over, with a `?`.
- **Rates.** "A month from" and the like is only a rate straight after a sum with $, £ or €, "an
  hour", or a number and one word. So "500 a month from 1 March", "5% a month from 1 March" and "two
  long calls a month from 1 March" all get 1 April. The other way round, "Phase 2 ends a week from
  Monday" is taken for a rate, and gets Monday as a starting point, with a `?`.
- **Events.** "Two days before the start of next month's conference" is counted from 1 February, since
  "the start of next month" is one day.
- **Misread words.** A number, a name or a verb beside a date can be taken for part of it, as in "Phase
  2 March 15", "in March 5000 units" and "will last March through May". A day can take its week or its
  year from the wrong place. [PHRASES.md](PHRASES.md#misread-phrases) lists those that are known.
- **Headings.** A heading can be missed, and a remark can be taken for one.
  [HEADINGS.md](HEADINGS.md#known-limits) lists the cases that are known.
- **What's overdue.** Every phrase in a task is taken for a deadline, even "what we agreed last week" or
  a date that's struck out. "Before March" is only late once March is over.
- **Owners.** `(@ann)` and `**@ann**` aren't Ann. `--who ann,bob` is one name, and an empty `--who`
  matches nobody.
- **Other kinds of file.** Nothing is found in a UTF-16 file. Lines end in LF or CR LF, so a file with
  only CRs is read as one line. `strip` still restores it exactly.

## How far to trust it
In short, reading the English is tested, and most of what follows from it is proved. The proofs take
the headings, tasks, phrases and tenses as the program read them. **If it misreads one, a date can be
wrong with no `?`, and `due` can hide a late task.** [Limits](#limits) has the known cases.

**Proved,** for every input on which the program finishes:
- **Your notes.** Stripping annotated notes gives back the original bytes, whatever they are.
- **Which note.** A phrase is counted from the latest recognized heading above it, and never from
  the day on which you run the command. No line that's recognized as a list item, or as part of a
  task, begins a note.
- **The calendar.** Every day from the year 0 to 9999 has the right date and weekday.
- **The dates.** A phrase or a range gets just the days that its definition gives, however deeply
  it's nested, so a date that doesn't exist is never shown. It isn't refused if its note and each of
  its parts have dates in the years 1 to 9998, and it doesn't end before it starts. The definitions,
  in src/*definitions.stet, were written by hand from PHRASES.md. They settle details that it leaves
  open, such as how a third is rounded.
- **Readings.** A phrase is read under every combination that your conventions allow, and no other.
  Each date that they give is kept once. Without `--direction`, a guess at the tense decides whether
  a past date is among them.
- **Ahead or behind.** Looking back, "the 30th" is the latest 30th up to the note's own day. A
  weekday can choose between a past and a future date, as in "Monday the 4th". Unless it has "last"
  or "next", it never overrules `--direction`, or hides the next date of what's read as a promise.
  That it chooses the nearer date is only tested.
- **Weekdays.** A weekday that was paired with a date is flagged just when that date falls on
  another, at any depth and at either end of a range.
  [Some wordings aren't paired](PHRASES.md#weekdays-with-dates).
- **Brackets.** Each phrase that's found gets its own bracket, straight after it, unless it's a
  heading's own date. The bracket shows every reading, every wrong weekday, and the warning for a
  starting point that has a date. Nothing else is added, but for the empty bracket that protects a
  ` [=` of your own.
- **`--brief`.** It drops just the brackets of phrases that were read as full dates and aren't
  doubtful. The other brackets are the same, and in the same places.
- **The list.** Each file's phrases are printed once, with their own dates and line numbers, in
  order of their earliest readings. One has `?` just when it has no date, several readings or a wrong
  weekday, or is a starting point.
- **What's due.** Each of `list`'s entries, and each task that has no phrase, is shown once or counted
  once, by the seven rules above. A phrase has the two lines that `list` gives it, whatever `--on`
  is. Nothing is under `Overdue:` unless its task is open and every reading is late. No entry of an
  open task of yours is hidden if any reading is late or in the window.

**Only tested:**
- **Lines.** Recognizing a heading, a code block, a list item or a task, and picking out a heading's
  date. That a week's heading stops no later one. Which lines a task takes in, whether it's done, whose
  it is, and matching a name's spelling.
- **Phrases.** That every line is searched for them, where each begins and ends, and which form it
  has. Its tense, its weekday, whether it's a starting point or a full date, and the week, month or
  year that it takes from the rest of a range or a list.
- **Input and output.** Reading the options, writing a date as YYYY-MM-DD, and the reason given for
  having no date. Showing a heading's own date if it's doubtful. The list's quotations, file names and
  order of ties. The titles of `due`'s groups, and getting the same report from annotated notes.

Each example that PHRASES.md's tables give a meaning for is tried, and so are its forms inside each
other. The main nested forms are compared with an independent day-by-day model, on generated notes,
and headings, tasks and `due` with models of the rules above, on generated mixes. English has more
ways to give a date than PHRASES.md has, so the list can miss a promise. If a task has one date
that's read and another that isn't, `due` goes by the one that's read.

**Checked at run time:** nothing inside a bracket can close it early, and the brackets are in the
order of the text.
