# datephrases

Meeting notes are full of promises such as "a week from next Tuesday", which mean little a month
later. This command finds those phrases in dated English notes, and works out the dates that they
mean. It can add the dates to your notes (`annotate`), list them in date order (`list`), and show
which tasks are overdue or due soon (`due`). If the words have two readings, it shows you both.

## Add the dates to your notes
Build the command with `stet release -o out/datephrases`, and put out/ on your PATH. Then save this as
notes.md:

```markdown
# Weekly sync, 6 January 2027
We sign on Thursday the 15th.
- [ ] @ann send the draft a week from next Tuesday
- [ ] @bob call Acme next Friday
- [ ] @cy book the room tomorrow
- [x] @cy order chairs
```

`annotate` prints the notes with a bracket after each phrase, which is counted from the date in the
heading:

```console
$ datephrases annotate notes.md
# Weekly sync, 6 January 2027
We sign on Thursday the 15th [= Fri 2027-01-15 (! not a Thursday)].
- [ ] @ann send the draft a week from next Tuesday [= Tue 2027-01-19]
- [ ] @bob call Acme next Friday [= Fri 2027-01-08 or Fri 2027-01-15]
- [ ] @cy book the room tomorrow [= Thu 2027-01-07]
- [x] @cy order chairs
```

[PHRASES.md](PHRASES.md) lists the phrases that it knows, which can nest. `strip` removes the added
brackets again, so this prints nothing:

    datephrases annotate notes.md | datephrases strip | cmp - notes.md

No command changes a file, and each reads standard input if you give it no file. The exit code is 0
even if phrases are doubtful or overdue, 2 for a wrong option or an unreadable file, and 3 if output
was lost.

## Give each note a heading
A file can hold many notes, each under a heading that has its date, with a year. These all work:
`# Weekly sync, 6 January 2027`, `Date: 2027-01-06`, and `6 January 2027` alone on its line.
[HEADINGS.md](HEADINGS.md) has the other forms, and the fine print.

**Under a heading that isn't recognized, the dates can be wrong, with no warning,** because they're
counted from the heading before it. To check, look at what `annotate` prints: a recognized heading's
date has no bracket, unless it's doubtful. To mend a missed heading, put `# ` before it.

## List the dates in order
`list` takes any number of files, annotated or not:

```console
$ datephrases list notes.md
  Thu 2027-01-07
    notes.md:5: [ ] @cy book the room «tomorrow»
? Fri 2027-01-08 or Fri 2027-01-15
    notes.md:4: [ ] @bob call Acme «next Friday»
? Fri 2027-01-15 (! not a Thursday)
    notes.md:2: We sign on «Thursday the 15th».
  Tue 2027-01-19
    notes.md:3: [ ] @ann send the draft «a week from next Tuesday»
```

A `?` marks a doubtful phrase. That's one with several readings, a wrong weekday or no date, or one
that's only [a starting point](PHRASES.md#starting-points). In "48 hours before next Tuesday", for
instance, the hours aren't worked out, so you get Tuesday's date and `(! starting point only)`.

## See what's due
`due` shows what to chase on the day that you give it, and in the seven days after:

```console
$ datephrases due --on 2027-01-11 notes.md
Overdue:
  Thu 2027-01-07
    notes.md:5: [ ] @cy book the room «tomorrow»

Maybe overdue:
? Fri 2027-01-08 or Fri 2027-01-15
    notes.md:4: [ ] @bob call Acme «next Friday»

Due:
? Fri 2027-01-15 (! not a Thursday)
    notes.md:2: We sign on «Thursday the 15th».

Not shown: 1 done, 0 not yours, 1 on other days.
```

A task is a list item with a box, and one that has no date goes under `Check:`. **A promise outside
any task is never overdue,** since you can't tick it off. Add `--until 2027-01-31` to look further
ahead, or `--who ann` to see just the tasks with `@ann`. [DUE.md](DUE.md) has the exact rules.

## Choose your conventions
People differ on what "next Friday" or 3/4 means. To say what you mean, give these options to
`annotate`, `list` or `due`. Repeat one to allow several readings, as in `--year-start january
--year-start april`.

| Option | Values | Default | What it decides |
|-|-|-|-|
| `--next` | nearest, calendar | both | Whether "next Friday" is the first to come or next week's. Likewise "this", "last" and months |
| `--date-order` | dmy, mdy | both | Whether 3/4 is in April or March |
| `--week-start` | a weekday | monday | Which days "next week" has |
| `--week-edges` | work, full | both | Whether "the end of the week" is Friday or its seventh day |
| `--same-day` | today, week-away | both | What "Friday" means on a Friday |
| `--direction` | ahead, recent, behind | by the tense | Which "Friday", "15th" or "March" is meant. `recent` is ahead, except for the last three months |
| `--year-start` | a month | january | When Q1 and the fiscal year start. "Next year" is always the calendar's |
| `--year-name` | start, end | both | Whether "Q1 2028" is in the fiscal year that starts or ends in 2028 |

## Ask for fewer brackets
`annotate --brief` leaves out the bracket after a date that's written in full. That's a phrase that is
just one calendar date, whose own words give its day, its month and a four-digit year, with or without
a weekday, such as "20 January 2027", "2027-02-01", "15/3/2027" or "Friday 15 January 2027".

Other phrases keep their brackets, such as "15/3/27", "15 March next year", a month, a range, "a week
from 15 March 2027", and the 16 of "on 16 or 17 March 2027". A doubtful date such as "3/4/2027" keeps
its bracket too, since that says more than the words do.

## How far to trust it
In short, reading the English is tested, and most of what follows from it is proved. The proofs take
the headings, tasks, phrases and tenses as the program read them. **If it misreads one, a date can be
wrong with no `?`, and `due` can hide a late task.** [LIMITS.md](LIMITS.md) has the known cases.

**Proved,** for every input on which the program finishes:
- **Your notes.** Stripping annotated notes gives back the original bytes, whatever they are.
- **Which note.** A phrase is counted from the latest recognized heading above it, and never from
  the day on which you run the command. No line that's recognized as a list item, or as part of a
  task, begins a note.
- **The calendar.** Every day from the year 0 to 9999 has the right date and weekday.
- **The dates.** A phrase or a range gets just the days that its definition gives, however deeply
  it's nested, so a date that doesn't exist is never shown. It isn't refused if its note and each of
  its parts have dates in the years 1 to 9998, and it doesn't end before it starts. The definitions,
  in src/*definitions.stet, were written by hand from PHRASES.md. They settle details that it leaves
  open, such as how a third is rounded.
- **Readings.** A phrase is read under every combination that your conventions allow, and no other.
  Each date that they give is kept once. Without `--direction`, a guess at the tense decides whether
  a past date is among them.
- **Ahead or behind.** Looking back, "the 30th" is the latest 30th up to the note's own day. A
  weekday can choose between a past and a future date, as in "Monday the 4th". Unless it has "last"
  or "next", it never overrules `--direction`, or hides the next date of what's read as a promise.
  That it chooses the nearer date is only tested.
- **Weekdays.** A weekday that was paired with a date is flagged just when that date falls on
  another, at any depth and at either end of a range.
  [Some wordings aren't paired](PHRASES.md#weekdays-with-dates).
- **Brackets.** Each phrase that's found gets its own bracket, straight after it, unless it's a
  heading's own date. The bracket shows every reading, every wrong weekday, and the warning for a
  starting point that has a date. Nothing else is added, but for the empty bracket that protects a
  ` [=` of your own.
- **`--brief`.** It drops just the brackets of phrases that were read as full dates and aren't
  doubtful. The other brackets are the same, and in the same places.
- **The list.** Each file's phrases are printed once, with their own dates and line numbers, in
  order of their earliest readings. One has `?` just when it has no date, several readings or a wrong
  weekday, or is a starting point.
- **What's due.** Each of `list`'s entries, and each task that has no phrase, is shown once or counted
  once, by [the seven rules](DUE.md#entries). A phrase has the two lines that `list` gives it,
  whatever `--on` is. Nothing is under `Overdue:` unless its task is open and every reading is late. No
  entry of an open task of yours is hidden if any reading is late or in the window.

**Only tested:**
- **Lines.** Tests check that a heading, a code block, a list item or a task is recognized, which date
  a heading has, and which later lines it stops. They check which lines a task takes in, whether it's
  done and whose it is, and that a name's spellings match.
- **Phrases.** Tests check that every line is searched, where each phrase begins and ends, and which
  form it has. They check its tense, its weekday, whether it's a starting point or a full date, and the
  week, month or year that it takes from the rest of a range or a list.
- **Input and output.** Tests check how the options are read, how a date is written as YYYY-MM-DD, the
  reason that's given for having no date, and that a heading's own date is shown if it's doubtful. They
  check the list's quotations, file names and order of ties, the titles of `due`'s groups, and that
  annotated notes give the same report.

Each example that PHRASES.md's tables give a meaning for is tried, and so are its forms inside each
other. The main nested forms are compared with an independent day-by-day model, on generated notes,
and headings, tasks and `due` with models of their rules, on generated mixes. English has more
ways to give a date than PHRASES.md has, so the list can miss a promise. If a task has one date
that's read and another that isn't, `due` goes by the one that's read.

**Checked at run time:** nothing inside a bracket can close it early, and the brackets are in the
order of the text.
