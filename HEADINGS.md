# Headings

A file can hold many notes. Each begins at a heading, and its phrases are counted from that heading's
date. A line such as `# Weekly sync, 6 January 2027` is the usual kind. This page has the others, and
all the fine print.

**Under a heading that isn't recognized, the dates can be wrong, with no warning.** No rule can tell
every heading from a remark. Such a line is taken for ordinary text, so the phrases below it are
counted from the last heading that was recognized, and they get no `?` for that. A remark that looks
like a heading, such as "Launch, 15 March 2027" after a blank line, can begin a note in the same way.

To check, look at what `annotate` prints without `--brief`: a recognized heading's date has no
bracket, unless it's doubtful. To mend a missed one, put `# ` before it.

## The main forms
- `# Weekly sync, 6 January 2027`: a Markdown heading with a date in it. One that's deeper than the
  current note's heading is only a subheading, unless it starts with its date. For that, a heading
  with no `#` and no underline is as deep as `#`.
- `Date: 2027-01-06`
- `6 January 2027`: a date alone on its line, unless the line above leads into it, by ending in a
  colon or in a word such as "by" or "due".
- `2027-01-06 Weekly sync`: a date and a title, at the top or after a blank line. This doesn't count
  while the current note has a `#` or `Date:` heading.

## The fallback forms
If a line is none of those, these begin a note too:

- `Budget review, 13 January 2027`: a title, a comma or a dash, and a date that ends the line. The
  date may have its weekday. It counts where a date and a title does, so a bullet, a numbered item, a
  line that ends in a full stop and "Next meeting: 20 January 2027" don't.
- A line with a date, at the top or after a blank line, that's underlined by three or more `=` or
  `-`. It counts as it would after `#` (for `=`) or `##` (for `-`).
- A `#` title of any depth with no date, whose next line with text is `- Date:`, `* Date:` or
  `Meeting date:`, and a date. It counts as it would if the title ended in that date, and the note
  begins at the title. Elsewhere those lines are ordinary text, and a `#` line with no date begins no
  note.

Where a heading needs a blank line above it, a line of marks alone, such as `---`, will do. Nor is
that a line with text. An underline doesn't change a line that's already a heading. So a `#` line
keeps its own depth, and `2027-01-06 Sync` is a date and a title, below which "Minutes of 13 January
2027" above `---` is only a subheading.

## Weeks
In a `#` or an underlined heading, "Week of", "Week commencing", "Week beginning" or "EOD" before the
date is just part of the title, as "Week ending" is. So `# Week of 13 January 2027` is counted from the
13th, and if that date is doubtful, its bracket is for the date and not the week. One that's above
`- Date:` takes that line's date. "COB" and "End of day" don't work as "EOD" does there.

## Which headings stop later ones
A heading can stop a later line from beginning a note, as `# 2027-01-06` stops `## Launch on 15 March
2027` and `2027-03-15 Launch`. Some headings stop less:

- One in a fallback form never stops a line in a main form.
- A week's heading stops no line. The exception is one with a range, or with a second date that makes
  it a heading by itself, which stops what any other would. So the dated `##` lines below `# Week of
  11-15 January 2027` are only subheadings.
- A line stops none if it's only a heading because of a year such as that of "6-Jan-27" or "March 15
  to 17, 2028", or because of a weekday before a dash or a time, as in `Date: Thursday - 14 January
  2027`. Except after `Date:`, such a weekday counts as part of the line's title, so "Thursday at 3pm,
  14 January 2027" isn't a date alone on its line. The weekday is checked either way.

## Lines that never begin a note
- **A list item.** That's a line that starts, after any spaces and tabs, with `-`, `*`, `+` or `>` and
  a space, even if it's underlined. So `- [[2027-03-15]]` is ordinary text, though a `- Date:` line can
  give the title above it a date. `>> 15 March 2027` isn't an item, and nor is an underlined numbered
  line that's no task, or a line that's indented under a bullet with no box.
- **Any line of a [task](DUE.md#tasks).** In `- [ ] 15 March 2027`, the date is the task's own phrase,
  and so it is on the task's second line.
- **A line in a code block,** though its phrases get brackets. A block runs from a line that starts
  with three backticks to the next such line, if there is one. Indented backticks don't open or close
  one, and a `#` title doesn't take its date from a line that's in one.

A `#` straight before a digit, as in `#123` or `##4`, isn't a heading's mark. The date of a rate or of
an event makes no heading either, so `# Rent of $500 a month from 1 March 2027` is none.

## Which date a note has
- If a heading has several dates, or a range, the note is counted from the first. But in a title, a
  comma or a dash, and a date, it's counted from the date or range that ends the line. "Offsite: 15 -
  17 March 2027" has that form, and is counted from the 15th.
- The date needs a year. Text above the first heading, or under a heading whose date is impossible or
  has no year, gets "the note has no date", and only its full dates are resolved. That goes for a
  week's heading too, and for `## 15 March 1400 hrs`, whose 1400 is a time.
- A heading's own date gets a bracket, and a place in the list, only if it's doubtful. If its weekday
  is wrong, or it's only a starting point, the note is counted from the date, and its phrases aren't
  marked for that.

## Known limits
Each of these can give a wrong date with no `?`.

- **False headings.** These can begin a note: a sentence that starts with a tag, as `#ops will move on
  15 March 2027` does, a wrapped date below "planned for", a `Date:` line or a date alone under
  `## Next meeting`, and a `#` comment inside `~~~` or indented backticks, unless it's in a task.
- **Missed headings.** A dated `##` line is only a subheading below a `Date:` line. A line that starts
  with inline code in three backticks opens a code block, which hides the headings in it. A file whose
  lines end in CR alone is read as one line, so its headings after the first aren't recognized.
- **Dates in figures.** A heading such as `# Sync, 13/4/2027` settles the order of "5/6" in its note.
- **A number in a title** can be taken for the day. So the note of `# Sprint 2 January 11, 2027` has no
  date.
