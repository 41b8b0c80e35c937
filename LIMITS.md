# Known limits

Each of these can give a wrong date with no `?`.

- **Starting points.** Only [a few words](PHRASES.md#starting-points) get the warning for a length that
  wasn't worked out. "Two iterations after Friday" gets just Friday's date.
- **Half-read wordings.** If a wording isn't among the forms in PHRASES.md, only a part of it may be
  read. "A week Tuesday" gets just Tuesday's date, and "fiscal year end 2028" loses its year.
  [PHRASES.md](PHRASES.md#half-read-phrases) lists those that are known.
- **Unpaired weekdays.** A weekday is only checked in
  [the listed forms](PHRASES.md#weekdays-with-dates). In "Thursday 3-4pm, 15 January" it's a phrase
  of its own, and is counted from the note.
- **Past events.** After a past verb, "to", "for" or "by" only leaves the tense past if the next word
  is capitalized, or is [one such as](PHRASES.md#ahead-or-behind) "the", "our" or "them", and doesn't
  start the phrase. So "We sent it to legal on Monday" and "We sent it to @bob on Monday" get just the
  coming Monday. So do "We agreed it on Monday" and "We put it off on Monday", whose verbs aren't
  known to be past. A verb that's more than 16 words and marks away isn't seen. The other way round,
  "Send the revised plan to Bob on Monday" also gets the Monday that's over, with a `?`.
- **Rates.** "A month from" and the like is only a rate straight after a sum with $, £ or €, "an
  hour", or a number and one word. So "500 a month from 1 March", "5% a month from 1 March" and "two
  long calls a month from 1 March" all get 1 April. The other way round, "Phase 2 ends a week from
  Monday" is taken for a rate, and gets Monday as a starting point, with a `?`.
- **Events.** "Two days before the start of next month's conference" is counted from 1 February, since
  "the start of next month" is one day. The other way round, "the day before the week of Friday's demo"
  is only a starting point, since all of "the week of Friday's" is taken for the event's days.
- **Misread words.** A number, a name or a verb beside a date can be taken for part of it, as in "Phase
  2 March 15", "in March 5000 units" and "will last March through May". A day can take its week or its
  year from the wrong place. If a quantity is taken for a year, as in "15 March 2500 units", `--brief`
  drops the bracket that would show it. [PHRASES.md](PHRASES.md#misread-phrases) lists the misreadings
  that are known.
- **Headings.** A heading can be missed, and a remark can be taken for one.
  [HEADINGS.md](HEADINGS.md#known-limits) lists the cases that are known.
- **What's overdue.** Every phrase in a task is taken for a deadline, even "what we agreed last week" or
  a date that's struck out. "Before March" is only late once March is over.
- **Owners.** `(@ann)` and `**@ann**` aren't Ann. `--who ann,bob` is one name, and an empty `--who`
  matches nobody.
- **Other kinds of file.** Nothing is found in a UTF-16 file. Lines end in LF or CR LF, so a file with
  only CRs is read as one line. `strip` still restores it exactly.
