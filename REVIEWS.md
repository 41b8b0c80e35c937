# Reviews

Each review is of the program as it was then. The Limits in README.md say what's still so today.

## 7 January 2027, at 73e40ef

I tried about 400 wordings, lines that look like headings, tasks and owners, `--brief`, and wrong
options. On 120 files of jumbled words, some in Latin-1 or dated in the years 0 and 9999, nothing
panicked and `strip` restored every byte. On the half with no ` [=` of their own, `--brief` printed
only brackets that `annotate` does, and annotating didn't change `list` or `due`. None of 38 pieces of
text was slow when repeated 80,000 times. `annotate --brief`, `list` and `due` each took 22 s on 24 MB.

Every input below is under `# Sync, 6 January 2027`, a Wednesday, with the default conventions.

### Bugs, worst first
Each gives a wrong date with no `?`.

1. **A past event gets only a future date if "to" or "for" follows its verb.**
   - Input: `We sent the invoice to Bob on Monday.`
   - Right: Mon 2027-01-04 or Mon 2027-01-11, as it gives without "to Bob". PHRASES.md says that
     both are shown in the past tense.
   - Got: Mon 2027-01-11 alone. So does `I spoke to Ann on Monday.`, and `We paid for the venue on
     15 September.` gets only 2027-09-15. Some common past verbs fail with no such word:
     `We bought the licence on Monday.` and `We lost the client on Monday.`
2. **"March 15" loses its day before a word such as "users" or "people".**
   - Input: `- [ ] By March 15 users must reset their passwords`, with `due --on 2027-03-20`.
   - Right: Mon 2027-03-15, under `Overdue:`. It's a documented form, and both "By March 15 staff"
     and "By 15 March users" get that date.
   - Got: all of March, under `Due:`. So does "By March 15th users", where the number can't be a count.
3. **A day takes the week or the year of the next clause's date.**
   - Input: `- [ ] Send the draft on Thursday, and Friday next week is the review`, with
     `due --on 2027-01-08`.
   - Right: Thu 2027-01-07, under `Overdue:`, or both Thursdays, under `Maybe overdue:`. The days
     aren't a list, and the spec offers every reading of ambiguous words.
   - Got: Thu 2027-01-14 alone, under `Due:`. In `We will send the draft on 15 January, and 20 March
     2028 is the launch.`, the draft gets Sat 2028-01-15, a year late.
4. **A rate is taken for a length.**
   - Input: `Ann will work from home one day a week from Monday.`
   - Right: Mon 2027-01-11, the date that "two days a week from Monday" gets. Nothing happens a week
     after Monday.
   - Got: Mon 2027-01-18. "An hour a day from Monday" gets Tue 2027-01-12. `The fee will be $500 a
     month from 1 March.` gets only 1 April, and "two sessions a week from 1 March" only 8 March.
5. **A quantity after a month or a quarter is taken for its year.**
   - Input: `In March, 1200 customers left.`
   - Right: March 2026 or March 2027. PHRASES.md only warns of this after a day and a month, and by
     NOTES.md, "Q3, 1500" has no year.
   - Got: 1200-03-01 to 1200-03-31. "In Q3 5000 units" is in the year 5000, and
     `due --on 2027-04-05` counts `- [ ] Ship in March 5000 units` as "on other days".

### For the owner to decide
These follow a rule or a gap that's written down, but could hurt a user. None gets a `?`.

1. **Should these lines stop beginning notes?** Each hides `- [ ] call Bob tomorrow` below it from
   `due --on 2027-01-11`, by moving it to 16 March, and its own date isn't listed. It's the harm that
   the last ticket mended for tasks, but rule 8 keeps them all.
   - A bullet with any second mark: `- [[2027-03-15]]`, `- 📅 15 March 2027`, `- [-] 15 March 2027`,
     `> - [ ] 15 March 2027`. A plain `- 15 March 2027` is safe.
   - A sentence that starts with a tag or a channel: `#ops will migrate on 15 March 2027.`
   - A task's own date on its second line: `15 March 2027`, indented below `- [ ] Send the invoice`.
   - A wrapped date: `15 March 2027`, below `The launch is planned for`.
2. **Should ticking a task change other dates?** After `- [ ] 15 March 2027` and a blank line,
   `2027-03-15 Launch` begins a note, and "tomorrow" below it is 16 March. With `[x]`, it's 7 January.
   This follows from the second open question in NOTES.md.
3. **Should more kinds of code block be known?** `# 2020-01-01 cron` begins a note inside `~~~`, or
   inside backticks that are indented under a task. The other way round, a line that starts with
   inline code in three backticks opens a block, and hides the headings as far as the next fence.
4. **Should a missed heading be warned of?** After `## Sync` and `Date: 6 January 2027`,
   `## Retro, 13 January 2027` is only a subheading, so its "tomorrow" is 7 January. Headings after
   CR-only line endings are missed too.
5. **Should a promise or a span's end be allowed in the past?** `- [ ] Renew it by 3 January` is
   overdue on the day it's written. "From 28 December 2027 to 3 January" ends on 2027-01-03.
6. **Should any four digits after a date be a year?** `- [ ] Ship by 15 March 2500 units` is in 2500,
   so `due` never shows it. `--brief` also drops the bracket that would give that away.
7. **Should half-read wordings be warned of?** Besides those in PHRASES.md:
   - "1 year 2 months from today" is 2027-03-06, and "March 15 and 16, 2028" is 2027-03-15.
   - "Next Thursday or Friday" has only this Friday.
   - "By Friday, EOD" is also due today, so its task is overdue on Thursday.
8. **Should a remark in a task make it overdue?** `- [ ] write up what we agreed last week` is under
   `Overdue:` on the day it's written.
9. **Should `(@ann)` and `**@ann**` be Ann?** `--who ann` counts their tasks as "not yours".

## 7 January 2027, again, at 93e383d

I looked where the review above didn't, with about 600 more wordings and headings: other conventions,
other days of writing, ranges over a year's or a month's end, possessives, numbers in names, and words
with a second meaning. I also tried several files, links, folders, a full disk and UTF-16. Nothing
panicked. Thirteen large inputs, up to 4 MB, each took under 2 s. They included a pasted image, JSON,
random bytes, 2,000 nested tasks and a phrase 30,000 steps deep. I left out plain half-read wordings
and unpaired weekdays, which the owner has accepted. The five bugs above are still open.

Unless it says otherwise, each input is under `# Sync, 6 January 2027`, with the default conventions.

### Bugs, worst first
None gets a `?`, except where that's said.

1. **`# Week of 11 January 2027` doesn't begin a note, so all of it is counted from the note above.**
   - Input: that line, and then `- [ ] call Bob tomorrow`, with `due --on 2027-01-11`.
   - Right: Tue 2027-01-12, under `Due:`, as below `# Week ending 11 January 2027`. README.md says
     that a Markdown heading with a date in it begins a note, and NOTES.md counts a range from its
     first day. README.md's cure for a missed heading, a `# ` before it, is there already.
   - Got: Thu 2027-01-07, under `Overdue:`. In a file with the newest note first, the dates come out
     too late, which hides tasks. "Week commencing", "Week beginning" and `# Standup EOD 11 January
     2027` are missed too.
2. **An ordinal after a weekday and a comma takes the weekday's place, and hides a late task.**
   - Input: `- [ ] Pay by Friday, 2nd reminder sent` under `# Sync, 10 March 2027`, with
     `due --on 2027-03-15`.
   - Right: Fri 2027-03-12, under `Overdue:`, as it is with a dash for the comma. The 2nd is the
     reminder's.
   - Got: Fri 2027-04-02, counted as "on other days". So is `Pay by Friday (2nd reminder)`. If the
     2nd isn't a Friday, the date is still wrong, but it's flagged.
3. **What's counted from "next month's launch" is counted from the month.**
   - Input: `- [ ] Send the pack two days before next month's launch`, with `due --on 2027-02-01`.
   - Right: under `Check:`, as "two days before the launch" is. The launch has no date, and
     PHRASES.md says that what's counted from such a thing is left alone.
   - Got: Sat 2027-01-30, under `Overdue:`, though the launch may be on 25 February. "The day after
     next week's review" is Mon 2027-01-18, on whichever day the review is.
4. **With `--week-start sunday`, a Sunday doesn't share the week of the day after it.**
   - Input: `We will meet on Sunday or Monday of the week of 15 March.`
   - Right: Sun 2027-03-14. By PHRASES.md the earlier name shares the later one's week, as it does
     in "Monday or Tuesday of the week of 15 March" by default.
   - Got: Sun 2027-01-10. "Sunday through Thursday the week after next" is 10 to 21 January, and not
     17 to 21. "Friday through Sunday next week" is refused with `! ends before it starts`.
5. **The number of a phase or a sprint is taken for a day.**
   - Input: `- [ ] Start phase 2 March 15, 2028`, with `due --on 2027-03-08`.
   - Right: Wed 2028-03-15, which is written in full, in a documented form.
   - Got: Tue 2027-03-02, under `Overdue:`. `Move Phase 2 to 20 January` is 2 to 20 January, where
     "Phase B" gets the 20th. Below `# Sprint 2 January 11, 2027`, the note has no date.
6. **A weekday after "the other to" is dropped, so a wrong one isn't flagged.**
   - Input: `- [ ] Move the other to Thursday 15 January`, with `due --on 2027-01-11`.
   - Right: `(! not a Thursday)`, under `Check:`, as for "Move it to Thursday 15 January". It's a
     listed form, and rule 5 and the spec say that it's flagged.
   - Got: Fri 2027-01-15, under `Due:`. "The other to Friday next week" is all of next week, and "the
     other to Friday" isn't listed.
7. **Look-alikes give a task a date, which takes it out of `Check:`.**
   - Input: `- [ ] Chase Bob for the 2nd invoice` and `- [ ] Put it in a year-end report`, with
     `due --on 2027-01-11`.
   - Right: both are shown. PHRASES.md leaves "the 3rd floor" alone, and "the 2nd draft" and "the
     second invoice" do go under `Check:`. Nor is "a year-end report" a year from now.
   - Got: Tue 2027-02-02 and Thu 2028-01-06, both counted as "on other days". "In a week-long
     workshop" is 13 January.
8. **Some ranges don't take their start from their end's year or month.**
   - Input: `The freeze will run Q4-Q1 2029.`
   - Right: 2028-10-01 to 2029-03-31. PHRASES.md gives a range's one year to both ends, and
     "December-January 2029" starts in 2028.
   - Got: 2027-10-01 to 2029-03-31, six quarters. "15 March through 17/3/2028" starts in 2027, and
     "the 28th through the 3rd of March" on 28 January.
9. **The verb in "will last" puts a promise in the past.**
   - Input: `The sale will last March through May.`
   - Right: March to May 2027, as with "will run".
   - Got: March to May 2026. "The trial will last Monday through Friday" has a `?`, but neither
     reading is 11 to 15 January.

Bug 1 of the review above is wider than it says. `Approved by the board on 15 December.` gets only
2027-12-15, and `We agreed the budget on 15 September.` only 2027-09-15, where "We approved" gets both.

### For the owner to decide
These follow a rule or a gap that's written down, but could hurt a user.

1. **Should "before March" be late once March begins?** `- [ ] Renew the lease before March` is under
   `Due:` on 20 March, since its phrase is all of March. It's only overdue in April.
2. **Should the date of the next meeting begin a note?** `## Next meeting`, and then `Date: 20 January
   2027`, does. So `- [ ] call Bob tomorrow` under a later `## Actions` is on 21 January, and is hidden
   from `due --on 2027-01-11`. So it is if the date is alone on its line.
3. **Should a UTF-16 file be refused?** With a late task in one, `due` prints only "Not shown: 0 done,
   0 not yours, 0 on other days.", and exits 0. `list` prints nothing.
4. **Should a date that's struck out count?** `- [ ] Ship by ~~Friday~~ 20 January` is under `Overdue:`
   on the 11th.
5. **Should a heading in figures settle the date order for its note?** Under `# Sync, 13/4/2027`, "by
   5/6" is only 5 June and "by 5/20" is `! no such date`, though "5/6/2027" keeps both readings.
   Under `# Sync, 13 April 2027`, the first has both, and the second is 20 May.
6. **Should "that Friday" or a name be told from a date?** `Ann confirmed that Friday is the deadline.`
   isn't listed. `- [ ] Send the report to June` is in June, so it isn't under `Check:`.
7. **Should `--who ann,bob`, or an empty `--who`, be refused?** Each counts Ann's late task as "not
   yours", and exits 0.
