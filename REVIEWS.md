# Reviews

## 7 January 2027, at 73e40ef

I tried about 400 wordings, lines that look like headings, tasks and owners, `--brief`, and wrong
options. On 120 files of jumbled words, some in Latin-1 or dated in the years 0 and 9999, nothing
panicked and `strip` restored every byte. On the half with no ` [=` of their own, `--brief` printed
only brackets that `annotate` does, and annotating didn't change `list` or `due`. None of 38 pieces of
text was slow when repeated 80,000 times. `annotate --brief`, `list` and `due` each took 22 s on 24 MB.

Every input below is under `# Sync, 6 January 2027`, a Wednesday, with the default conventions.

### Bugs, worst first
Each gives a wrong date with no `?`.

1. **A past event gets only a future date if "to" or "for" follows its verb.**
   - Input: `We sent the invoice to Bob on Monday.`
   - Right: Mon 2027-01-04 or Mon 2027-01-11, as it gives without "to Bob". PHRASES.md says that
     both are shown in the past tense.
   - Got: Mon 2027-01-11 alone. So does `I spoke to Ann on Monday.`, and `We paid for the venue on
     15 September.` gets only 2027-09-15. Some common past verbs fail with no such word:
     `We bought the licence on Monday.` and `We lost the client on Monday.`
2. **"March 15" loses its day before a word such as "users" or "people".**
   - Input: `- [ ] By March 15 users must reset their passwords`, with `due --on 2027-03-20`.
   - Right: Mon 2027-03-15, under `Overdue:`. It's a documented form, and both "By March 15 staff"
     and "By 15 March users" get that date.
   - Got: all of March, under `Due:`. So does "By March 15th users", where the number can't be a count.
3. **A day takes the week or the year of the next clause's date.**
   - Input: `- [ ] Send the draft on Thursday, and Friday next week is the review`, with
     `due --on 2027-01-08`.
   - Right: Thu 2027-01-07, under `Overdue:`, or both Thursdays, under `Maybe overdue:`. The days
     aren't a list, and the spec offers every reading of ambiguous words.
   - Got: Thu 2027-01-14 alone, under `Due:`. In `We will send the draft on 15 January, and 20 March
     2028 is the launch.`, the draft gets Sat 2028-01-15, a year late.
4. **A rate is taken for a length.**
   - Input: `Ann will work from home one day a week from Monday.`
   - Right: Mon 2027-01-11, the date that "two days a week from Monday" gets. Nothing happens a week
     after Monday.
   - Got: Mon 2027-01-18. "An hour a day from Monday" gets Tue 2027-01-12. `The fee will be $500 a
     month from 1 March.` gets only 1 April, and "two sessions a week from 1 March" only 8 March.
5. **A quantity after a month or a quarter is taken for its year.**
   - Input: `In March, 1200 customers left.`
   - Right: March 2026 or March 2027. PHRASES.md only warns of this after a day and a month, and by
     NOTES.md, "Q3, 1500" has no year.
   - Got: 1200-03-01 to 1200-03-31. "In Q3 5000 units" is in the year 5000, and
     `due --on 2027-04-05` counts `- [ ] Ship in March 5000 units` as "on other days".

### For the owner to decide
These follow a rule or a gap that's written down, but could hurt a user. None gets a `?`.

1. **Should these lines stop beginning notes?** Each hides `- [ ] call Bob tomorrow` below it from
   `due --on 2027-01-11`, by moving it to 16 March, and its own date isn't listed. It's the harm that
   the last ticket mended for tasks, but rule 8 keeps them all.
   - A bullet with any second mark: `- [[2027-03-15]]`, `- 📅 15 March 2027`, `- [-] 15 March 2027`,
     `> - [ ] 15 March 2027`. A plain `- 15 March 2027` is safe.
   - A sentence that starts with a tag or a channel: `#ops will migrate on 15 March 2027.`
   - A task's own date on its second line: `15 March 2027`, indented below `- [ ] Send the invoice`.
   - A wrapped date: `15 March 2027`, below `The launch is planned for`.
2. **Should ticking a task change other dates?** After `- [ ] 15 March 2027` and a blank line,
   `2027-03-15 Launch` begins a note, and "tomorrow" below it is 16 March. With `[x]`, it's 7 January.
   This follows from the second open question in NOTES.md.
3. **Should more kinds of code block be known?** `# 2020-01-01 cron` begins a note inside `~~~`, or
   inside backticks that are indented under a task. The other way round, a line that starts with
   inline code in three backticks opens a block, and hides the headings as far as the next fence.
4. **Should a missed heading be warned of?** After `## Sync` and `Date: 6 January 2027`,
   `## Retro, 13 January 2027` is only a subheading, so its "tomorrow" is 7 January. Headings after
   CR-only line endings are missed too.
5. **Should a promise or a span's end be allowed in the past?** `- [ ] Renew it by 3 January` is
   overdue on the day it's written. "From 28 December 2027 to 3 January" ends on 2027-01-03.
6. **Should any four digits after a date be a year?** `- [ ] Ship by 15 March 2500 units` is in 2500,
   so `due` never shows it. `--brief` also drops the bracket that would give that away.
7. **Should half-read wordings be warned of?** Besides those in PHRASES.md:
   - "1 year 2 months from today" is 2027-03-06, and "March 15 and 16, 2028" is 2027-03-15.
   - "Next Thursday or Friday" has only this Friday.
   - "By Friday, EOD" is also due today, so its task is overdue on Thursday.
8. **Should a remark in a task make it overdue?** `- [ ] write up what we agreed last week` is under
   `Overdue:` on the day it's written.
9. **Should `(@ann)` and `**@ann**` be Ann?** `--who ann` counts their tasks as "not yours".
