# Notes

## Rules that must always hold
1. Removing the added brackets gives me back my notes, byte for byte, whatever they hold.
2. A phrase under a recognized heading is counted from that heading's date, never from another
   note's, from the day on which I run the command, or from `--on`.
3. The date in a bracket is what the documented phrase means, however the phrases are nested.
4. I see every reading that my conventions allow, and none that they rule out.
5. No output shows a doubtful phrase as certain. That's one with several readings, a weekday that
   contradicts its date, a date that doesn't exist, or a date that's only a starting point by the
   rules in PHRASES.md.
6. Nothing is lost. The list has every phrase once, in date order. In `due`, every entry is either
   shown once or counted once, and no open task of mine is hidden if any reading is late or in the
   window.
7. Nothing is under `Overdue:` unless it's open and late on every reading that my conventions allow,
   and a starting point never is.
8. No list item, no line inside a task and no line in a code block begins a note, or lets a later
   line begin one. Any other line begins one just if it has a form in HEADINGS.md, and no heading
   above stops it. A `#` straight before a digit isn't a heading's mark, and a date alone below a word
   such as "due" is part of that sentence.
9. The outputs agree. In `due`, each phrase has the label and mark that `list` gives it, whatever
   `--on` is, and whether or not my notes are annotated. Each bracket that `--brief` prints has the
   same label, in the same place, as without it, and the rest of the text is the same.

## Other rules that a user would notice
These are in neither SPEC.md, README.md nor the pages that it points to.

### Brackets
- An added bracket is a space, `[=`, a label and `]`, on one line. If the notes have ` [=` of their
  own, `annotate` adds an empty bracket before the `=`, so that `strip` leaves theirs alone, and any
  phrases inside get no bracket and aren't listed. So annotating twice needs stripping twice, and gives
  a warning. `strip` on notes that were never annotated removes anything of that shape.
- For `--brief`, a full date may have a time or "next" beside its weekday, or "EOD" after it, and
  "March 2027, on the 15th" is one too. "EOD 15 March 2027" and "the 15th day of March 2027" are built
  around another phrase, and keep their brackets.

### Phrases
- A phrase runs on to the next line if its line ends in a word such as "from" or "next", if the next
  starts with one such as "of", or if it's long enough to have been wrapped (50 bytes). A blank
  line or a bullet always ends it.
- A convention under which a phrase has no date is passed over if another gives one: 13/4 is in April.
- "Last Friday the 18th" is looked for behind the note, and "next" ahead, whatever `--direction` says.
- For the tense, the next word after "to", "for" or "by" may have marks before it, as in "to [[Bob]]".
  Only the phrase that it starts is excepted, so in "We asked for it by Monday or Tuesday", the Tuesday
  may be past. "Drew", "fed", "led", "lent", "rose" and "sat" are only past verbs with no capital.
- A short weekday's full stop doesn't end a sentence if a date follows, so in "Ship Fri. March 15 is
  the launch", the Friday is checked against 15 March.
- In "Thursday or next week, on Friday", the week is only the Friday's, with or without the comma.
- "March 15 to 17" is a range unless a word that could be a noun follows, as in "to 17 customers". The
  first day of "on 16 or 17 March" or "from 15 - 17 March" is only read if it's the earlier.
- A year with two digits is from 2000 to 2099. After "Q3," or "year-end", a number is only a year from
  1900 to 2099, and not before a word such as "people". Dates outside the years 0 to 9999 are flagged.

### Starting points
- The words that make a starting point may be joined by hyphens, or broken across lines of any
  length. A blank line, a bullet or a heading parts them, and so does a capital on a word such as
  "After" at the start of a line.
- "A week" and the like is never a length after "once", "twice", "times", "hours" or "days", so the
  Monday of "twice a week from Monday" is a starting point.
- In an amount, the currency's sign may be on either side, the number may have decimals or end in a
  word such as "hundred", and the one word may have hyphens. Times of day include "3 o'clock", "ten
  thirty", "9 sharp", "9 GMT" and "1400 hrs", but "20 hrs" is an amount. A sum's figures count as a
  number, as in "$5 million" or "the $500 deposit". After an amount's rate, "the next quarter" is a
  starting point in spite of its "the", and "now" gets no bracket.

### The list
- It has phrases in the past too, since words alone can't tell a promise from a remark.
- Phrases with the same dates are in the order of the files and their text. One with no date gets `!`
  and the reason, and comes last.
- It quotes at most 16 words or marks on each side of a phrase.

### Tasks
- A task is indented by spaces and tabs, and has exactly one space before its box. Anything may
  follow the box. So `> - [ ]` and `1) [ ]` begin no task, and a line between indented backticks can.
- A task with no phrase has all of its first line quoted, however long that is.
- A phrase in a task goes under `Check:` if any one of its readings has a wrong weekday.
- Any white space, such as a tab, will do before an owner's `@`. Punctuation and symbols are dropped
  from the end of a name, in the notes and in `--who`, but not from inside it: `@ann's` and
  `@ann/@bob` aren't Ann. An `@` with no name, as in "meet @ noon", is nobody.
