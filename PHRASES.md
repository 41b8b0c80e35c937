# The phrases

Each example was written on **Wednesday 6 January 2027**, with the default conventions, after the
word "by". X is any phrase, so they nest to any depth. Case doesn't matter, except that May, Sat,
Sun and Wed need their capitals. Numbers can be figures, or words up to ninety-nine.

## By themselves
| Form | Example | Meaning |
|-|-|-|
| today, tonight, tomorrow, yesterday, this morning, last night, EOD, COB | `tomorrow` | Thu 2027-01-07 |
| a weekday | `Friday` | Fri 2027-01-08 |
| this, next or last, and a weekday, a month or "weekend" | `next Friday` | Fri 2027-01-08 or Fri 2027-01-15 |
| the same, and a day of that month | `next March 15` | Mon 2027-03-15 or Wed 2028-03-15 |
| this, next or last, and week, month, quarter, year or fiscal year | `next quarter` | Thu 2027-04-01 to Wed 2027-06-30 |
| this coming, this past | `this coming Monday` | Mon 2027-01-11 |
| after next, before last | `the week after next` | Mon 2027-01-18 to Sun 2027-01-24 |
| the weekend | `the weekend` | Sat 2027-01-09 to Sun 2027-01-10 |
| a day of the month | `the 15th` | Fri 2027-01-15 |
| a date: 15 March, the 15th of March, Mar. 15, with or without a year | `March 15, 2028` | Wed 2028-03-15 |
| a date with hyphens: 15-Mar-2028, 15-Mar-28 | `15-Mar-28` | Wed 2028-03-15 |
| a date in figures: 2027-03-15, 15/3/2027, 15/3/27, 15.3.2027, 15/3 | `3/4` | Thu 2027-03-04 or Sat 2027-04-03 |
| a month, with or without a year | `March` | Mon 2027-03-01 to Wed 2027-03-31 |
| a quarter: Q3, the third quarter, Q3 2028, Q3 FY28, 2028-Q3 | `Q3` | Thu 2027-07-01 to Thu 2027-09-30 |
| a quarter, a comma and a year | `Q3, 2028` | Sat 2028-07-01 to Sat 2028-09-30 |
| EOW, EOM, EOQ, EOY, month-end, quarter-end, year-end, midweek | `EOM` | Sun 2027-01-31 |
| year-end or EOY, and a year | `year-end 2028` | Sun 2028-12-31 |
| in LENGTH, LENGTH from now, LENGTH ago | `in two weeks` | Wed 2027-01-20 |
| within LENGTH, the next, last or past LENGTH | `within 3 days` | Wed 2027-01-06 to Sat 2027-01-09 |
| this time next or last week, month or year | `this time next year` | Thu 2028-01-06 |

A LENGTH counts days, working or business days, weeks, fortnights, months, quarters or years. It can
be "a week", "a couple of days" (2), "a few days" (2 to 5), "2-3 weeks", "a day or two", or "two
weeks and three days". Working days are Monday to Friday, with no holidays. If a month is too short,
its last day is used, so a month from 31 January is 28 February.

## Around another phrase
| Form | Example | Meaning |
|-|-|-|
| LENGTH from X, which moves all of X | `a week from next Tuesday` | Tue 2027-01-19 |
| a week on a weekday, a weekday and "week" | `a week on Friday` | Fri 2027-01-15 |
| LENGTH after or before X, from its nearer end | `3 working days before Q2` | Mon 2027-03-29 |
| within LENGTH of, after or before X | `within 3 days of the 15th` | Fri 2027-01-15 to Mon 2027-01-18 |
| the (second…) THING after or before X, which is never X itself | `the Friday after the 15th` | Fri 2027-01-22 |
| the first, second…, last or second-to-last THING of X | `the last Friday of next month` | Fri 2027-02-26 |
| the start, beginning or end of X | `end of next quarter` | Wed 2027-06-30 |
| early, mid or late X, which are thirds, and the middle of X | `mid-February` | Wed 2027-02-10 to Fri 2027-02-19 |
| the first or second half of X | `the first half of 2028` | Sat 2028-01-01 to Fri 2028-06-30 |
| the week or the month of X | `the week of 18 March` | Mon 2027-03-15 to Sun 2027-03-21 |
| a weekday of a week | `Friday next week` | Fri 2027-01-15 |
| a day, and EOD or COB | `Friday EOD` | Fri 2027-01-08 |
| a day of a month | `the 3rd of next month` | Wed 2027-02-03 |
| a week, "on" and a weekday, with or without a comma | `next week, on Friday` | Fri 2027-01-15 |
| a month, "on" and a day, with or without a comma | `next month, on the 15th` | Mon 2027-02-15 |
| a month or a quarter of a year | `March next year` | Wed 2028-03-01 to Fri 2028-03-31 |

A THING is a day, a working day, a weekday such as Friday, a weekend, a week, a month, a quarter or
a year. The first week of a month is its first seven days. After "the end of", "the month" is this
month, and so on.

## Ranges and lists
| Form | Example | Meaning |
|-|-|-|
| X through X, X-X, between X and X | `Friday through Monday` | Fri 2027-01-08 to Mon 2027-01-11 |
| days of one month | `15-17 March` | Mon 2027-03-15 to Wed 2027-03-17 |
| the same, with the month first, and a hyphen or "to" | `March 15 to 17, 2028` | Wed 2028-03-15 to Fri 2028-03-17 |
| days of one month, with a spaced dash | `15 - 17 March` | Mon 2027-03-15 to Wed 2027-03-17 |
| a length with a spaced dash | `in 2 - 3 weeks` | Wed 2027-01-20 to Wed 2027-01-27 |
| dates with one year, which is the last one's | `30 December-2 January 2029` | Sat 2028-12-30 to Tue 2029-01-02 |

A name alone at the end of a range is counted from the range's start, and so is a part of one, such
as "the end of March". "The Friday after the 15th" is counted from the note, as it is anywhere else.

"From Monday to Friday" is
two phrases, since something may have moved from one to the other. In "Monday or Tuesday next week"
or "the 1st and the 15th of March", the earlier name shares the later one's week, month or year. In
"next week on Monday or Friday", the later weekday shares the earlier one's week.

"On 16 or 17 March" and "on 16 and 17 March" are two phrases each, as "the 16th or the 17th of
March" is. These, and two numbers with a spaced dash, need the first number to come straight after
"on", "by", "from", "for", "in", "within", or a word and a colon. So "Sprint 3 - 17 March" is 17
March.

## Weekdays with dates
| Form | Example | Meaning |
|-|-|-|
| a weekday before a date | `Thursday the 15th` | Fri 2027-01-15 (! not a Thursday) |
| the same, with a spaced dash between | `Thursday - 15 Jan` | Fri 2027-01-15 (! not a Thursday) |
| the same, with a time between | `Thursday at 3pm, 15 January` | Fri 2027-01-15 (! not a Thursday) |
| a weekday after a date | `2027-01-15 Thu` | Fri 2027-01-15 (! not a Thursday) |
| a weekday in parentheses after any day | `tomorrow (Friday)` | Thu 2027-01-07 (! not a Friday) |
| a weekday before days of one month | `Thursday 15-17 January` | Fri 2027-01-15 to Sun 2027-01-17 (! 2027-01-15 is not a Thursday) |
| the same, with the month first | `Thu., Jan. 15-17` | Fri 2027-01-15 to Sun 2027-01-17 (! 2027-01-15 is not a Thursday) |
| two weekdays before a range, or in parentheses after it | `Saturday to Monday, 16-17 January` | Sat 2027-01-16 to Sun 2027-01-17 (! 2027-01-17 is not a Monday) |

If the month or the year is left out, and the nearest such date falls on the weekday, that's the one.
But after "will", "by" and the like, the next such date is shown too, and is flagged if it doesn't
fit. With `--direction`, a weekday only chooses if you allow both `ahead` and `behind`.

Each day may have its own weekday, as in "Friday 15 to Sunday 17 January".

A time is written as 3pm, 3:30 pm, 15:00, 1400 hrs or noon. It may have "at" before it, and a comma
or "on" after it. "Friday - 2nd interview" and "Friday - 3/4 done" have no date but the Friday.

**A weekday is only checked in these forms.** In "Thursday, 3pm, 15 January", "Thursday 3-4pm, 15
January" and "Saturday or Sunday, 16 or 17 January", the weekdays are taken for phrases of their
own, and are counted from the note.

## Ahead or behind
"Friday", "the 15th", "March", "15 March" and "Q3" don't say which one they mean. The current month
or quarter is always itself, so `4 January` is Mon 2027-01-04. Otherwise, unless you give `--direction`:

- After "will", "must", "by" and the like, it's the next one, with the exceptions below.
- In the past tense, both the last one and the next one are shown.
- With no such sign it's the next one, and also a month or a quarter that ended in the three months
  before the note's month: `The invoice of 20 December` gives Sun 2026-12-20 or Mon 2027-12-20.

A past verb ends in "-ed" but not "-eed", or is a common irregular one such as "sent", "bought" or
"lost". A later "to", "for" or "by" ends the past tense, unless the next word is capitalized or is one
of these, and doesn't start the phrase: the, a, an, this, that, these, those, my, your, his, her, its,
our, their, me, you, him, it, us, them. After "was", "had" and the like, those three never end it.
Only the 16 words and marks on each side of a phrase are looked at for its tense.

| Example | Meaning |
|-|-|
| `We sent it to Bob on Monday` | Mon 2027-01-04 or Mon 2027-01-11 |
| `Ann promised to call on Monday` | Mon 2027-01-11 |
| `We moved it to Monday` | Mon 2027-01-11 |

Looking back, a day with no month skips a month that's too short, so on 1 March "We paid on the
30th" shows 30 January and 30 March. Looking ahead, it doesn't: on 10 April, "by the 31st" is no
such date.

The exceptions are "for", "from" and "of", since "We'll send the figures for December" may well be
about the past. Straight after one of them, a phrase is read as if it had no sign, even after "will".
That isn't so if the word is part of the phrase.

| Example | Meaning |
|-|-|
| `We will be open on 3 October` | Sun 2027-10-03 |
| `We will be open from 3 October` | Sat 2026-10-03 or Sun 2027-10-03 |
| `We will be open from 3 September` | Fri 2027-09-03 |
| `We will be open a week from 3 October` | Sun 2027-10-10 |

## What's left alone
- Anything that's counted from something with no date: "two days after the launch", "the following
  week", "the Friday after that".
- A weekday before "of", one or two words and "week", unless those are a known phrase: "the Friday
  of launch week".
- Anything that repeats: "every Monday", "the first Friday of each month".
- Look-alikes: "the 3rd floor", "3/4 of the team", "Jan will call", links and file names. A month
  alone, or 3/4 with no year, needs a word such as "by" or "on" before it.
- Times of day, holidays by name, and years by themselves. After a day and a month, four digits
  before "hrs" are a time, and nearly any others are a year, as in "4 July 1776".

## Starting points
If only the end of a longer expression is known, the bracket is for that part, and the list shows
just which words were read. One simple rule warns of this. A phrase is only a starting point if it
comes straight after "from", "after", "before", "following", "prior to" or "ahead of", and that
comes straight after a word of time, which may have "and a half" or "or so" after it.

The words of time are minute, hour, day, night, morning, afternoon, evening, week, wk, weekend,
fortnight, month, quarter, year and sprint, singular or plural, and a weekday's plural, such as
Fridays. One doesn't count if it's part of a phrase that gets a bracket, or if it comes straight
after "every" or "each".

| Example | Meaning |
|-|-|
| `48 hours before next Tuesday` | Tue 2027-01-12 (! starting point only) |
| `two sprints after next Friday` | Fri 2027-01-08 or Fri 2027-01-15 (! starting point only) |
| `every week from Monday` | Mon 2027-01-11 |
| `the night before 30 February` | ! no such date |

The length isn't worked out, so the date is that of the starting point, and the list has it there
with a `?`. A phrase with no date just gives the reason.

Before "from", the words "a day", "a week", "a fortnight", "a month", "a quarter" or "a year" are a
rate, and so aren't counted, if they come straight after an amount. That's a sum with $, £ or €, "an
hour", or a number and one word that aren't a time of day.

| Example | Meaning |
|-|-|
| `$500 a month from 1 March` | Mon 2027-03-01 (! starting point only) |
| `two sessions a week from Monday` | Mon 2027-01-11 (! starting point only) |
| `3 pm a week from Monday` | Mon 2027-01-18 |

Nothing is counted before or after a possessive whose phrase is longer than a day, since the event
could be on any day of it. The possessive alone is read, as a starting point. That goes for the forms
with "before", "after", "from" and "within", and for any others around them. So "a week from
next month's launch" gets just the month, and so does "within 3 days of" it.

| Example | Meaning |
|-|-|
| `two days before next month's` | Mon 2027-02-01 to Sun 2027-02-28 (! starting point only) |
| `the Friday after next week's` | Mon 2027-01-11 to Sun 2027-01-17 (! starting point only) |
| `the day before Friday's` | Thu 2027-01-07 |

**These rules know no other words.** "Two iterations after Friday", "48h before Friday" and "3 days at
most after Friday" all get Friday's date with no warning, as a plain "after Friday" does.

## Half-read phrases
These aren't among the forms above, so only a part is read. **Its date has no warning.**

| Wording | What's read |
|-|-|
| "fiscal year end 2028", "March 15 - 17, 2028", "15 Mar 28", "last March 15, 2025" | The year is left out |
| "away 15 - 17 March", "maybe 16 or 17 March", "on 15, 16 or 17 March", "about 2 - 3 weeks from now" | Just the last number |
| "next week, Friday", "next month on the 15th or the 20th", "next month on Friday the 15th" | The last day is counted from the note |
| "15 March 1400", "15 March 1400 - 1600 hrs" | The time is taken for a year |
| "a week Tuesday", "Friday in launch week", "the Friday of the big launch week" | Just the weekday |
| "Monday or Friday of launch week" | Just the Monday, counted from the note |
| "1 year 2 months from today" | Just the months |
| "March 15 and 16, 2028" | Just March 15, with no year |
| "next Thursday or Friday", "by Friday, EOD" | The Friday, or the EOD, is counted from the note |

## Misread phrases
These are read wrongly. **Their dates have no warning.**

| Wording | What's read |
|-|-|
| "by March 15 users must…" | All of March |
| "in March, 1200 customers", "in Q3 5000 units", "by 15 March 2500 units" | The quantity is taken for a year |
| "phase 2 March 15", "move Phase 2 to 20 January" | The 2 is taken for a day |
| "by Friday, 2nd reminder sent", "for the 2nd invoice" | The 2nd of a month |
| "in a year-end report", "in a week-long workshop" | A year, or a week, from the note |
| "send the report to June" | The month |
| "on Thursday, and Friday next week is the review" | The Thursday is next week's too. A year is shared in the same way |
| "Sunday or Monday of the week of 15 March", with `--week-start sunday` | The Sunday is counted from the note |
| "Q4-Q1 2029", "15 March through 17/3/2028", "the 28th through the 3rd of March" | The start is counted from the note |
| "by 3 January", "from 28 December 2027 to 3 January" | The 3rd of the note's own month, though that's over |
| "will last March through May" | Last March |
| "move the other to Thursday 15 January", "confirmed that Friday is…" | The weekday is passed over |
