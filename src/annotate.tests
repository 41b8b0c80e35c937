import ./helpers { expect_annotated }
import ./listing

const documented: [u8] = embed "../PHRASES.md"

test "every example in the tables of PHRASES.md has the meaning that's beside it" {
  var count = 0
  for row in documented.utf8_lossy().lines() {
    (_, some(rest)) = row.cut_text("| `") else continue
    (example, some(meaning)) = rest.cut_text("` | ") else panic("an example has a meaning")
    expect_annotated("# 2027-01-06\nby {example} [= {meaning.trim_suffix(" |")}]")
    count += 1
  }

  expect count >= 58  // A change of layout mustn't hide the rows.
}

test "a phrase runs on across a wrapped line" {
  expect_annotated("# 2027-01-06\n> a week from\r\n> next\r\n> Tuesday [= Tue 2027-01-19]")
  expect_annotated(
    "# 2027-01-06\nAnn and Bob will send the draft of the contract by 15\nMarch [= Mon 2027-03-15]"
  )
}

test "a phrase doesn't run on into another item" {
  friday = "Friday [= Fri 2027-01-08]"
  week = "week [= Mon 2027-01-11 to Sun 2027-01-17]"
  expect_annotated("# 2027-01-06\nann: {friday}\nnext {week}: launch")
  expect_annotated(
    "# 2027-01-06\nAnn and Bob will send the draft of the contract by {friday}\nNext {week} we launch"
  )
  expect_annotated("# 2027-01-06\na week from\n\n{friday}\n- a week from\n- {friday}")
}

test "annotating twice can be undone twice" {
  once = annotate("# 2027-01-06\ntoday", Conventions {})
  twice = annotate(once, Conventions {})
  expect twice == "# 2027-01-06\ntoday [= Wed 2027-01-06] [ [=]= Wed 2027-01-06]".bytes
  expect brackets.remove(twice) == once
}

test "a sentence in the past tense also gets the date that's behind" {
  sentence = each("We met on ###.", "On ### we shipped", "It was due by ###", "Down since ###")
  expect_annotated(
    "# 2027-01-06\n" + sentence.replace("###", "Monday [= Mon 2027-01-04 or Mon 2027-01-11]")
  )
}

test "a promise only gets the date that's ahead" {
  sentence = each(
    "We met. Ship by ###",
    "We'll send the revised plan on ###",
    "Postponed until ###",
    "Due by ###",
  )
  expect_annotated("# 2027-01-06\n" + sentence.replace("###", "20 December [= Mon 2027-12-20]"))
}

test "with no tense, a month that has just ended is offered too" {
  sentence = each("The invoice of ###", "Due ###", "Moved to ###", "We'll send the figures for ###")
  expect_annotated(
    "# 2027-01-06\n" + sentence.replace("###", "20 December [= Sun 2026-12-20 or Mon 2027-12-20]")
  )
}

test "for, from and of also offer a month that has just ended, even in a promise" {
  sentence = each("We will be open from", "We must pay for", "Ship by the morning of")
  expect_annotated("# 2027-01-06\n{sentence} 3 October [= Sat 2026-10-03 or Sun 2027-10-03]")
  expect_annotated("# 2027-01-06\n{sentence} 3 September [= Fri 2027-09-03]")
}

test "another sentence's tense doesn't count" {
  expect_annotated("# 2027-01-06\nWe met. Ship on Monday [= Mon 2027-01-11]. It was agreed.")
}

test "a direction that the user gives is used whatever the tense" {
  expect annotate("# 2027-01-06\nIt will be Monday", Conventions { direction: [:behind] })
    .ends_with("Monday [= Mon 2027-01-04]")
}

const vocabulary: [Str] = [
  "the", "a", "of", "in", "on", "by", "from", "after", "before", "ago", "within", "between", "and",
  "or", "to", "through", "next", "last", "this", "end", "mid", "early", "first", "second", "day",
  "days", "week", "month", "quarter", "year", "weekend", "working", "today", "Friday", "March",
  "Q1", "EOD", "0", "2", "31st", "2027", "9999", "999999999", "3/4", "0000-01-01", "9999-12-31",
  "-", ",", "(", ")", ".", "\n", "\n# ", "[=", "]", "’",
]

type WordNumber = Int where 0 <= it < vocabulary.size

test "any jumble of date words comes back, and is listed" (
  words: List<(WordNumber, Bool)>,
  is_early: Bool,
) {
  first_mark = vocabulary.find("-") else panic("the marks come last, from the hyphen on")
  var text = if is_early { "# 0000-01-01\n" } else { "# 9999-12-31\n" }
  for (word, is_joined) in words {
    text.add("{if is_joined and word >= first_mark { "" } else { " " }}{vocabulary[word]}")
  }

  expect brackets.remove(annotate(text, Conventions {})) == text.bytes
  _ = listing.report(listing.entries("notes", text, Conventions {}))
}

test "a numbered item isn't a day of the month above it, however long that line is" {
  expect_annotated("""
    # 2027-01-06
    1. Ann and Bob will send the draft of the contract in March [= Mon 2027-03-01 to Wed 2027-03-31]
    2. Sign it
    """)
}

test "a date that was moved to isn't in the past tense" {
  sentence = each("Moved to", "Planned for", "Missed deadline:")
  expect_annotated("# 2027-01-06\n{sentence} Monday [= Mon 2027-01-11]")
}

test "a promise's wrong weekday is flagged, even if it fits a date that's over" {
  expect_annotated(
    "# 2027-01-06\nWe will ship on Monday the 28th [= Mon 2026-12-28 or Thu 2027-01-28 (! not a Monday)]"
  )
  expect annotate("# 2027-01-06\nMonday the 28th", Conventions { direction: [:ahead] })
    .ends_with("28th [= Thu 2027-01-28 (! not a Monday)]")
}

test "a line that starts with an issue's number, or ends in \"due\", runs on as any other does" {
  expect_annotated("# 2027-01-06\n#123 ships a week from\nnext Tuesday [= Tue 2027-01-19]")
  expect_annotated("# 2027-01-06\nIt is {each("due", "needed by")}\n15/3 [= Mon 2027-03-15]")
}

test "a weekday goes with the date after its time or a dash" {
  expect_annotated("""
    # 2027-01-06
    We will meet Thursday at 3pm, 15 January [= Fri 2027-01-15 (! not a Thursday)].
    We will meet Thursday - 15 Jan [= Fri 2027-01-15 (! not a Thursday)].
    We will meet Friday at 3:30 pm on 15 January [= Fri 2027-01-15].
    We will meet Thursday 15:00 14 January [= Thu 2027-01-14].
    We will meet Monday at noon, March 16, 2027 [= Tue 2027-03-16 (! not a Monday)].
    We will meet Thursday [= Thu 2027-01-07] at 3pm.

    """)
}

test "a day is in the week or the month before it, across a comma or a list" {
  expect_annotated("""
    # 2027-01-06
    We will ship next week, on Friday [= Fri 2027-01-15].
    We will pay next month, on the 15th [= Mon 2027-02-15].
    We will call next week on Monday [= Mon 2027-01-11] or Friday [= Fri 2027-01-15].

    """)
}

test "a year counts after a comma, year-end, \"to\" or a hyphen" {
  expect_annotated("""
    # 2027-01-06
    We will hire in Q3, 2028 [= Sat 2028-07-01 to Sat 2028-09-30].
    We will move by year-end 2028 [= Sun 2028-12-31].
    We will meet March 15 to 17, 2028 [= Wed 2028-03-15 to Fri 2028-03-17].
    We will renew by 15-Mar-28 [= Wed 2028-03-15].

    """)
}

test "both numbers are read after a word such as \"on\", or a colon" {
  expect_annotated("""
    # 2027-01-06
    We will meet on 16 [= Tue 2027-03-16] or 17 March [= Wed 2027-03-17].
    We will train on 16 [= Tue 2027-03-16] and 17 March [= Wed 2027-03-17].
    We will be away from 15 - 17 March [= Mon 2027-03-15 to Wed 2027-03-17].
    Offsite: 15 - 17 March [= Mon 2027-03-15 to Wed 2027-03-17]
    We will ship in 2 - 3 weeks [= Wed 2027-01-20 to Wed 2027-01-27].
    Sprint 3 - 17 March [= Wed 2027-03-17]

    """)
}

test "a weekday of a week that's only named is left alone" {
  expect_annotated("""
    # 2027-01-06
    We will rest on the Friday of launch week.
    We will rest on the Friday of next week [= Fri 2027-01-15].

    """)
}

test "looking back, a day skips a month that's too short" {
  expect_annotated("""
    # 1 March 2027
    We paid on the 30th [= Sat 2027-01-30 or Tue 2027-03-30].
    # 1 May 2027
    We paid on the 31st [= Wed 2027-03-31 or Mon 2027-05-31].
    # 10 April 2027
    We will pay by the 31st [= ! no such date].

    """)
}

test "a time after a date isn't its year" {
  expect_annotated("""
    # 6 January 2027
    We will start on 15 March [= Mon 2027-03-15] 1400 hrs.
    We will stop on 15 March [= Mon 2027-03-15] 2000 hrs.
    It was signed on 4 July 1776 [= Thu 1776-07-04].

    """)
}

fn expect_brief(expected: Str) {
  expect annotate(brackets.remove(expected), Conventions {}, is_brief: true).utf8_lossy()
    == expected
}

test "brief notes have no bracket after a full date, in words or in figures" {
  expect_brief("""
    The lease ends on 31 December 2029.

    # 2027-01-06
    - ship on 2027-02-01
    - test by 15/3/2027
    - bill on 16.3.2027
    - file by 17-Mar-2027
    - open on the 3rd of May 2027
    - meet on Friday 15 January 2027
    - call on 2027-01-18 (Monday)

    """)
}

test "brief notes keep the brackets of other phrases" {
  expect_brief("""
    # 2027-01-06
    - pay by 15 March [= Mon 2027-03-15]
    - test by 15/3/27 [= Mon 2027-03-15]
    - renew by 15 March next year [= Wed 2028-03-15]
    - hire in March 2027 [= Mon 2027-03-01 to Wed 2027-03-31]
    - away 15-17 March 2027 [= Mon 2027-03-15 to Wed 2027-03-17]
    - bill a week from 15 March 2027 [= Mon 2027-03-22]
    - report by the Friday after 2027-03-15 [= Fri 2027-03-19]
    - meet on 16 [= Tue 2027-03-16] or 17 March 2027

    """)
}

test "brief notes keep the bracket of a full date that's doubtful" {
  expect_brief("""
    # Tuesday 6 January 2027 [= Wed 2027-01-06 (! not a Tuesday)]
    - pay by 3/4/2027 [= Thu 2027-03-04 or Sat 2027-04-03], or by 4/4/2027
    - sign on Thursday 15 January 2027 [= Fri 2027-01-15 (! not a Thursday)]
    - close on 30 February 2027 [= ! no such date]
    - file 48 hours before 15 March 2027 [= Mon 2027-03-15 (! starting point only)]
    """)
}

test "brief notes still protect a bracket of the writer's own" {
  expect_brief("We sign on 20 January 2027 [ [=]= Wednesday].")
}

const full_dates: [Str] = ["15 March 2027", "2027-03-15", "15/3/2027"]

type Jumble = List<(WordNumber, Bool)> where it.size <= 40

test "brief notes are the annotated ones, less some brackets that repeat a date" (words: Jumble) {
  var text = "# 2027-01-06\n"
  for (word, has_date) in words {
    text.add(
      " {vocabulary[word]}{if has_date { " {full_dates[word % full_dates.size]}" } else { "" }}"
    )
  }

  whole = annotate(text, Conventions {}).utf8_lossy().split_text(" [=")
  var rest = annotate(text, Conventions {}, is_brief: true).utf8_lossy().trim_prefix(whole[0])
  for piece in whole[1..] {
    (label, some(after)) = piece.cut(']') else panic("a bracket is closed")
    is_kept = rest.starts_with(" [={piece}")
    expect is_kept or (label.size == " Mon 2027-03-15".size and rest.starts_with(after))
    rest = rest.trim_prefix(if is_kept { " [={piece}" } else { after })
  }

  expect rest == ""
}

test "a past event keeps its tense across \"to\", \"for\" or \"by\"" {
  expect_annotated("""
    # Sync, 6 January 2027
    We sent the invoice to Bob on Monday [= Mon 2027-01-04 or Mon 2027-01-11].
    I spoke to them on Monday [= Mon 2027-01-04 or Mon 2027-01-11].
    We paid for the venue on 15 September [= Tue 2026-09-15 or Wed 2027-09-15].
    Approved by the board on 15 December [= Tue 2026-12-15 or Wed 2027-12-15].
    We bought the licence on Monday [= Mon 2027-01-04 or Mon 2027-01-11].
    We lost the client on Monday [= Mon 2027-01-04 or Mon 2027-01-11].
    Ann promised to call on Monday [= Mon 2027-01-11].
    We moved the launch to Monday [= Mon 2027-01-11].
    We asked for the report by Monday [= Mon 2027-01-11].
    Send the invoice to Bob on Monday [= Mon 2027-01-11].

    """)
}

test "nested phrases, ranges, lists and quotations are read in a file with CR LF" {
  notes = """
    # 2027-01-06
    We will close by the end of next quarter [= Wed 2027-06-30].
    We will pay on the Friday after the 15th [= Fri 2027-01-22].
    We will file 3 working days before the last Friday of next month [= Tue 2027-02-23].
    We will shut 30 December-2 January 2029 [= Sat 2028-12-30 to Tue 2029-01-02].
    We will meet Monday [= Mon 2027-01-18] or Tuesday of the week of 20 January [= Tue 2027-01-19].
    > We will sign a week from
    > next Tuesday [= Tue 2027-01-19].
    """
  expect_annotated(notes.replace("\n", "\r\n"))
}
