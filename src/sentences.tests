import ./annotate { annotate }
import ./helpers { expect_annotated, last_label }

test "a sentence in the past tense also gets the date that's behind" {
  sentence = each("We met on ###.", "On ### we shipped", "It was due by ###", "Down since ###")
  expect_annotated(
    "# 2027-01-06\n" + sentence.replace("###", "Monday [= Mon 2027-01-04 or Mon 2027-01-11]")
  )
}

test "a past event keeps its tense across \"to\", \"for\" or \"by\"" {
  expect_annotated("""
    # Sync, 6 January 2027
    We sent the invoice to Bob on Monday [= Mon 2027-01-04 or Mon 2027-01-11].
    I spoke to them on Monday [= Mon 2027-01-04 or Mon 2027-01-11].
    We paid for the venue on 15 September [= Tue 2026-09-15 or Wed 2027-09-15].
    Approved by the board on 15 December [= Tue 2026-12-15 or Wed 2027-12-15].
    We bought the licence on Monday [= Mon 2027-01-04 or Mon 2027-01-11].
    We lost the client on Monday [= Mon 2027-01-04 or Mon 2027-01-11].
    Ann promised to call on Monday [= Mon 2027-01-11].
    We moved the launch to Monday [= Mon 2027-01-11].
    We asked for the report by Monday [= Mon 2027-01-11].
    Send the invoice to Bob on Monday [= Mon 2027-01-11].

    """)
}

test "a date that was moved to isn't in the past tense" {
  sentence = each("Moved to", "Planned for", "Missed deadline:")
  expect_annotated("# 2027-01-06\n{sentence} Monday [= Mon 2027-01-11]")
}

test "a promise only gets the date that's ahead" {
  sentence = each(
    "We met. Ship by ###",
    "We'll send the revised plan on ###",
    "Postponed until ###",
    "Due by ###",
  )
  expect_annotated("# 2027-01-06\n" + sentence.replace("###", "20 December [= Mon 2027-12-20]"))
}

test "with no tense, a month that has just ended is offered too" {
  sentence = each("The invoice of ###", "Due ###", "Moved to ###", "We'll send the figures for ###")
  expect_annotated(
    "# 2027-01-06\n" + sentence.replace("###", "20 December [= Sun 2026-12-20 or Mon 2027-12-20]")
  )
}

test "for, from and of also offer a month that has just ended, even in a promise" {
  sentence = each("We will be open from", "We must pay for", "Ship by the morning of")
  expect_annotated("# 2027-01-06\n{sentence} 3 October [= Sat 2026-10-03 or Sun 2027-10-03]")
  expect_annotated("# 2027-01-06\n{sentence} 3 September [= Fri 2027-09-03]")
}

test "another sentence's tense doesn't count" {
  expect_annotated("# 2027-01-06\nWe met. Ship on Monday [= Mon 2027-01-11]. It was agreed.")
}

test "a direction that the user gives is used whatever the tense" {
  expect annotate("# 2027-01-06\nIt will be Monday", Conventions { direction: [:behind] })
    .ends_with("Monday [= Mon 2027-01-04]")
}

// The rest draw or list the words between a verb and a phrase, and expect the date that's behind
// just when the tense is past. The tables are written from the rule in PHRASES.md.

// What "15 November" and "15 September" get on 6 January tells the three tenses apart.
fn tense_of(words: Str) -> Tense {
  looks_back =
    ["November", "September"].map(month => { last_label("{words} 15 {month}.").contains(" 2026-") })

  if looks_back[1] { :past } else if looks_back[0] { :unclear } else { :future }
}

table Verb  | text: Str   | is_past: Bool {
  regular   | "We mailed" | true
  irregular | "We sent"   | true
  passive   | "Approved"  | true
  agreed    | "We agreed" | false
  command   | "Send"      | false
}

table Link | text: Str | otherwise: Tense {
  to       | "to"      | :unclear
  for      | "for"     | :unclear
  by       | "by"      | :future
}

// `size` counts words and marks.
table Next   | text: Str   | size: Int | keeps_past: Bool {
  person     | "Bob"       | 1         | true
  accented   | "Émile"     | 1         | true
  linked     | "[[Acme]]"  | 5         | true
  the        | "the board" | 2         | true
  an         | "an agent"  | 2         | true
  our        | "our bank"  | 2         | true
  them       | "them"      | 1         | true
  verb       | "call Bob"  | 2         | false
  lower_case | "legal"     | 1         | false
  number     | "3 Acmes"   | 2         | false
}

type Middle = List<(Link, Next)> where it.size <= 3

test "a past verb's tense lasts through each link that has a name or the like after it" (
  verb: Verb,
  middle: Middle,
  last_link: Link?,
) {
  distance = 3 + middle.sum(((_, next)) => 1 + next.size)  // The 3 are the verb, "it" and "on".
  var words = "{verb.text} it"
  var expected: Tense = if verb.is_past and distance <= 16 { :past } else { :unclear }
  for (link, next) in middle {
    words.add(" {link.text} {next.text}")
    if not (expected == :past and next.keeps_past) { expected = link.otherwise }
  }

  // The phrase's own first word never counts.
  words.add(" {last_link?.text else "on"} {each("the", "Monday")}")
  expect tense_of(words) == (last_link?.otherwise else expected)
}

test "a verb counts if it's among the 16 words and marks before the phrase" {
  expect tense_of("We mailed it for [[Acme]] for [[Acme]] now on") == :past
  expect tense_of("We mailed it for [[Acme]] for [[Acme]] just now on") == :unclear
  expect tense_of("We mailed it for [[Acme]] for [[Acme]] by the board on") == :future
}

test "common irregular verbs are in the past tense, before the phrase or after it" {
  verbs = """
    ate became been began bought broke brought built came caught chose dealt done drew drove fed
    fell felt flew forgot fought found froze gave got grew heard held hid kept knew led left
    lent lost made meant met paid ran rang rose said sat saw sent shook slept sold sought spent
    spoke stole stood struck taught thought threw told took understood went withdrew woke won
    wore wrote
    """
  for verb in verbs.words() {
    expect tense_of("We {verb} it on") == :past
    expect last_label("On Monday we {verb} it").contains("2027-01-04")
  }
}

test "a name, or a verb that could be in the present, isn't" {
  word = each("Drew", "Rose", "Fed", "Lent", "LED", "put", "set", "read", "agreed")
  expect tense_of("Notes: {word} minutes on") == :unclear
}
