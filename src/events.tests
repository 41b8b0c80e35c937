import ./forms { Inner, Kind, Outer }
import ./helpers { expect_annotated, last_label, meant, parsed }
import ./starting_points { expect_only_start }

test "nothing is counted from an event in a period" {
  expect_annotated("""
    # Sync, 6 January 2027
    We will send the pack two days before next month's [= Mon 2027-02-01 to Sun 2027-02-28 (! starting point only)] launch.
    We will debrief the day after next week's [= Mon 2027-01-11 to Sun 2027-01-17 (! starting point only)] review.
    We will rest on the Friday after next month's [= Mon 2027-02-01 to Sun 2027-02-28 (! starting point only)] launch.
    We will print it the day before Friday's [= Thu 2027-01-07] demo.
    We will hire two days before next month [= Sat 2027-01-30].
    We will plan next month's [= Mon 2027-02-01 to Sun 2027-02-28] launch.

    """)
}

table Possessive | text: Str            | rest: Str     | label: Str {
  month          | "next month's"       | " launch"     | "Mon 2027-02-01 to Sun 2027-02-28"
  named          | "March 2028’s"       | " launch"     | "Wed 2028-03-01 to Fri 2028-03-31"
  days           | "15-17 March's"      | " offsite"    | "Mon 2027-03-15 to Wed 2027-03-17"
  plural         | "the next two weeks" | "' trial"     | "Wed 2027-01-06 to Wed 2027-01-20"
  stressed       | "**next week"        | "**'s review" | "Mon 2027-01-11 to Sun 2027-01-17"
  narrowed       | "next week's Friday" | " demo"       | "Fri 2027-01-15"
}

test "an event's period is only a starting point, whatever is counted from it" {
  event = each(Possessive.all)
  counted = each(
    "48 hours before",
    "two days before",
    "a week from",
    "3 working days ahead of",
    "the Friday following",
    "within 3 days of",
    "the end of the week after",
  )
  expect_only_start("send it {counted}", event.text, event.label, event.rest)
}

// Puts the forms around a possessive. Its own phrase is all that's inside the first one to count.
fn expect_possessive(inner: Inner, outers: [Outer], ending: Str) {
  var words = "{inner.words}", kind = inner.kind, own: (Text, Kind)? = none
  for outer in outers {
    if not outer.can_go_around(kind) { continue }
    counts = outer.step is :shift(_, _) | :slide(_) | :within(_, _) | :beyond(_, _, _)
    if counts and own is none { own = (words, kind) }
    words = "{outer.words} {words}"
    kind = outer.kind
  }

  event = if own is some((own_words, own_kind)) and own_kind != :day { own_words } else { none }
  kept = event else words
  line = "by {words}{ending} launch."
  expect parsed(line) == [("{kept}{ending}", meant("by {kept}.")[0])]
  label = last_label(line)
  expect label.contains("starting point only") == (event is not none) or label.starts_with("!")
}

test "nothing is counted from a possessive that's longer than a day, in any form" {
  for inner in Inner.all {
    expect_possessive(inner, [], "'s")
    for outer in Outer.all { expect_possessive(inner, [outer], "'s") }
  }
}

test "nor is it at any depth" (inner: Inner, outers: List<Outer>, is_curly: Bool) {
  expect_possessive(inner, outers, if is_curly { "’S" } else { "'s" })
}

test "a range doesn't end on a day that's counted from an event" {
  week = "next week's [= Mon 2027-01-11 to Sun 2027-01-17 (! starting point only)]"
  expect_annotated(
    "# 2027-01-06\nWe will rest Friday [= Fri 2027-01-08] through the day before {week} review."
  )
}

test "an event's days don't make a heading of their line" {
  days = "15-17 March 2027's [= Mon 2027-03-15 to Wed 2027-03-17 (! starting point only)]"
  expect_annotated("# 2027-01-06\n# The day before {days} offsite\ntoday [= Wed 2027-01-06]")
}
