// In "two days before next month's launch", the launch could be on any day of the month, so nothing
// can be counted from it. Just its possessive is read, which starting_points.stet takes for a
// starting point.
part of grammar

// The possessive's own chain, which starts `skipped` tokens into its nest.
data Event { chain: Chain, skipped: Size }

// The event that a nest is counted from, if it ends in a possessive that's longer than a day. The
// cursor is at the nest's end.
fn event_in(nest: Nest, cursor: Cursor) -> Event? {
  if not follows_possessive(cursor) { return none }
  counted = try nest.steps.find_last_where(step => step.counts_from())
  own = try nest.openings.first_where(opening => opening.depth > counted)
  chain = nest.chain(own.depth)
  if chain.grain() == :day { none } else { Event { chain, skipped: own.at - nest.openings[0].at } }
}

// Reads again the words from token `from` to the cursor, which were no phrase, in case they end in
// an event.
fn eat_event(edit cursor: Cursor, from: Int) -> Found? {
  claim if result is some(found) { from <= found.start and found.end == cursor.at }

  if not follows_possessive(cursor) { return none }
  var again = Cursor { ..cursor, at: from }
  nest = try eat_nest(edit again)
  event = try event_in(nest, again)
  phrase = Phrase { chain: with_suffix(edit again, event.chain) }
  cursor.at = again.at
  Found {
    phrase,
    start: from + event.skipped,
    end: cursor.at,
    is_full_date: false,
    uncounted: :event,
  }
}

// Whether the word before ends as in "month's", "weeks'" or "**month**'s".
fn follows_possessive(cursor: Cursor) -> Bool {
  last = cursor.tokens.get(cursor.at - 1) else return false
  is_plural = last.text.ends_with("s") and cursor.tokens.get(cursor.at)?.start == last.end
  last.is_possessive or (cursor.peek() == "'" and (is_plural or cursor.peek(1) == "s"))
}
