// Finds the phrases in a paragraph's tokens. PHRASES.md describes them for users.
import time
import ./calendar { Weekday }
import ./phrases {
  Anchor, Chain, Count, Counted, Grain, Length, Ordinal, Period, Phrase, Step, Unit, Way, Which,
}
import ./tokens { Token }
import ./words { Cursor }

part anchors
part events
part full_dates
part lengths
part lists
part loose_wordings
part prefixes
part ranges
part rates
part suffixes
part surroundings
part years

// A phrase that's made of the tokens from `start` up to `end`.
pub data Found { phrase: Phrase, start: Int, end: Int, is_full_date: Bool, uncounted: Uncounted? }

// Why a phrase was read without the words before it, though they could have been counted from it.
pub type Uncounted = rate | event

// With `is_strict`, it leaves out the wordings in loose_wordings.stet.
pub fn find(tokens: [Token], is_strict: Bool = false) -> List<Found> {
  // No token is in two phrases.
  claim every later, found in result {
    every earlier in 0..later { result[earlier].end <= found.start }
  }

  var all = List<Found>(), cursor = Cursor { tokens, at: 0, is_strict }
  var rate_end: Int? = none
  while cursor.at < tokens.size {
    invariant every later, found in all {
      found.end <= cursor.at and every earlier in 0..later { all[earlier].end <= found.start }
    }

    start = cursor.at
    if not can_start_phrase(cursor) {
      cursor.at += 1
    } else if eat_rate(edit cursor) {
      rate_end = cursor.at
    } else if eat_phrase(edit cursor) is some(phrase) {
      // This has to be asked before the 16 of "16 or 17 March 2027" is given its month and year.
      is_full_date = is_written_in_full(phrase, tokens[start..cursor.at])
      uncounted: Uncounted? = if follows_rate(tokens, start, rate_end) { :rate } else { none }
      all.push(Found { phrase, start, end: cursor.at, is_full_date, uncounted })
    } else if eat_event(edit cursor, start) is some(found) {
      all.push(found)
    }

    cursor.at = max(cursor.at, start + 1)
  }

  share_along_lists(edit all, tokens)
  all
}

// A chain or a range, with any weekdays that go before or after the range.
fn eat_phrase(edit cursor: Cursor) -> Phrase? {
  if cursor.attempt(c => weekdays_and_range(edit c)) is some(range) { return range }
  phrase = try eat_chain_or_range(edit cursor)
  cursor.attempt(c => weekdays_after_range(edit c, phrase)) else phrase
}

// A place where an anchor could begin, and the number of steps that are written before it.
type Opening { at: Int, depth: Int }

// A chain as it's written: its prefixes' steps, outermost first, and then its anchor's own words.
data Nest { steps: List<Step>, openings: List<Opening>, inner: Chain }

// The chain that's left without the first `depth` steps.
fn Nest.chain(self, depth: Int = 0) -> Chain {
  Chain { anchor: @inner.anchor, steps: @inner.steps + @steps[depth..].reversed() }
}

// What's counted from an event is no chain, since the event has no date.
fn eat_chain(edit cursor: Cursor) -> Chain? {
  nest = try eat_nest(edit cursor)
  if event_in(nest, cursor) is none { nest.chain() } else { none }
}

// Reads all the prefixes that fit together, and then the anchor after as many of them as possible.
// If there's none, the cursor is left after the prefixes, so that the Friday in "the Friday after
// the launch" isn't taken for this Friday.
fn eat_nest(edit cursor: Cursor) -> Nest? {
  var steps = List<Step>(), openings: List<Opening> = [Opening { at: cursor.at, depth: 0 }]
  while cursor.attempt(c => {
    prefix = try eat_prefix(edit c, steps.last())
    if fits(steps.last(), prefix[0].grain()) { prefix } else { none }
  }) is some(prefix) {
    steps.append(prefix)
    openings.push(Opening { at: cursor.at, depth: steps.size })
  }

  after_prefixes = cursor.at
  if not steps.is_empty() and is_of_undated_period(cursor.ahead(-1)) { return none }
  for opening in reverse openings {
    cursor.at = opening.at
    steps.truncate(opening.depth)
    if eat_anchor(edit cursor, steps.last()) is some(inner) and fits(steps.last(), inner.grain()) {
      if inner.anchor.is_floating() and is_of_undated_period(cursor) { return none }
      if inner.anchor is :weekday(_, _) and is_of_unknown_week(cursor) { return none }
      return Nest { steps, openings, inner }
    }
  }

  cursor.at = after_prefixes
  none
}

fn fits(outer: Step?, inner: Grain) -> Bool { outer?.accepts(inner) else true }
