// Finds the phrases in a paragraph's tokens. PHRASES.md describes them for users.
import ./phrases { Anchor, Chain, Count, Length, Period, Phrase, Step, Which }
import ./tokens { Token }
import ./words { Cursor }

part anchors, surroundings

// A phrase that's made of the tokens from `start` up to `end`.
pub data Found { phrase: Phrase, start: Int, end: Int }

pub fn find(tokens: [Token]) -> List<Found> {
  var all = List<Found>(), cursor = Cursor { tokens, at: 0 }
  while cursor.at < tokens.size {
    start = cursor.at
    if can_start_phrase(cursor) and cursor.attempt(c => eat_anchor(edit c)) is some(chain) {
      all.push(Found { phrase: Phrase { chain }, start, end: cursor.at })
    } else {
      cursor.at += 1
    }
  }

  all
}
