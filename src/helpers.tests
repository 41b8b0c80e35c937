// What the tests of several modules share. Unless a test gives its own heading, its words were
// written on Wednesday 6 January 2027.
import ./annotate { annotate }
import ./brackets
import ./conventions { Conventions }
import ./grammar
import ./phrases { Anchor, Chain, Phrase, Step }
import ./readings
import ./tokens
import ./words { Cursor }

// Each case is written as its annotated text, and the input is that text without its brackets.
pub fn expect_annotated(expected: Str) {
  expect annotate(brackets.remove(expected), Conventions {}).utf8_lossy() == expected
}

pub fn annotated(line: Str) -> Text {
  note = annotate("# 2027-01-06\n{line}", Conventions {}).utf8_lossy()
  note.trim_prefix("# 2027-01-06\n")
}

// What's in the last bracket that a line gets.
pub fn last_label(line: Str) -> Text {
  (_, some(bracket)) = annotated(line).cut_last('=') else panic("the line has a phrase")
  bracket.cut(']').0.trim_start()
}

// The phrases that the grammar finds in a line, each with its words.
pub fn parsed(line: Str) -> List<(Text, Phrase)> {
  all = tokens.split(line, 0)
  grammar.find(all).map(each_found => {
    (copy line[all[each_found.start].start..all[each_found.end - 1].end], each_found.phrase)
  })
}

// The phrases alone, to compare two wordings.
pub fn meant(line: Str) -> List<Phrase> { parsed(line).map(((_, phrase)) => phrase) }

// Each phrase's words and readings, whatever the tense and the words before it.
pub fn found(line: Str) -> Text {
  heading = Phrase { chain: Chain { anchor: :iso(2027, 1, 6) } }
  choices = Conventions { direction: [:ahead, :recent] }.choices()
  parsed(line)
    .map(
      ((words, phrase)) => "{words} = {readings.resolve(phrase, :whole, heading, choices).label()}"
    )
    .join("; ")
}

// Expects all of the words to be one phrase.
pub fn expect_parsed(words: Str, anchor: Anchor, steps: List<Step> = []) {
  expect parsed("by {words}.") == [(copy words, Phrase { chain: Chain { anchor, steps } })]
}

// Expects "by WORDS." to have just that phrase.
pub fn expect_meaning(words: Str, label: Str) { expect found("by {words}.") == "{words} = {label}" }

// What a rule finds at the start of a line, and how many tokens it reads.
pub fn eaten<T: Plain>(line: Str, rule: fn(edit Cursor) -> T?) -> (T?, Int) {
  all = tokens.split(line, 0)
  var cursor = Cursor { tokens: all, at: 0 }
  found = rule(edit cursor)
  (found, cursor.at)
}
