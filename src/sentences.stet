// The sentence around a phrase, and what its tense says about a name such as "Monday".
import unicode
import ./bullets
import ./conventions { Choice, Conventions, Direction }
import ./tokens { Token }

// In a long sentence, only this many tokens on each side of a phrase are looked at or quoted.
const reach = 16

// The tokens, or the bytes, from `start` up to `end`.
pub data Extent { start: Int, end: Int }

pub fn around(tokens: [Token], phrase: Extent) -> Extent {
  var start = phrase.start, end = phrase.end
  while start > max(phrase.start - reach, 0) and not ends_sentence(tokens[start - 1]) { start -= 1 }
  while end < min(phrase.end + reach, tokens.size) and not ends_sentence(tokens[end - 1]) {
    end += 1
  }

  if start < phrase.start and bullets.is_dash_or_star(tokens[start]) { start += 1 }
  Extent { start, end }
}

fn ends_sentence(token: Token) -> Bool { token.text is "." | "!" | "?" | ";" }

pub type Tense = future | past | unclear

// The tense is only a guess, so no tense rules out the date that's ahead.
fn Tense.directions(self) -> List<Direction> {
  claim result.has(:ahead)

  match self {
    :future => [:ahead]
    :past => [:ahead, :behind]
    :unclear => [:ahead, :recent]
  }
}

// Whether these are all the choices that the user allows. The tense only decides the direction, and
// only if the user gave none. A weekday never overrules the user, or hides a promise's next date.
pub spec fn Tense.allows_just(self, choices: [Choice], conventions: Conventions) -> Bool {
  opaque
  every choice: Choice {
    is_guessed = match choice.direction {
      :ahead => true
      :recent => self == :unclear
      :behind => self == :past
    }

    choices.has(choice)
      == if conventions.direction.is_empty() {
        is_guessed
          and Conventions { ..conventions, direction: [choice.direction] }.allows(choice)
          and (choice.weekday_decides or self == :future)
      } else {
        conventions.allows(choice)
          and choice.weekday_decides
            == (conventions.direction.has(:ahead) and conventions.direction.has(:behind))
      }
  }
}

pub fn Tense.choices(self, conventions: Conventions) -> List<Choice> {
  claim @allows_just(result, conventions)

  given = conventions.direction
  if not given.is_empty() {
    return conventions.choices(weekday_decides: given.has(:ahead) and given.has(:behind))
  }

  guessed = Conventions { ..conventions, direction: @directions() }
  if self != :future { return guessed.choices() }
  guessed.choices() + guessed.choices(weekday_decides: false)
}

// A verb such as "will" or "was" counts for more than a hint such as "by" or an "-ed", and the
// nearest word before the phrase counts for more than any after it.
pub fn tense(tokens: [Token], sentence: Extent, phrase: Extent) -> Tense {
  before = tokens[sentence.start..phrase.start]
  after = tokens[phrase.end..sentence.end]
  guess = before.filter_map(verb_tense).last()
    else last_hint(before)
    else after
      .filter_map(token => verb_tense(token) else if is_past_form(token) { :past } else { none })
      .first()
    else :unclear

  // "We'll send the figures for December" may well be about the past.
  is_topic = before.last()?.text is some("for" | "from" | "of")
  if guess == :future and is_topic { :unclear } else { guess }
}

fn verb_tense(token: Token) -> Tense? {
  match token.text {
    "will" | "won't" | "shall" | "must" | "should" => :future
    "was" | "were" | "had" | "did" | "wasn't" | "weren't" | "hadn't" | "didn't" | "since" => :past
    else => if token.text.ends_with("'ll") { :future } else { none }
  }
}

// The tense that's hinted at by the words before a phrase. The "to" of "sent it to Bob on Monday"
// leaves it past, but not that of "promised to call on Monday" or "moved it to Monday".
fn last_hint(before: [Token]) -> Tense? {
  var hint: Tense? = none
  for at, token in before {
    stays_past = hint == :past
      and token.text is "to" | "for" | "by"
      and before[at + 1..].first_where(next => next.kind != :mark) is some(word)
      and starts_noun(word)
    if not stays_past { hint = hinted_tense(token) else hint }
  }

  hint
}

fn starts_noun(word: Token) -> Bool {
  // `is_capitalized` only knows A to Z, and the text keeps any other capital.
  word.is_capitalized
    or (word.text.decode_char(0) is some((first, _)) and unicode.is_upper(first))
    or word.text is "the" | "a" | "an" | "this" | "that" | "these" | "those" | "my" | "your" | "his"
      | "her" | "its" | "our" | "their" | "me" | "you" | "him" | "it" | "us" | "them"
}

fn hinted_tense(token: Token) -> Tense? {
  if token.text is "by" | "until" { return :future }
  if token.text is "to" | "for" | "due" | "deadline" { return :unclear }
  if is_past_form(token) { :past } else { none }
}

fn is_past_form(token: Token) -> Bool {
  is_regular =
    token.text.size > 3 and token.text.ends_with("ed") and not token.text.ends_with("eed")
  could_be_name = token.text is "drew" | "fed" | "led" | "lent" | "rose" | "sat"
  is_regular
    or (could_be_name and not token.is_capitalized)
    or token.text is "ate" | "became" | "been" | "began" | "bought" | "broke" | "brought" | "built"
      | "came" | "caught" | "chose" | "dealt" | "done" | "drove" | "fell" | "felt" | "flew"
      | "forgot" | "fought" | "found" | "froze" | "gave" | "got" | "grew" | "heard" | "held" | "hid"
      | "kept" | "knew" | "left" | "lost" | "made" | "meant" | "met" | "paid" | "ran" | "rang"
      | "said" | "saw" | "sent" | "shook" | "slept" | "sold" | "sought" | "spent" | "spoke"
      | "stole" | "stood" | "struck" | "taught" | "thought" | "threw" | "told" | "took"
      | "understood" | "went" | "withdrew" | "woke" | "won" | "wore" | "wrote"
}
