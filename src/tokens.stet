// Splits a line into words, numbers and marks. A URL, a file's name or a version stays in one
// piece, so that no date is found inside it.
import unicode
import ./phrases { Anchor, Count }

pub type Kind =
  | word  // This includes anything that isn't one of the others, such as 10:30.
  | number(Count)
  | ordinal(Count)   // 15th
  | figures(Anchor)  // 2027-03-15, 15/3
  | mark

pub data Token {
  kind: Kind,
  // It's in lower case, with no 's. A hyphen inside a word is "-", and a dash is "—". The # of
  // "#123" is "№", so that nothing takes it for a heading's mark.
  text: Text,
  start: Int,
  end: Int,
  is_capitalized: Bool = false,
  is_possessive: Bool = false,  // It had an 's.
  is_dollars: Bool = false,     // The 500 of "$500" has no text, so that it's never part of a date.
}

type Class = space | letter | mark

// The class and the size of the character at `at`. A byte that isn't UTF-8 is taken for a letter of
// some other encoding.
fn class_at(line: [u8], at: Int) -> (Class, Int) {
  byte = line.get(at) else return (:space, 0)
  if byte.is_letter() or byte.is_digit() { return (:letter, 1) }
  if byte < 0x80 {
    return (if byte <= ' ' { :space } else { :mark }, 1)
  }

  (char, size) = line.decode_char(at) else return (:letter, 1)
  if char.is_space() or char is '\u{a0}' | '\u{202f}' | '\u{feff}' { return (:space, size) }
  (if unicode.is_punctuation_or_symbol(char) { :mark } else { :letter }, size)
}

// Whether the tokens follow each other, within the bytes from `start` up to `end`.
pub spec fn are_in_order(tokens: [Token], start: Int, end: Int) -> Bool {
  every later, token in tokens {
    start <= token.start <= token.end <= end
      and every earlier in 0..later { tokens[earlier].end <= token.start }
  }
}

// Splits `line`, which begins `offset` bytes into its file.
pub fn split(line: [u8], offset: Int) -> List<Token> {
  claim are_in_order(result, offset, offset + line.size)

  last_close = line.find_last(']') else -1
  var tokens = List<Token>(), at = 0, hashes_end = 0
  while at < line.size {
    invariant 0 <= at <= line.size and are_in_order(tokens, offset, offset + at)

    (class, size) = class_at(line, at)
    end = match class {
      :letter => word_end(line, at)
      // The dates in brackets from an earlier run aren't the writer's.
      :space if at < last_close and line[at..].starts_with(" [=") =>
        at + line[at..].find_or_end(']') + 1
      else => at + size
    }

    piece = line[at..end]
    if class == :letter {
      if is_tagged(line[..at]) {
        is_dollars = line[at - 1] == '$' and line[at].is_digit()
        tokens.push(Token { ..opaque(piece, offset + at), is_dollars })
      } else {
        push_word(edit tokens, piece, offset + at)
      }
    } else if class == :mark and not is_emphasis(line, at) {
      if at >= hashes_end { hashes_end = line.skip(at, "#") }
      is_number_sign = at < hashes_end and line.get(hashes_end) is some('0'..='9')
      tokens.push(Token {
        kind: :mark,
        text: if is_number_sign { "№" } else { mark_text(piece) },
        start: offset + at,
        end: offset + end,
      })
    }

    at = end
  }

  tokens
}

// Whether the word after these bytes is part of a tag, a path or a name such as "due__today".
fn is_tagged(before: [u8]) -> Bool {
  last = before.last_where(byte => byte != '_') else return false
  last is '#' | '$' | '@' | '/' | '\\' or plain.has(last)
}

// Markdown's stars and underscores don't interrupt a phrase, unless one stands alone.
fn is_emphasis(line: [u8], at: Int) -> Bool {
  line[at] is '*' | '_' and (class_at(line, at + 1).0 != :space or (at > 0 and line[at - 1] > ' '))
}

fn mark_text(mark: [u8]) -> Text {
  match mark.utf8_lossy() {
    "-" | "–" => "—"
    "’" => "'"
    other => other
  }
}

// A word goes on through any punctuation that has a letter or a digit straight after it.
fn word_end(line: [u8], start: Int) -> Int {
  var at = start
  loop {
    (class, size) = class_at(line, at)
    if line[at..].starts_with("://") {
      return at + (line[at..].find_where(byte => byte <= ' ') else line.size - at)
    }

    goes_on = class == :letter
      or (class == :mark and class_at(line, at + size).0 == :letter and is_joiner(line, at, size))
    if not goes_on { return at }
    at += size
  }
}

fn is_joiner(line: [u8], at: Int, size: Int) -> Bool {
  match line[at] {
    '-' | '.' | '/' | '\\' | '_' | '@' | '\'' => true
    ':' => line[at - 1].is_digit() and line[at + 1].is_digit()
    ',' => line[at - 1].is_digit() and line.skip(at + 1, digits) == at + 4
    else => line[at..at + size] == "’".bytes or line[at..at + size] == "–".bytes
  }
}

const digits = ascii_set("0123456789")
const plain = ascii_set_where(byte => byte.is_letter() or byte.is_digit())

// Pushes "mid-March" or "Monday/Tuesday" as its parts, and anything else as one token.
fn push_word(edit tokens: List<Token>, word: [u8], start: Int) {
  claim tokens.starts_with(old tokens)
    and are_in_order(tokens[old tokens.size..], start, start + word.size)

  whole = simple(word, start)
  if whole.kind != :word or word.skip(0, plain) == word.size { return tokens.push(whole) }

  separator = if word.contains("–") { "–" } else if word.has('-') { "-" } else { "/" }
  var parts = List<Token>(), at = 0
  loop {
    invariant 0 <= at <= word.size and are_in_order(parts, start, start + at)

    (piece, rest) = word[at..].cut_bytes(separator)
    part = simple(piece, start + at)
    is_plain = part.kind != :word
      or part.text is "q1" | "q2" | "q3" | "q4"
      or part.text.bytes.all(byte => byte.is_letter())
    if not is_plain or (separator == "/" and (part.kind != :word or parts.size > 2)) {
      return tokens.push(whole)
    }

    parts.push(part)
    if rest is none { return tokens.append(parts) }
    at += piece.size + separator.size
    text = if separator == "/" { "/" } else { "-" }
    parts.push(Token { kind: :mark, text, start: start + at - separator.size, end: start + at })
  }
}

fn opaque(word: [u8], start: Int) -> Token {
  Token { kind: :word, text: "", start, end: start + word.size }
}

fn simple(word: [u8], start: Int) -> Token {
  claim result.start == start and result.end == start + word.size

  text = word.utf8_lossy().lower_ascii().replace("’", "'")
  stem = text.trim_suffix("'s")
  is_capitalized = word.first() is some('A'..='Z')
  is_possessive = stem.size < text.size
  end = start + word.size
  Token { kind: kind_of(stem), text: stem, start, end, is_capitalized, is_possessive }
}

fn kind_of(text: Str) -> Kind {
  digit_count = text.bytes.skip(0, digits)
  if digit_count == 0 { return :word }
  if count_of(text.replace(",", "")) is some(number) { return :number(number) }
  if text[digit_count..] is "st" | "nd" | "rd" | "th"
      and count_of(text[..digit_count]) is some(number) {
    return :ordinal(number)
  }

  if date_in_figures(text) is some(date) { :figures(date) } else { :word }
}

fn count_of(text: Str) -> Count? { Count.of(try text.parse_digits(10)) }

fn date_in_figures(text: Str) -> Anchor? {
  (date, time_of_day) = text.cut('t')
  if time_of_day is some(clock) and clock.get(2) != ':' { return none }
  separator = try date.get(date.bytes.skip(0, digits))
  parts = match separator {
    '/' => date.split('/').list()
    '-' => date.split('-').list()
    '.' => date.split('.').list()
    else => return none
  }

  numbers = parts.filter_map(count_of)
  if numbers.size != parts.size { return none }
  match parts.map(part => part.size) {
    [4, 1..=2, 1..=2] => :iso(numbers[0], numbers[1], numbers[2])
    [1..=2, 1..=2, 4] => :numeric(numbers[0], numbers[1], numbers[2])
    [1..=2, 1..=2, 2] if separator == '/' => :numeric(numbers[0], numbers[1], 2000 + numbers[2])
    [1..=2, 1..=2] if separator == '/' => :numeric(numbers[0], numbers[1], none)
    else => none
  }
}
