// Splits a file into its lines, and marks those that are in code blocks.

pub data Line {
  number: Int,  // counting from 1
  start: Int,   // the byte of the file at which it starts
  bytes: [u8],  // It has any CR, but not its LF.
  is_code: Bool = false,
}

pub fn split(text: [u8]) -> List<Line> {
  // Each line starts straight after the one above, and its number is that of its place in the text.
  claim result.size > 0 and result[0].start == 0
  claim every at in 1..result.size {
    result[at].start == result[at - 1].start + result[at - 1].bytes.size + 1
  }

  claim every line in result {
    0 <= line.start <= text.size and line.number == line_ends(text[..line.start]) + 1
  }

  var all = List<Line>(), start = 0
  for bytes in text.split('\n') {
    invariant _rest.remaining().size == 0
      or (start <= text.size
        and all.size == line_ends(text[..start])
        and _rest.remaining() == text[start..].split('\n').remaining())

    all.push(Line { number: all.size + 1, start, bytes })
    start += bytes.size + 1
  }

  mark_code(edit all)
  all
}

// A code block runs from a line that starts with three backticks to the next such line, if there is
// one, and includes them both.
fn mark_code(edit all: [Line]) {
  claim every at, line in all { line == Line { ..(old all)[at], is_code: line.is_code } }

  var opened_at: Int? = none
  for at in 0..all.size {
    if not without_byte_order_mark(all[at].bytes).starts_with("```") { continue }
    if opened_at.take() is some(first) {
      for inside in first..=at { all[inside].is_code = true }
    } else {
      opened_at = at
    }
  }
}

pub fn without_byte_order_mark(line: [u8]) -> [u8] { line.strip_prefix("\u{feff}") else line }

pub spec fn line_ends(text: [u8]) -> Int { text.count(byte => byte == '\n') }
