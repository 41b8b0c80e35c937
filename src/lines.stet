// Splits a file into its lines, and marks those that are in code blocks.

pub data Line {
  number: Int,  // counting from 1
  start: Int,   // the byte of the file at which it starts
  bytes: [u8],  // It has any CR, but not its LF.
  is_code: Bool = false,
}

// A code block runs from a line that starts with three backticks to the next such line, if there is
// one, and includes them both.
pub fn split(text: [u8]) -> List<Line> {
  var all = List<Line>(), start = 0, opened_at: Int? = none
  for bytes in text.split('\n') {
    all.push(Line { number: all.size + 1, start, bytes })
    start += bytes.size + 1
    if not without_byte_order_mark(bytes).starts_with("```") { continue }
    if opened_at.take() is some(first) {
      for edit line in all[first..] { line.is_code = true }
    } else {
      opened_at = all.size - 1
    }
  }

  all
}

pub fn without_byte_order_mark(line: [u8]) -> [u8] { line.strip_prefix("\u{feff}") else line }
