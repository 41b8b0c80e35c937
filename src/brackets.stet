// Adds brackets to a text, and removes them again. It works on bytes, so that any encoding and any
// line endings come back as they were.
//
// An added bracket is " [=", a label and "]", on one line. If the text has " [=" of its own, an
// empty bracket is added before the "=", so that it can't be taken for an added one.

pub type Label = List<u8> where every byte in it { byte != ']' and byte != '\n' }

// A bracket that goes after the first `at` bytes of a text.
pub data Bracket { at: Int, label: Label }

// How much of a bracket the latest bytes could be.
type Progress = nothing | space | square | label

table advance(progress: Progress, byte: u8) -> Progress {
  :label  | ']' or '\n' => :nothing
  :label  | _           => :label
  :square | '='         => :label
  :space  | '['         => :square
  _       | ' '         => :space
  _       | _           => :nothing
}

// What's known after reading some bytes: those that stay, and where the latest bracket began.
spec data Reader { kept: [u8], progress: Progress, opened: Int }

spec fn read_byte(reader: Reader, byte: u8) -> Reader {
  progress = advance(reader.progress, byte)
  if reader.progress == :label and byte == ']' and 0 <= reader.opened <= reader.kept.size {
    return Reader { kept: reader.kept[..reader.opened], progress, opened: reader.opened }
  }

  opened = if progress == :space { reader.kept.size } else { reader.opened }
  Reader { kept: reader.kept + [byte], progress, opened }
}

spec fn read_all(text: [u8]) -> Reader {
  last = text.last() else return Reader { kept: [], progress: :nothing, opened: 0 }
  read_byte(read_all(text[..text.size - 1]), last)
}

pub spec fn without_brackets(text: [u8]) -> [u8] { read_all(text).kept }

pub fn remove(text: [u8]) -> List<u8> {
  claim result == without_brackets(text)

  var kept = List<u8>(), progress = Progress.nothing, opened = 0
  for at, byte in text {
    invariant read_all(text[..at]) == Reader { kept, progress, opened }
    invariant 0 <= opened <= kept.size

    closes = progress == :label and byte == ']'
    progress = advance(progress, byte)
    if progress == :space { opened = kept.size }
    if closes { kept.truncate(opened) } else { kept.push(byte) }
  }

  kept
}

fn push_bracket(edit output: List<u8>, label: Label) {
  proved require read_all(output).progress != :label
  claim output == old output + bracketed(label)
  claim read_all(output).kept == read_all(old output).kept
  claim read_all(output).progress == :nothing

  spec before = read_all(output).kept
  output.push(' ')
  output.push('[')
  output.push('=')
  for byte in label {
    invariant read_all(output).progress == :label and read_all(output).opened == before.size
    invariant read_all(output).kept.starts_with(before)

    output.push(byte)
  }

  output.push(']')
}

pub spec fn bracketed(label: [u8]) -> [u8] { " [=" + label + "]" }

// Each byte of the text, and then the brackets that go after it. Nothing else is added, but for the
// empty bracket in a " [=" that's the writer's.
pub spec fn with_brackets(text: [u8], brackets: [Bracket]) -> [u8] {
  last = text.last() else return []
  before = with_brackets(text[..text.size - 1], brackets)
  escape = if last == '=' and before.ends_with(" [") { bracketed("") } else { "" }
  own = brackets.filter(bracket => bracket.at == text.size)
  before + escape + [last] + own.flat_map(bracket => bracketed(bracket.label))
}

spec fn is_in_order(brackets: [Bracket]) -> Bool {
  every later in 0..brackets.size {
    brackets[later].at > 0
      and every earlier in 0..later { brackets[earlier].at < brackets[later].at }
  }
}

// The brackets have to be in order of their places, each after a different byte of the text.
pub fn add(text: [u8], brackets: [Bracket]) -> List<u8> {
  claim without_brackets(result) == text
  claim result == with_brackets(text, brackets)
  claim every bracket in brackets { 0 < bracket.at <= text.size }

  var output = List<u8>(), progress = Progress.nothing, added = 0
  for at, byte in text {
    // Stripping the output so far gives the text so far, and leaves no bracket open.
    invariant read_all(output).kept == text[..at]
    invariant read_all(output).progress == progress and progress != :label

    // So the writer's own " [=" can be told from the output alone.
    invariant (progress == :space) == output.ends_with(" ")
    invariant (progress == :square) == output.ends_with(" [")

    // If they're out of order, one is never reached, and this panics below.
    invariant 0 <= added <= brackets.size and is_in_order(brackets[..added])
    invariant every bracket in brackets[..added] { bracket.at <= at }
    invariant if is_in_order(brackets) {
      output == with_brackets(text[..at], brackets)
        and every bracket in brackets[added..] { bracket.at > at }
    }

    prove if is_in_order(brackets) {
      is_due = added < brackets.size and brackets[added].at == at + 1
      brackets.filter(bracket => bracket.at == at + 1)
        == if is_due { [brackets[added]] } else { [] }
    }

    if advance(progress, byte) == :label {
      push_bracket(edit output, [])
      progress = :nothing
    }

    output.push(byte)
    progress = advance(progress, byte)
    if brackets.get(added) is some(bracket) and bracket.at == at + 1 {
      push_bracket(edit output, bracket.label)
      progress = :nothing
      added += 1
    }
  }

  if added < brackets.size { panic("a bracket is out of order, or outside the text") }
  output
}
