// The second output: every phrase in date order, with the sentence that it's in.
import printf
import ./brackets
import ./conventions { Conventions }
import ./notes { Finding }
import ./readings { Resolution }

pub data Entry { resolution: Resolution, line: Int, source: Text }

// The text may have been annotated already.
pub fn entries(name: Str, annotated: [u8], conventions: Conventions) -> List<Entry> {
  spec plain = brackets.remove(annotated)
  claim result == entries_of(name, plain, notes.scan(plain, conventions).findings)

  text = brackets.remove(annotated)
  entries_of(name, text, notes.scan(text, conventions).findings)
}

pub fn entries_of(name: Str, text: [u8], findings: [Finding]) -> List<Entry> {
  // Each finding has one entry, with its own resolution, line number and sentence.
  claim result.size == findings.size
  claim every at, finding in findings {
    result[at].resolution == finding.resolution
      and result[at].line == line_at(text, finding.phrase.start)
      and result[at].source == source(name, result[at].line, quote(text, finding))
  }

  var all = List<Entry>(), line = 1, counted = 0
  for at, finding in findings {
    invariant 0 <= counted <= text.size and line == line_at(text, counted) and all.size == at
    invariant every done in 0..at { all[done].resolution == findings[done].resolution }
    invariant every done in 0..at {
      all[done].line == line_at(text, findings[done].phrase.start)
        and all[done].source == source(name, all[done].line, quote(text, findings[done]))
    }

    line += text[counted..finding.phrase.start].count(byte => byte == '\n')
    counted = finding.phrase.start
    all.push(Entry {
      resolution: finding.resolution,
      line,
      source: source(name, line, quote(text, finding)),
    })
  }

  all
}

spec fn line_at(text: [u8], at: Int) -> Int {
  opaque

  claim 1 <= result <= text.size + 1

  1 + text.first_items(max(at, 0)).count(byte => byte == '\n')
}

// Where some words are from, and then the words on one line.
pub fn source(name: Str, line: Int, words: [u8]) -> Text {
  // Nothing in a note can start a line of the list, or send codes to the terminal.
  claim every byte in result.bytes { byte >= ' ' }

  squeezed = words.utf8_lossy().words().list().join(" ")
  printf.replace_control_chars("{name}:{line}: {squeezed}")
}

// The sentence, with the phrase picked out.
fn quote(text: [u8], finding: Finding) -> List<u8> {
  before = text[finding.sentence.start..finding.phrase.start]
  phrase = text[finding.phrase.start..finding.phrase.end]
  after = text[finding.phrase.end..finding.sentence.end]
  concat([before, "«", phrase, "»", after])
}

// A phrase goes by its earliest reading, and those with no date come last.
fn position(entry: Entry) -> (Int, Int) {
  match entry.resolution {
    :dated(readings, _) => (readings[0].days.first, readings[0].days.last)
    :failed(_) => (Int.max_value(), 0)
  }
}

fn in_date_order(all: [Entry]) -> List<Entry> {
  claim is_permutation(result, all)
  claim every i in 1..result.size { position(result[i - 1]) <= position(result[i]) }

  // Nothing is listed below a phrase that starts later, or that has no date.
  claim every below in 0..result.size {
    every above in 0..below {
      if result[below].resolution is :dated(later, _) {
        result[above].resolution is :dated(earlier, _)
          and earlier[0].days.first <= later[0].days.first
      }
    }
  }

  all.sorted_by(position)
}

spec fn lines_of(entry: Entry) -> [u8] {
  mark = if entry.resolution.needs_mark() { "? " } else { "  " }
  mark + entry.resolution.wording() + "\n    " + entry.source + "\n"
}

pub fn report(all: [Entry]) -> Text {
  claim result == in_date_order(all).flat_map(lines_of)

  var output = ""
  for entry in in_date_order(all) {
    mark = if entry.resolution.is_doubtful() { "?" } else { " " }
    output.add("{mark} {entry.resolution.label()}\n    {entry.source}\n")
  }

  output
}
