// The second output: every phrase in date order, with the sentence that it's in.
import printf
import ./brackets
import ./conventions { Conventions }
import ./notes { Finding }
import ./readings { Resolution }

pub data Entry { resolution: Resolution, source: Text }

// The text may have been annotated already.
pub fn entries(name: Str, annotated: [u8], conventions: Conventions) -> List<Entry> {
  text = brackets.remove(annotated)
  var all = List<Entry>(), line = 1, counted = 0
  for finding in notes.scan(text, conventions) {
    line += text[counted..finding.phrase.start].count(byte => byte == '\n')
    counted = finding.phrase.start
    source = printf.replace_control_chars("{name}:{line}: {quote(text, finding)}")
    all.push(Entry { resolution: finding.resolution, source })
  }

  all
}

// The sentence on one line, with the phrase picked out.
fn quote(text: [u8], finding: Finding) -> Text {
  before = text[finding.sentence.start..finding.phrase.start]
  phrase = text[finding.phrase.start..finding.phrase.end]
  after = text[finding.phrase.end..finding.sentence.end]
  concat([before, "«", phrase, "»", after]).utf8_lossy().words().list().join(" ")
}

// A phrase goes by its earliest reading, and those with no date come last.
fn position(entry: Entry) -> (Int, Int) {
  match entry.resolution {
    :dated(readings, _) => (readings[0].days.first, readings[0].days.last)
    :failed(_) => (Int.max_value(), 0)
  }
}

fn in_date_order(all: [Entry]) -> List<Entry> {
  claim is_permutation(result, all)
  claim every i in 1..result.size { position(result[i - 1]) <= position(result[i]) }

  all.sorted_by(position)
}

pub fn report(all: [Entry]) -> Text {
  var output = ""
  for entry in in_date_order(all) {
    mark = if entry.resolution.is_doubtful() { "?" } else { " " }
    output.add("{mark} {entry.resolution.label()}\n    {entry.source}\n")
  }

  output
}
