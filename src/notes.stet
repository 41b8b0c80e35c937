// Goes through a file of notes, and resolves each phrase from the date of the note that it's in.
import ./bullets
import ./checklists { Checklist }
import ./conventions { Choice, Conventions }
import ./grammar { Found }
import ./headings { Heading, Outline }
import ./lines
import ./phrases { Phrase }
import ./readings { Resolution, Role }
import ./sentences { Extent, Tense }
import ./starting_points { Unread }
import ./tokens { Token }
import ./wrapping

part note_rules

// The extents count bytes of the text.
pub type Finding {
  pub readonly phrase: Extent,
  pub readonly sentence: Extent,
  pub readonly resolution: Resolution,
  pub readonly is_full_date: Bool,  // such as "20 January 2027"
  basis: ProofOnly<Basis>,
}
  claim @basis.choices.size > 0
  claim @resolution == readings.resolve(@basis.phrase, @basis.role, @basis.written, @basis.choices)

// What a finding was worked out from.
data Basis { phrase: Phrase, role: Role, written: Phrase?, tense: Tense, choices: List<Choice> }

type Scanner {
  choices: List<List<Choice>>,  // for each Tense
  heading: Heading? = none,     // that of the current note
  passage: List<Token> = [],    // the latest lines, while a phrase may still run on from them
  last_line_size: Int = 0,      // in bytes
  // These outlast their passage, since a line can break anywhere in "48 hours prior to Friday".
  unread: Unread = Unread.new(),
  findings: List<Finding> = [],
}

pub data Scan {
  // They're in the order of the text. A heading's own date is only among them if it's doubtful.
  findings: List<Finding>,
  checklist: Checklist,
}

// Since this uses no port, the findings can't depend on the day on which it runs.
pub fn scan(text: [u8], conventions: Conventions) -> Scan uses nothing {
  // Each phrase is counted from the latest heading above it, whichever lines are headings.
  claim every finding in result.findings {
    finding.basis.written == date_above(headings_read(), finding.phrase.start)
  }

  // It's read in every way that the user allows, and in no other.
  claim every finding in result.findings {
    finding.basis.tense.allows_just(finding.basis.choices, conventions)
  }

  // No words are in two findings.
  claim every later, finding in result.findings {
    every earlier in 0..later { result.findings[earlier].phrase.end <= finding.phrase.start }
  }

  // A line is read as part of a list just if it has an item's form or is in a task, and then it
  // begins no note.
  spec tasks = checklists.find(lines.split(text))
  claim identical(result.checklist, tasks)
  claim before Outline.read(_, _, words, is_in_list, _) {
    last tokens.split(line, at) returned own
      and words == own
      and is_in_list == (checklists.has_item_form(line) or is_in_task(at, text, tasks))
  }

  all = lines.split(text)
  checklist = checklists.find(all)
  var scanner = Scanner { choices: Tense.all.map(tense => tense.choices(conventions)) }
  var outline = Outline.new()
  spec var offset = 0  // where the next line starts
  for at, line in all {
    invariant if at < all.size { offset == all[at].start }
    invariant every tense in Tense.all {
      scanner.choices.size == 3 and tense.allows_just(scanner.choices[Int(tense)], conventions)
    }

    invariant every finding in scanner.findings {
      finding.basis.tense.allows_just(finding.basis.choices, conventions)
    }

    invariant scanner.heading == headings_read().last()
    invariant every finding in scanner.findings {
      finding.phrase.start < offset
        and finding.basis.written == date_above(headings_read(), finding.phrase.start)
    }

    // No word that's still to be read is above the current heading.
    invariant every token in scanner.passage {
      token.start < offset and (scanner.heading?.start else token.start) <= token.start
    }

    invariant (scanner.heading?.start else offset) <= offset

    invariant come_in_turn(scanner.findings, scanner.passage, offset)
    invariant scanner.passage.is_empty() or not scanner.is_in_heading(offset)

    spec offset = line.start + line.bytes.size + 1
    words = tokens.split(line.bytes, line.start)
    if not scanner.is_in_heading(line.start)
        and outline.read(line, words, checklist.is_in_list(line), all[at + 1..]) is some(heading) {
      scanner.end_passage()
      scanner.heading = heading
    }

    prove come_in_turn(scanner.findings, scanner.passage, line.start)
    if scanner.is_in_heading(line.start) and scanner.heading is some(heading) {
      scanner.add_heading_line(headings.with_date_apart(words, heading.date_at))
    } else {
      scanner.add_line(bullets.without_quotation_marks(words), line.bytes.size)
    }
  }

  scanner.end_passage()
  prove are_apart(scanner.findings, offset)
  prove every finding in scanner.findings {
    finding.basis.tense.allows_just(finding.basis.choices, conventions)
  }

  Scan { findings: scanner.findings, checklist }
}

// No phrase or length runs on from a heading.
fn Scanner.add_heading_line(edit self, words: [Token]) {
  @add_findings(words)
  @unread.clear()
}

// Joins a line of `size` bytes to the passage, or begins a new passage with it.
fn Scanner.add_line(edit self, words: [Token], size: Int) {
  claim @has_read(old @passage, old self)
  claim every token in @passage { (old @passage).has(token) or words.has(token) }
  claim every start: Int, end: Int {
    if start <= end
        and come_in_turn(old @findings, old @passage, start)
        and tokens.are_in_order(words, start, end) {
      come_in_turn(@findings, @passage, end)
    }
  }

  if not wrapping.runs_on(@passage, @last_line_size, words) { @end_passage() }
  if starting_points.breaks_off(words) { @unread.clear() }
  @passage.extend(words)
  @last_line_size = size
}

// A heading goes on as far as the line that has its date.
fn Scanner.is_in_heading(self, line_start: Int) -> Bool {
  @heading is some(heading) and line_start <= heading.date_at
}

fn Scanner.end_passage(edit self) {
  claim every end: Int {
    if come_in_turn(old @findings, old @passage, end) { are_apart(@findings, end) }
  }

  claim @has_read(old @passage, old self) and @passage.is_empty()

  if @passage.is_empty() { return }
  passage = replace(edit @passage, [])
  @add_findings(passage)
  if passage.first()?.text is some("#") { @unread.clear() }
}

fn Scanner.add_findings(edit self, passage: [Token]) {
  claim @has_read(passage, old self) and @passage == old @passage

  // Each phrase becomes a finding, unless it's the heading's date, and nothing else does.
  spec all_found = grammar.find(passage)
  spec had = old @findings.size
  claim every found in all_found { @has_taken(found, passage, had) }
  claim every finding in @findings[had..] {
    any found in all_found { finding.is_of(found, passage) }
  }

  claim every end: Int {
    if come_in_turn(old @findings, passage, end) { are_apart(@findings, end) }
  }

  written = @heading?.date
  var read_to = 0
  for at, found in grammar.find(passage) {
    // The loop only adds findings, each under the current heading.
    invariant @has_read(passage, old self) and @passage == old @passage
    invariant every later in had..@findings.size {
      any done in all_found[..at] { @findings[later].is_of(done, passage) }
    }

    @unread.add(passage[read_to..found.start])
    role = starting_points.role(@unread, found)
    @unread.clear()
    read_to = found.end

    extent = Extent { start: found.start, end: found.end }
    sentence = sentences.around(passage, extent)
    tense = sentences.tense(passage, sentence, extent)
    choices = @choices[Int(tense)]
    is_heading = @heading?.date_at == passage[found.start].start
    resolution = if is_heading {
      readings.resolve(found.phrase, role, none, choices)
    } else {
      readings.resolve(found.phrase, role, written, choices)
    }

    spec used = if is_heading { none } else { written }
    if is_heading and not resolution.is_doubtful() { continue }
    @findings.push(Finding {
      phrase: bytes_of(passage, extent),
      sentence: bytes_of(passage, sentence),
      resolution,
      is_full_date: found.is_full_date,
      basis: proof_only(Basis { phrase: found.phrase, role, written: used, tense, choices }),
    })
  }

  @unread.add(passage[read_to..])
}

fn bytes_of(passage: [Token], extent: Extent) -> Extent {
  Extent { start: passage[extent.start].start, end: passage[extent.end - 1].end }
}
