// The terms in which notes.stet claims which note a phrase is in, and that it's found just once.
part of notes

// The date of the latest heading that starts at or above byte `at`. A heading's own date has none.
spec fn date_above(headings: [Heading], at: Int) -> Phrase? {
  latest = headings.last() else return none
  if latest.start > at { return date_above(headings[..headings.size - 1], at) }
  if latest.date_at == at { none } else { latest.date }
}

// The headings that have been recognized so far, from the top of the file.
spec fn headings_read() -> [Heading] {
  Outline.read.calls.filter_map(call => call.result else none)
}

// Whether the findings' phrases follow each other with no overlap, and are over by byte `end`.
spec fn are_apart(findings: [Finding], end: Int) -> Bool {
  every later, finding in findings {
    finding.phrase.end <= end
      and every earlier in 0..later { findings[earlier].phrase.end <= finding.phrase.start }
  }
}

// Whether a finding is of this phrase, from its first token's first byte to its last one's last.
spec fn Finding.is_of(self, found: Found, passage: [Token]) -> Bool {
  @basis.phrase == found.phrase
    and @is_full_date == found.is_full_date
    and (found.uncounted is none or @basis.role == :starting_point)
    and passage.get(found.start)?.start == @phrase.start
    and passage.get(found.end - 1)?.end == @phrase.end
}

// Whether all that happened was that phrases in `passage` were found, under the current heading.
spec fn Scanner.has_read(self, passage: [Token], before: Scanner) -> Bool {
  @choices == before.choices
    and @heading == before.heading
    and before.findings.size <= @findings.size
    and identical(@findings[..before.findings.size], before.findings[..])
    and every finding in @findings[before.findings.size..] {
      at = finding.phrase.start
      passage.any(token => token.start == at)
        and finding.basis.written == (if @heading?.date_at == at { none } else { @heading?.date })
        and @choices.get(Int(finding.basis.tense)) == finding.basis.choices
    }
}

// Whether the findings and then the passage are in the order of the text, and over by byte `end`.
spec fn come_in_turn(findings: [Finding], passage: [Token], end: Int) -> Bool {
  start = passage.first()?.start else end
  are_apart(findings, start) and tokens.are_in_order(passage, start, end)
}

// Whether a phrase is among the findings after the first `had`, or is the heading's date.
spec fn Scanner.has_taken(self, found: Found, passage: [Token], had: Int) -> Bool {
  @heading?.date_at == passage.get(found.start)?.start
    or any at, finding in @findings { at >= had and finding.is_of(found, passage) }
}

// Whether the line that starts at byte `at` is one of a task's.
spec fn is_in_task(at: Int, text: [u8], checklist: Checklist) -> Bool {
  0 <= at <= text.size and checklist.innermost.get(lines.line_ends(text[..at])) is some(some(_))
}
