// The first output: the notes, with a bracket after each phrase.
import ./brackets { Bracket }
import ./conventions { Conventions }
import ./notes { Finding }

pub fn annotate(text: [u8], conventions: Conventions, is_brief: Bool = false) -> List<u8> {
  claim brackets.without_brackets(result) == text

  // Each finding has its own label straight after its last byte, and there are no other brackets.
  // With `is_brief`, that leaves out just the full dates that aren't doubtful.
  spec findings = notes.scan(text, conventions).findings.filter(finding => {
    not is_brief or not finding.is_full_date or finding.resolution.needs_mark()
  })

  claim any added: List<Bracket> {
    result == brackets.with_brackets(text, added)
      and added.size == findings.size
      and every at, finding in findings {
        0 < finding.phrase.end <= text.size
          and added[at].at == finding.phrase.end
          and added[at].label == " " + finding.resolution.wording()
      }
  }

  var bracketed = notes.scan(text, conventions).findings
  if is_brief { bracketed.retain(finding => not is_plain_already(finding)) }
  added = bracketed.map(finding => {
    Bracket { at: finding.phrase.end, label: concat([" ", finding.resolution.label()]) }
  })

  brackets.add(text, added)
}

// Whether a bracket would only repeat the words. That of "3/4/2027" or "30 February 2027" says
// more.
fn is_plain_already(finding: Finding) -> Bool {
  finding.is_full_date and not finding.resolution.is_doubtful()
}
