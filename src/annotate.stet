// The first output: the notes, with a bracket after each phrase.
import ./brackets { Bracket }
import ./conventions { Conventions }
import ./notes

pub fn annotate(text: [u8], conventions: Conventions) -> List<u8> {
  claim brackets.without_brackets(result) == text

  // Each finding has its own label straight after its last byte, and there are no other brackets.
  spec findings = notes.scan(text, conventions).findings
  claim any added: List<Bracket> {
    result == brackets.with_brackets(text, added)
      and added.size == findings.size
      and every at, finding in findings {
        0 < finding.phrase.end <= text.size
          and added[at].at == finding.phrase.end
          and added[at].label == " " + finding.resolution.wording()
      }
  }

  added = notes.scan(text, conventions).findings.map(finding => {
    Bracket { at: finding.phrase.end, label: concat([" ", finding.resolution.label()]) }
  })

  brackets.add(text, added)
}
