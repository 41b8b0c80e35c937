// The first output: the notes, with a bracket after each phrase.
import ./brackets { Bracket }
import ./conventions { Conventions }
import ./notes

pub fn annotate(text: [u8], conventions: Conventions) -> List<u8> {
  claim brackets.without_brackets(result) == text

  added = notes.scan(text, conventions).map(finding => {
    Bracket { at: finding.phrase.end, label: concat([" ", finding.resolution.label()]) }
  })

  brackets.add(text, added)
}
