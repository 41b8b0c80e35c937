// Finds a file's code blocks. One runs from a line that starts with three backticks to the next
// such line, if there is one.
import ./sentences { Extent }

pub type CodeBlocks { extents: List<Extent> }  // They count bytes, and are in the text's order.

pub fn find(text: [u8]) -> CodeBlocks {
  var extents = List<Extent>(), opened_at: Int? = none, offset = 0
  for line in text.split('\n') {
    if line.starts_with("```") or line.starts_with("\u{feff}```") {
      if opened_at.take() is some(start) {
        extents.push(Extent { start, end: offset + line.size })
      } else {
        opened_at = offset
      }
    }

    offset += line.size + 1
  }

  CodeBlocks { extents }
}

// Whether this byte is in a block, which includes its lines of backticks.
pub fn CodeBlocks.has(self, at: Int) -> Bool {
  @extents.get(@extents.partition_point(block => block.end <= at)) is some(block)
    and block.start <= at
}
