// The marks that can start an item. Each test here has its own set, since a wrong guess costs each
// something different:
// - `starts_item` overrules every form of heading, so it only takes Markdown's own marks.
// - `could_be_bullet` only rules out a heading that has no mark of its own, so it takes more.
// - `is_dash_or_star` takes just the two usual bullets.
//
// The last two are given tokens, in which "—" is a hyphen or a dash that's not inside a word.
import ./tokens { Token }

pub const indentation = ascii_set(" \t")

// Whether a line starts as a Markdown bullet or quotation does, with a space after its mark.
pub fn starts_item(line: [u8]) -> Bool {
  line[line.skip(0, indentation)..] is ['-' | '*' | '+' | '>', ' ', ..]
}

// It needs no space after it, and may be a word processor's bullet or the edge of a table.
pub fn could_be_bullet(token: Token) -> Bool { token.text is "—" | "*" | "+" | "•" | "|" | ">" }

// These can come before the "Date:" below a title, and are left out when a sentence is quoted.
pub fn is_dash_or_star(token: Token) -> Bool { token.text is "—" | "*" }

pub fn is_numbered_item(line: [Token]) -> Bool {
  line is [number, mark, _, ..] and number.kind is :number(_) and mark.text is "." | ")"
}

// A quotation's marks are at the start of each of its lines, even in the middle of a phrase.
pub fn without_quotation_marks(line: [Token]) -> [Token] {
  line[line.find_where(token => token.text != ">") else line.size..]
}
