fn bracket(at: Int, label: Str) -> Bracket { Bracket { at, label: copy label.bytes } }

test "brackets go after their bytes" {
  expect add("today, or not", [bracket(5, " a"), bracket(13, " b")])
    == "today [= a], or not [= b]".bytes
}

test "the writer's own brackets are kept" {
  expect add("- [x] a [link](b)", []) == "- [x] a [link](b)".bytes
  expect add("a [= b]", []) == "a [ [=]= b]".bytes
  expect remove("a [ [=]= b]") == "a [= b]".bytes
}

test "a bracket that isn't closed on its line isn't removed" {
  expect remove("a [= b\nc] d [= e") == "a [= b\nc] d [= e".bytes
}

table Piece | byte: u8 {
  space     | ' '
  open      | '['
  equals    | '='
  close     | ']'
  newline   | '\n'
  not_utf8  | 0xff
}

test "text that's full of bracket parts comes back" (pieces: List<(Piece, Bool)>) {
  text = pieces.map(((piece, _)) => piece.byte)
  var brackets = List<Bracket>()
  for at, (_, has_bracket) in pieces {
    if has_bracket { brackets.push(bracket(at + 1, " [= x")) }
  }

  expect remove(add(text, brackets)) == text
}
