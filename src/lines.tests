fn code_lines(text: [u8]) -> List<Int> {
  split(text).filter(line => line.is_code).map(line => line.number)
}

test "a line knows its number and where it starts" {
  expect split("ab\r\n\nc\n").map(line => (line.number, line.start, line.bytes.size))
    == [(1, 0, 3), (2, 4, 0), (3, 5, 1), (4, 7, 0)]
}

test "a code block includes its lines of backticks, and has to be closed" {
  expect code_lines("\u{feff}```sh\n\n```\na\n```\n```\n```\nb") == [1, 2, 3, 5, 6]
  expect code_lines("{each(" ```", "``", "~~~")}\na\n```") == []
}
