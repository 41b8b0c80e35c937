import ./tokens

// Whether the mark starts an item, could be a bullet, and is a dash or a star.
fn verdicts(mark: Str) -> (Bool, Bool, Bool) {
  line = "{mark} pay"
  token = tokens.split(line, 0)[0]
  (starts_item(line), could_be_bullet(token), is_dash_or_star(token))
}

test "each test has its own set of marks" {
  expect verdicts(each("-", "*", " \t-")) == (true, true, true)
  expect verdicts(each("+", ">")) == (true, true, false)
  expect verdicts(each("–", "—", "--")) == (false, true, true)
  expect verdicts(each("•", "|", ">>")) == (false, true, false)
  expect verdicts(each("#", "1.", "[ ]")) == (false, false, false)
}
