const fillers: List<Text> = ["", " ", "-", "\t", "\n", "\u{a0}", "\u{200b}", "\u{3000}", "–", "."]

type Filler = Int where 0 <= it < 10

test "a code reads the same whatever is between its letters, but not with one more" (
  gaps: [Filler; 11],
  is_lower: Bool,
) {
  code = new_code()
  var typed = copy fillers[gaps[10]]
  for at, letter in code.replace("-", "").bytes { typed.add("{Char(letter)}{fillers[gaps[at]]}") }
  if is_lower { typed = typed.lower_ascii() }
  expect tidy(typed) == code
  expect tidy("{typed}7") != code
}
