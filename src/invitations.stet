// The codes that let people into a game. They're short enough to copy from a projector.

// This leaves out 0, 1, I and O, which are easily mistaken for each other.
const alphabet = "23456789ABCDEFGHJKLMNPQRSTUVWXYZ"

pub fn new_code() -> Text {
  var code = ""
  for _ in 0..10 { code.push_char(Char(alphabet[Random.below(alphabet.size)])) }
  tidy(code)
}

// Writes a code as it's saved, whatever case, spaces and punctuation it was typed with.
pub fn tidy(typed: Str) -> Text {
  plain = typed.upper_ascii().bytes.filter(it => it is 'A'..='Z' | '0'..='9').utf8_lossy()
  front = plain.first_bytes(5)
  "{front}-{plain.strip_prefix(front) else ""}"
}

expect tidy("k7qmd 2x9dh") == "K7QMD-2X9DH" and tidy("K7QMD-2X9DH") == "K7QMD-2X9DH"
