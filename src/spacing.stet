// White space in prose, where any run of it counts as one space.
import scan { Scanner }

pub const blank = ascii_set(" \t\r\n")

// Skips white space, and returns true if there was any.
pub fn skip(edit scanner: Scanner) -> Bool { not scanner.eat_while(blank).is_empty() }

// Consumes `word` and the white space after it, but only if there is some.
pub fn eat_word(edit scanner: Scanner, word: Str) -> Bool {
  var ahead = scanner
  if not ahead.eat(word) or not skip(edit ahead) { return false }
  scanner = ahead
  true
}

// Returns a scanner that's past any white space, to look ahead with.
pub fn past(scanner: Scanner) -> Scanner {
  var ahead = scanner
  ahead.skip_while(blank)
  ahead
}

// Consumes a comma and the white space around it, but only if there is one.
pub fn eat_comma(edit scanner: Scanner) -> Bool {
  var ahead = past(scanner)
  if not ahead.eat(",") { return false }
  scanner = past(ahead)
  true
}
