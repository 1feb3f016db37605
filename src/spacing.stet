// White space in prose, where any run of it counts as one space.
import scan { Scanner }

pub const blank = ascii_set(" \t\r\n")

pub spec fn is_blank_next(rest: [u8]) -> Bool {
  rest.size > 0 and rest[0] is ' ' | '\t' | '\r' | '\n'
}

// What's left of `rest` after the white space that it begins with.
pub spec fn after_blanks(rest: [u8]) -> [u8] {
  claim has_moved_on(rest, result) and not is_blank_next(result)

  if is_blank_next(rest) { after_blanks(rest[1..]) } else { rest }
}

// Whether `rest` is what's left after consuming some of `earlier`.
pub spec fn has_moved_on(earlier: [u8], rest: [u8]) -> Bool {
  rest.size <= earlier.size and rest == earlier[earlier.size - rest.size..]
}

// Skips white space, and returns true if there was any.
pub fn skip(edit scanner: Scanner) -> Bool {
  claim result == is_blank_next(old scanner.rest) and scanner.rest == after_blanks(old scanner.rest)

  not scanner.eat_while(blank).is_empty()
}

// Consumes `word` and the white space after it, but only if there is some.
pub fn eat_word(edit scanner: Scanner, word: Str) -> Bool {
  claim scanner.text == (old scanner).text
  spec rest = old scanner.rest.bytes
  claim result == (rest.starts_with(word) and is_blank_next(rest[word.size..]))
  claim scanner.rest == if result { after_blanks(rest[word.size..]) } else { rest }

  var ahead = scanner
  if not ahead.eat(word) or not skip(edit ahead) { return false }
  scanner = ahead
  true
}

// Returns a scanner that's past any white space, to look ahead with.
pub fn past(scanner: Scanner) -> Scanner {
  claim result.rest == after_blanks(scanner.rest)

  var ahead = scanner
  ahead.skip_while(blank)
  ahead
}

// Consumes a comma and the white space around it, but only if there is one.
pub fn eat_comma(edit scanner: Scanner) -> Bool {
  spec next = after_blanks(old scanner.rest)
  claim result == next.starts_with(",")
  claim if result {
    scanner.rest == after_blanks(next[1..])
  } else {
    scanner.rest == old scanner.rest
  }

  var ahead = past(scanner)
  if not ahead.eat(",") { return false }
  scanner = past(ahead)
  true
}
