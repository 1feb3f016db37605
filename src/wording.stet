// The text of a name, a place or a note, which holds only what prose can keep.
import scan
import ./spacing

part wording_proofs

// Control characters, and the separators of lines and paragraphs.
pub fn is_control(c: Char) -> Bool {
  c is '\u{0}'..='\u{1f}' | '\u{7f}'..='\u{9f}' | '\u{2028}' | '\u{2029}'
}

// Prose may be wrapped anywhere, so it can't keep any white space but single spaces.
fn is_phrase(text: Str) -> Bool {
  claim result == is_tidy_line(text)

  proof controls_agree(text)

  not text.is_empty()
    and not text.starts_with(" ")
    and not text.ends_with(" ")
    and not text.contains("  ")
    and not text.chars.any(c => is_control(c))
}

pub type Phrase = Text
  where is_phrase(it),
    "must be one line that isn't empty, with only single spaces between its words"

// Turns each run of white space into one space, and drops any at either end.
pub fn tidy(text: Str) -> Text {
  claim if is_tidy_line(text) { result == text }
  claim if is_prose(text) { result.is_empty() or is_tidy_line(result) }

  var scanner = spacing.past(scan.new(text)), tidied = ""
  while not scanner.is_at_end() {
    invariant not spacing.is_blank_next(scanner.rest)
    invariant if is_prose(text) {
      is_prose(scanner.rest) and (tidied.is_empty() or is_tidy_line(tidied))
    }

    invariant if is_tidy_line(text) {
      text.bytes
        == tidied.bytes
          + (if tidied.is_empty() or scanner.rest.is_empty() { "" } else { " " })
          + scanner.rest.bytes
    }

    word = scanner.eat_until_one_of(spacing.blank)
    proof words_join(tidied, word)
    if not tidied.is_empty() { tidied.add(" ") }
    tidied.add(word)
    _ = spacing.skip(edit scanner)
  }

  tidied
}
