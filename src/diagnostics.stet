// Error messages that point to a spot in a file.
import scan
import unicode

// `at` is a byte offset into the file's text.
pub data Diagnostic { at: Size, message: Text }

// A paragraph is often one long line, so only this many characters are shown on each side.
const context = 40

fn printable(chars: [Char]) -> Text {
  var text = ""
  for c in chars {
    text.push_char(if c == '\t' { ' ' } else if c.is_unsafe_to_print() { '�' } else { c })
  }

  text
}

// Returns the part of a line that's around `at`, and below it a caret.
fn excerpt(text: Str, at: Size) -> Text {
  start = if text[..at].find_last('\n') is some(newline) { newline + 1 } else { 0 }
  before = text[start..at].char_list()
  after = text[at..].cut('\n').0.trim_suffix("\r").char_list()

  left = (if before.size > context { "..." } else { "" }) + printable(before.last_items(context))
  right = printable(after.first_items(context)) + (if after.size > context { "..." } else { "" })
  "  {left}{right}\n  {" ".repeat(unicode.display_width(left))}^"
}

pub fn render(file_name: Str, text: Str, diagnostics: [Diagnostic]) -> List<Text> {
  lines = scan.LineIndex.new(text)
  diagnostics.map(diagnostic => {
    spot = lines.position(diagnostic.at)
    "{file_name}:{spot.line}:{spot.column}: {diagnostic.message}\n{excerpt(text, diagnostic.at)}"
  })
}

fn rendered(text: Str, at: Size) -> Text {
  render("f", text, [Diagnostic { at, message: "no" }])[0]
}

test "the caret is under the spot, however wide the characters before it are" {
  expect rendered("one\r\né\t王x y\r\nthree", 11) == "f:2:4: no\n  é 王x y\n      ^"
  expect rendered("ab", 2) == "f:1:3: no\n  ab\n    ^"
  expect rendered("a\u{1b}[2J", 1) == "f:1:2: no\n  a�[2J\n   ^"
}

test "a long line is cut down to what's near the spot" {
  expect rendered("a".repeat(100) + "b".repeat(100), 100)
    == "f:1:101: no\n  ...{"a".repeat(40)}{"b".repeat(40)}...\n{" ".repeat(45)}^"
}
