fn content_of(enclosure: Enclosure, source: Str) -> Text {
  enclosure.read(source, 0).0.utf8_lossy()
}

fn enclosed(enclosure: Enclosure, content: Str) -> Text { enclosure.write(content).utf8_lossy() }

test "punctuation inside an enclosure is content" {
  expect content_of(:quotes, `"A. (b; c"; "D".`) == "A. (b; c"
  expect content_of(:parentheses, `(lot 4; 12" (sic). Sold); D.`) == `lot 4; 12" (sic). Sold`
  expect Enclosure.parentheses.read("Ann (a); Bob.", 4).1 == 7
}

test "only what has to be escaped is" {
  expect enclosed(:quotes, `Ann "Nan" (a\b`) == `"Ann \"Nan\" (a\\b"`
  expect enclosed(:parentheses, `a (b (c)) "d"`) == `(a (b (c)) "d")`
  expect enclosed(:parentheses, `1) a (b`) == `(1\) a \(b)`
}

test "a mistake points to its opening delimiter or its backslash" {
  expect content_of(:quotes, `"Ann\"`) fails Mistake { at: 0, problem: :unclosed_quote }
  expect content_of(:quotes, `"Ann\`) fails Mistake { at: 0, problem: :unclosed_quote }
  expect content_of(:parentheses, "(a (b)") fails Mistake { at: 0, problem: :unclosed_note }
  expect content_of(:quotes, `"a\(b"`) fails Mistake { at: 2, problem: :bad_escape }
  expect content_of(:parentheses, `(a\n)`) fails Mistake { at: 2, problem: :bad_escape }
}

table Piece | byte: u8 {
  letter    | 'a'
  quote     | '"'
  open      | '('
  close     | ')'
  escape    | '\\'
}

test "content reads back, whatever follows it" (
  enclosure: Enclosure,
  pieces: List<Piece>,
  later: List<Piece>,
) {
  content = pieces.map(piece => piece.byte)
  written = enclosure.write(content)
  expect enclosure.read(written + later.map(piece => piece.byte), 0) == (content, written.size)
}
