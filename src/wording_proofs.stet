// Describes text by its bytes, which is how the readers and writers are proved.
part of wording

// Whether the UTF-8 of a control character begins at `at`.
pub spec fn is_control_at(text: [u8], at: Int) -> Bool {
  require 0 <= at < text.size

  text[at] < 0x20
    or text[at] == 0x7f
    or (text[at] == 0xc2 and at + 1 < text.size and 0x80 <= text[at + 1] <= 0x9f)
    or (text[at] == 0xe2
      and at + 2 < text.size
      and text[at + 1] == 0x80
      and text[at + 2] is 0xa8 | 0xa9)
}

// Text whose only control characters are white space.
pub spec fn is_prose(text: [u8]) -> Bool {
  every at in 0..text.size {
    not is_control_at(text, at) or text[at] is '\t' | '\r' | '\n'
  }
}

// Text with no control characters at all.
pub spec fn is_line(text: [u8]) -> Bool {
  every at in 0..text.size { not is_control_at(text, at) }
}

// What a Phrase has to be.
pub spec fn is_tidy_line(text: [u8]) -> Bool {
  text.size > 0 and is_line(text) and every at in 0..text.size {
    text[at] != ' ' or (0 < at < text.size - 1 and text[at + 1] != ' ')
  }
}

spec fn is_control_code(code: Int) -> Bool {
  code < 0x20 or 0x7f <= code <= 0x9f or code is 0x2028 | 0x2029
}

// Looking for control characters among the bytes finds the same ones as decoding them does.
proof fn controls_agree(text: [u8]) {
  require is_utf8(text)
  claim is_line(text) == every code in utf8_chars(text) { not is_control_code(code) }
  decreases text.size

  if text.size > 0 {
    width = utf8_width(text[0])
    controls_agree(text[width..])
  }
}

pub proof fn words_join(first: [u8], second: [u8]) {
  claim if is_tidy_line(first) and is_tidy_line(second) {
    is_tidy_line(first + " " + second) and is_tidy_line(first + ", " + second)
  }
}

// A line that doesn't begin in the middle of a character, so joining it to another can't make a
// control character.
pub spec fn is_piece(text: [u8]) -> Bool {
  opaque
  is_line(text) and not is_continuation_byte(text, 0)
}

pub proof fn pieces_join(first: [u8], second: [u8]) {
  about is_piece(first + second)
  claim if is_piece(first) and is_piece(second) { is_piece(first + second) }
}
