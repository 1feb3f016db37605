// The ways in which prose can break the convention.

// `at` is a byte offset into the paragraph.
pub data Mistake { at: Size, problem: Problem }

pub table Problem   | message: Str {
  unclosed_quote    | "this quotation mark is never closed"
  unclosed_note     | "this parenthesis is never closed"
  bad_escape        | `a backslash can only come before \ or ", or in a note before \, ( or )`
  empty_quote       | "there's nothing between these quotation marks"
  empty_note        | "this note is empty"
  control_character | "a control character isn't allowed"
}
