// The ways in which prose can break the convention.

// `at` is a byte offset into the paragraph.
pub data Mistake { at: Size, problem: Problem }

pub table Problem       | message: Str {
  unclosed_quote        | "this quotation mark is never closed"
  unclosed_note         | "this parenthesis is never closed"
  bad_escape            | `a backslash can only come before \ or ", or in a note before \, ( or )`
  empty_quote           | "there's nothing between these quotation marks"
  empty_note            | "this note is empty"
  control_character     | "a control character isn't allowed"
  expected_date         | "expected a date such as 1901, c. 1901, by March 1901 or 1920s; other wording goes in a note, and a name or place like this in quotes"
  bad_year              | "expected a year from 100 to 9999, written in full"
  no_such_day           | "that month has no such day"
  bad_decade            | "a decade begins with a year that ends in 0"
  bad_century           | "expected a century from the 1st to the 99th"
  backward_dates        | "this date is before the one on which the owner acquired the work"
  unclear_period        | `this period could be a gap or part of a name; put the whole name or place in quotes, with the period inside them only if it's part of it`
  stray_period          | "a period inside a word needs quotes around the name or place, and a gap needs a space after it"
  expected_name         | "expected an owner's name"
  expected_place        | "expected a place or a date"
  lower_case_place      | "an unquoted part of a place can't begin with a lower-case letter; wording goes in a note, and such a place in quotes"
  misplaced_suffix      | "this belongs to the name, so it has to come right after it, and inside any quotes"
  bare_digit            | "a date comes after a comma, and a name or place with digits in it needs quotes"
  bare_character        | "this character is only allowed inside straight quotes or a note"
  expected_terminator   | "expected a semicolon or a period to end this owner's entry, which is a name, a place and dates, in that order and with commas between them"
  partly_quoted         | "quotation marks have to go around a whole name or place"
  space_before_period   | "a period can't have a space before it"
  no_space_after_period | "a period between owners needs a space after it"
  no_last_period        | "a paragraph has to end with a period"
  footnote_begins_line  | "a footnote mark can't begin a line; leave out the footnote's own text, or move the mark to the end of the line before"
  footnote_runs_on      | "a footnote mark can't have a letter or a digit straight after it"
  footnote_list         | "this can't stand alone between footnote marks; put the marks side by side, as in [1][2]"
}
