# Notes

## Open questions about the spec
- Should a list of marks inside a note be set aside whole? Only its marks are, so
  `Ann Lee, 1901 (probably[1],[2]).` leaves "probably,", raises no doubt, and can be `clear`. It
  can't be refused, since any note has to read back (rule 3).
- Should two signs between marks be refused too? Only one that stands alone is, so
  `Vienna.[1], & [2] Cy Dow` is still one place, and `;[1]--[3] Bob Ray` names "-- Bob Ray".

## Rules that must always hold
1. Punctuation inside a name, a place or a note never becomes a transfer or a gap.
2. Every semicolon between owners is a direct transfer, and every period between them a possible
   gap. None is lost, added or swapped. This rule and the first have one accepted limit: the names
   that README.md says need quotes, though the program can't ask for them.
3. A timeline that's written as prose and read back comes out the same.
4. An uncertain date stays uncertain, and a certain one stays certain.
5. Text that breaks the convention gets an error that points to the spot, and is never guessed at.
6. If any input has a mistake, nothing is printed as a result, so half a record is never taken for
   all of it.
7. A record is `clear` only if, however its vague dates are read, one owner who isn't in doubt had
   the work for the whole span.
8. Widening the span never loses a finding.
9. Prose gives the same `custody` rows, but for `record`, after going through `parse` and `write`.
10. A footnote mark never adds, hides or changes a transfer or a gap.
11. Prose without footnote marks is read just as it was before they were accepted, except that an
    unquoted part of a place can't begin with a lower-case letter.
12. Stretching a finding to an approximate or doubted date never narrows its years.

## Other rules
CONVENTION.md is the full statement of the prose and of the timeline format.
- `parse` and `write` print the records of several files as one list, in order, with nothing to say
  which file each came from.
- Prose with no paragraphs gives `[]`, and `[]` gives no prose. An empty file isn't valid JSON.
- An extra field after a valid one in `when` is reported at the opening brace of `when`.
- A file that can't be read stops the run, and is reported in place of any mistakes before it.
- An error's column counts characters, from 1. Its column and its excerpt are those of the file as
  it's written, footnote marks included. A missing last period is pointed to after any last marks.
- A paragraph's one reported mistake is a control character if it has any, or else its first
  misplaced footnote mark or list of marks, even if another mistake comes earlier. Marks aren't
  looked for after quotes or a note that's unclosed or wrongly escaped.
- Words such as "possibly" and "sold to" stay in the name. Only `custody` gives any of them a meaning.
- An unlisted abbreviation loses its period at the end of a record ("Boston, Mass.").
- Single quotation marks count as apostrophes and protect nothing, so `'Lee; Ray'` is two owners.
- Dates that run backward from one owner to the next aren't a mistake, since sources disagree.
  `custody` reports them as a `conflict`.
- "after 1901" and "before 1901" both take in 1901 itself, so `after 1901 until before 1901` is
  accepted.
- "1901 (?)" is a certain date with a note, and only `1901?` is an uncertain one. To `custody`, that
  note puts the owner in doubt.
- A date on its own is when the owner acquired the work.
- The last period ends the record, and isn't a gap.
- `custody` finds "possibly" and "probably" anywhere in a name, even inside a longer word.
- FROM and TO are written as years are in prose, with no sign or leading zero.
- `custody` prints its header even if there are no records.
- In `record`, a tab, a line break or any other control character in a file's name is written as
  `\xhh`, so that a row is always one line of six fields.
