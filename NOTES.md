# Notes

## Rules that must always hold
1. The transfers and gaps are just the semicolons and periods between owners. None is lost, added or
   swapped, whether by punctuation inside a name, a place or a note, or by a footnote mark. The only
   exceptions are those under "Limits that can mislead" in README.md, which the owner has accepted.
2. A timeline that's written as prose and read back comes out the same. So an uncertain date stays
   uncertain, a certain one stays certain, and prose gives the same `custody` rows, but for
   `record`, after going through `parse` and `write`.
3. Text that breaks the convention gets an error that points to the spot, and is never guessed at.
4. If any input has a mistake, nothing is printed as a result, so half a record is never taken for
   all of it.
5. A record is `clear` only if, however its vague dates are read, one owner who isn't in doubt had
   the work for the whole span.
6. Widening the span never loses a finding.
7. Stretching a finding to an approximate or doubted date never narrows its years.

## Other rules
These are the ones that SPEC.md, README.md and CONVENTION.md don't give.
- `parse` and `write` print the records of several files as one list, in order, with nothing to say
  which file each came from.
- Prose with no paragraphs gives `[]`, and `[]` gives no prose. An empty file isn't valid JSON.
- An extra field after a valid one in `when` is reported at the opening brace of `when`.
- A file that can't be read is reported in place of any mistakes before it.
- An error's column counts characters, from 1. Its column and its excerpt are those of the file as
  it's written, footnote marks included. A missing last period is pointed to after any last marks.
- A paragraph's one reported mistake is a control character if it has any, or else its first
  misplaced footnote mark or list of marks, even if another mistake comes earlier. Marks aren't
  looked for after quotes or a note that's unclosed or wrongly escaped.
- Words such as "possibly" and "sold to" stay in the name. Only `custody` gives any of them a meaning.
- "after 1901" and "before 1901" both take in 1901 itself, so `after 1901 until before 1901` is
  accepted.
- `custody` finds "possibly" and "probably" anywhere in a name, even inside a longer word.
- FROM and TO are written as years are in prose, with no sign or leading zero.
- `custody` prints its header even if there are no records.
- In `record`, a tab, a line break or any other control character in a file's name is written as
  `\xhh`, so that a row is always one line of six fields.
