# Notes

## Open questions about the spec
- **Should every gap after an unquoted word be refused?** By spelling alone, "Carl Joh. Hansen" is
  the same as "Ann Lee. Hansen". So an unlisted abbreviation can still invent a gap with no error,
  as it does there and in "sold to Cav. Rossi" and "Mass. General Hospital". It also loses its
  period at the end of a record ("Boston, Mass."). Longer word lists would make that rarer. The only
  cure is to ask for quotes even in "Ann Lee. Bob Ray."
- **Should a name with an initial or a title in the middle need quotes?** It doesn't, so "John D.
  Rockefeller" is one owner, but so are "Madame B. Ann Lee", "Dr. Sen. Bob Ray" and "Government of
  the U.S. Bob Ray", whose gaps are hidden with no error.
- **Should single quotation marks be refused?** They count as apostrophes and protect nothing, so
  `'Lee; Ray'` is two owners.
- **Should dates that run backward from one owner to the next be refused?** They're accepted, since
  sources disagree, and the order of the text is the record. Only one owner's own dates are compared.
- **Do "after 1901" and "before 1901" leave out 1901 itself?** They're taken not to, so
  `after 1901 until 1901` and even `after 1901 until before 1901` are accepted. Only dates whose
  spans don't overlap can run backward.
- **Does "1901 (?)" make a date uncertain?** No, only `1901?` does. The note is kept as a note.
- **What does a date on its own mean?** It's taken as when the owner acquired the work.
- **Does the last period mean a gap?** It's taken as the end of the record, and nothing more.

## Rules that must always hold
1. Punctuation inside a name, a place or a note never becomes a transfer or a gap.
2. Every semicolon between owners is a direct transfer, and every period between them a possible
   gap. None is lost, added or swapped.
3. A timeline that's written as prose and read back comes out the same.
4. An uncertain date stays uncertain, and a certain one stays certain.
5. Text that breaks the convention gets an error that points to the spot, and is never guessed at.
6. If any input has a mistake, nothing is printed as a result, so half a record is never taken for
   all of it.

## Other rules
CONVENTION.md is the full statement of the prose and of the timeline format.
- The records of several files are printed as one list, in order, with nothing to say which file
  each came from.
- Prose with no paragraphs gives `[]`, and `[]` gives no prose. An empty file isn't valid JSON.
- A file that can't be read stops the run, and is reported in place of any mistakes before it.
- An error's column counts characters, from 1.
- Words such as "possibly" and "sold to" have no special meaning, and stay in the name.
