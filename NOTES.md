# Notes

## Open questions about the spec
- **Can every abbreviation be recognized?** No: by spelling alone, "Mrs. Theo. Smith" is the same as
  "Mrs. Jones. Smith". The convention lists the abbreviations that it knows, refuses the periods
  that it has reason to doubt, and asks for quotes around any other name with a period in it. The
  only stricter choice is to refuse every gap after an unquoted word, even "Ann Lee. Bob Ray."
- **Should dates that run backward from one owner to the next be refused?** They're accepted, since
  sources disagree, and the order of the text is the record. Only one owner's own dates are compared.
- **Does "after 1901" leave out 1901 itself?** It's taken not to, so `after 1901 until 1901` is
  accepted. Only dates whose spans don't overlap can run backward.
- **What does a date on its own mean?** It's taken as when the owner acquired the work.
- **Does the last period mean a gap?** It's taken as the end of the record, and nothing more.

## Rules that must always hold
1. Punctuation inside a name, a place or a note never becomes a transfer or a gap.
2. Every semicolon between owners is a direct transfer, and every period between them a possible
   gap. None is lost, added or swapped.
3. A timeline that's written as prose and read back comes out the same.
4. An uncertain date stays uncertain, and a certain one stays certain.
5. Text that breaks the convention gets an error that points to the spot, and is never guessed at.
6. If any input has a mistake, nothing is printed as a result, so half a record is never taken for
   all of it.

## Other rules
CONVENTION.md is the full statement of the prose and of the timeline format.
- The records of several files are printed as one list, in order, with nothing to say which file
  each came from.
- Prose with no paragraphs gives `[]`, and `[]` gives no prose. An empty file isn't valid JSON.
- A file that can't be read stops the run, and is reported in place of any mistakes before it.
- An error's column counts characters, from 1.
- Words such as "possibly" and "sold to" have no special meaning, and stay in the name.
