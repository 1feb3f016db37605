# Reviews

## 2027-01-06, at 7a23781
One minor bug, in where an error points. No panic, stall or lost record was seen, and no wrong
timeline or row beyond the known limits that are listed below.

### Tried
- About 150 inputs by hand: footnote marks at each edge, abbreviations beside gaps, date limits,
  look-alike punctuation, odd white space, and faulty JSON.
- 60,000 drawn timelines with awkward names, through `write` and `parse`. All came back the same.
  With marks put in outside quotes and notes, the timelines and `custody` rows didn't change, and
  1,261 planted mistakes were each pointed to exactly.
- `custody` on 40,000 drawn records, against a model written from its ticket. Every row agreed.
- Files that are cut short, given twice, linked, oddly named or missing, a full disk, and the
  program piped into itself.
- 300,000 each of records, owners, marks, mistakes, initials and nested notes. None took 2 seconds.

### Bugs
1. **Minor: an extra field in `when` is blamed on the valid year before it.**

       $ echo '[{"owners":[{"name":"Ann Lee","acquired":{"when":{"year":1901,"uncertain":true}},"then":"end"}]}]' | tmp/main write
       <stdin>:1:58: "[0].owners[0].acquired.when.year": isn't valid

   The file is rightly refused, but the error should point to `"uncertain"` (column 63), or to `when`
   as a whole, since SPEC.md and rule 5 of NOTES.md ask for the spot. It points to `1901` and calls
   that invalid, so someone who put `uncertain` one brace too deep is sent to mend a good year.
   `{"year":1901,"month":"1901-03"}` gets the same error. With `uncertain` first, the spot is right.

### For the owner to decide
Each of these follows the written rules, but could mislead a researcher with no warning. The rows
are those of `custody 1933 1945`.

1. **A mark inside a note hides a doubt.** `Ann Lee, 1901 (probably[1]).` is `clear`, and so is
   `(?[1])`. With `(probably)[1]` it gets `start` and `doubt`. The ticket says that a mark means
   nothing. This is the open question in NOTES.md. Should `custody` ignore the mark, even if the
   note keeps it?
2. **A footnote's own text becomes an owner if it doesn't begin a line,** as when pasting has lost
   the line break. `Ann Lee, until 1901; Bob Ray.[1] [1] Letter from Cy Dow, 1950.` gets a `gap`
   from Bob Ray to "Letter from Cy Dow".
3. **A record can be `clear` though it names a year in the span.** The dates of an owner in doubt
   are ignored, so `Ann Lee, 1901-1950; Bob Ray (?), 1940.` is `clear`, with no `doubt` or
   `conflict`. So are `Ann Lee, 1901-1938?; Bob Ray, 1950.` and `Ann Lee, 1901 (confiscated in 1938).`
4. **A record that just stops is `clear`.** `Ann Lee, 1650.` says that she had the work throughout.
   `the artist, 1950.` is `clear` too.
5. **Names that need quotes, and lack them, still invent or hide a break.** The owner has accepted
   this limit. `Mrs. Fredk. Lee.`, `J. Alex. Lee, London.` and `The Ven. John Lee.` each get a gap,
   and `‘Lee; Ray’.` gets a transfer. `Ann Lee, until 1901; Madame B.[1] Bob Ray, until 1950.` is
   `clear`, for one owner called "Madame B. Bob Ray".
6. **Files joined by `cat` can merge two artworks.** With no blank line between them, the last
   record of one and the first of the next are read as one, with a gap. What `write` prints doesn't
   end in a blank line. Naming the files as arguments keeps them apart.
