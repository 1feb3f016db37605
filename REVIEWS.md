# Reviews

## 2027-01-06, at 7a23781
One minor bug, in where an error points. No panic, stall or lost record was seen, and no wrong
timeline or row beyond the known limits that are listed below.

### Tried
- About 150 inputs by hand: footnote marks at each edge, abbreviations beside gaps, date limits,
  look-alike punctuation, odd white space, and faulty JSON.
- 60,000 drawn timelines with awkward names, through `write` and `parse`. All came back the same.
  With marks put in outside quotes and notes, the timelines and `custody` rows didn't change, and
  1,261 planted mistakes were each pointed to exactly.
- `custody` on 40,000 drawn records, against a model written from its ticket. Every row agreed.
- Files that are cut short, given twice, linked, oddly named or missing, a full disk, and the
  program piped into itself.
- 300,000 each of records, owners, marks, mistakes, initials and nested notes. None took 2 seconds.

### Bugs
1. **Minor: an extra field in `when` is blamed on the valid year before it.**

       $ echo '[{"owners":[{"name":"Ann Lee","acquired":{"when":{"year":1901,"uncertain":true}},"then":"end"}]}]' | tmp/main write
       <stdin>:1:58: "[0].owners[0].acquired.when.year": isn't valid

   The file is rightly refused, but the error should point to `"uncertain"` (column 63), or to `when`
   as a whole, since SPEC.md and rule 5 of NOTES.md ask for the spot. It points to `1901` and calls
   that invalid, so someone who put `uncertain` one brace too deep is sent to mend a good year.
   `{"year":1901,"month":"1901-03"}` gets the same error. With `uncertain` first, the spot is right.

### For the owner to decide
Each of these follows the written rules, but could mislead a researcher with no warning. The rows
are those of `custody 1933 1945`.

1. **A mark inside a note hides a doubt.** `Ann Lee, 1901 (probably[1]).` is `clear`, and so is
   `(?[1])`. With `(probably)[1]` it gets `start` and `doubt`. The ticket says that a mark means
   nothing. This is the open question in NOTES.md. Should `custody` ignore the mark, even if the
   note keeps it?
2. **A footnote's own text becomes an owner if it doesn't begin a line,** as when pasting has lost
   the line break. `Ann Lee, until 1901; Bob Ray.[1] [1] Letter from Cy Dow, 1950.` gets a `gap`
   from Bob Ray to "Letter from Cy Dow".
3. **A record can be `clear` though it names a year in the span.** The dates of an owner in doubt
   are ignored, so `Ann Lee, 1901-1950; Bob Ray (?), 1940.` is `clear`, with no `doubt` or
   `conflict`. So are `Ann Lee, 1901-1938?; Bob Ray, 1950.` and `Ann Lee, 1901 (confiscated in 1938).`
4. **A record that just stops is `clear`.** `Ann Lee, 1650.` says that she had the work throughout.
   `the artist, 1950.` is `clear` too.
5. **Names that need quotes, and lack them, still invent or hide a break.** The owner has accepted
   this limit. `Mrs. Fredk. Lee.`, `J. Alex. Lee, London.` and `The Ven. John Lee.` each get a gap,
   and `‘Lee; Ray’.` gets a transfer. `Ann Lee, until 1901; Madame B.[1] Bob Ray, until 1950.` is
   `clear`, for one owner called "Madame B. Bob Ray".
6. **Files joined by `cat` can merge two artworks.** With no blank line between them, the last
   record of one and the first of the next are read as one, with a gap. What `write` prints doesn't
   end in a blank line. Naming the files as arguments keeps them apart.

## 2027-01-06, at a77f760
No new bug. The code hasn't changed since the review above, so this one looked where that didn't.

### Tried
- About 130 records by hand, mostly in the styles of real catalogues: dealers in parentheses, foreign
  firms, wording between commas, lists of footnote marks, and dates in other spellings.
- 20,000 records wrapped at random, with tabs, CR LF and untidy blank lines. The timelines and rows
  didn't change, and each row named the right line.
- 12,000 one-place edits of the JSON that `parse` prints. Each was read back as edited, or refused
  at the edit, at the broken syntax or at the owner that it spoiled.
- Pipes that are slow, named or non-blocking, closed streams, 20,000 files in one run, Latin-1 and
  UTF-16, and 20 odd file names, each compared in an error and in a row.
- 31 lopsided inputs, such as one entry with 200,000 words, places or escapes, or JSON nested a
  million deep. The slowest took 2 seconds.
- 80 MB of prose, which took 6 seconds to parse and 16 to write, and came back the same. `parse`
  took 15 times that in memory, and 34 times for short entries, where README.md says about 20.

### For the owner to decide
Each of these follows the written rules, and all but the last give no warning. The rows are those of
`custody 1933 1945`.

1. **A comma between two footnote marks can hide a gap and an owner.**
   `Ann Lee, 1901; Bob Ray, Vienna.[1],[2] Cy Dow, 1950.` is `clear` for Ann Lee, with Bob Ray in a
   place called "Vienna., Cy Dow". So is `[1], [2]`. With `[1][2]` it gets a `transfer` and a `gap`,
   and `[1, 2]` is refused. The comma isn't a mark, so it stays, but a researcher would say that the
   marks hid the gap, which the ticket forbids. Likewise `Ann Lee[1]–[3]` names "Ann Lee–". Should a
   comma or a dash between two marks be refused?
2. **Any wording after a comma is taken for a place, and the date after it for an acquisition.**
   `Ann Lee, Paris, sold, 1920.` says that she acquired the work in 1920, and is `clear`. So is
   `Ann Lee, 1901; Bob Ray, Paris, seized by the ERR, returned, 1946.` A comma also hides a doubt:
   `Ann Lee, or possibly Bob Ray, 1901.` is `clear`, but gets `start` and `doubt` without the comma.
3. **A dealer in parentheses hides the gap after an abbreviation.** Some catalogues write a dealer's
   whole entry in parentheses. `Ann Lee, 1901; Bob Ray, Washington, D.C. (Cy Dow, Paris); Di Fox.`
   has no gap, and Cy Dow is a note on Bob Ray. After `Boston.` it's refused.
   This isn't among the three kinds that CONVENTION.md warns of.
4. **A question mark never ends an entry.** `Ann Lee, 1901; Bob Ray, Paris? Cy Dow, 1950.` is `clear`
   for Ann Lee, with a place called "Paris? Cy Dow". After a date, the missing period is refused.
5. **`1900s` is always a decade,** though many writers mean the century. `Ann Lee, 1850; Bob Ray,
   1900s.` is `clear`, and with `20th century` it gets a `transfer`.
6. **A name that begins with a quotation mark can swallow rows in a reader of quoted tables.** The
   table has no escapes, as its ticket asks. After the row for `"\"Nan Lee", 1901.`, Python's `csv`
   module took the next three rows, two of them findings, for part of that name.
7. **Some near-miss dates get a misleading message.** `5 March, 1901`, `March 5 1901`,
   `March 5th, 1901` and `5 Mar. 1901` are rightly refused, but each error points to the 5 and says
   "expected a year from 100 to 9999, written in full", though the year is fine.
