# provenance

A command that turns prose histories of an artwork's ownership into JSON timelines, and back. In the
prose, a semicolon means that the work passed directly to the next owner, and a period means that
there may be a gap. [CONVENTION.md](CONVENTION.md) specifies the prose and the timelines in full.
It can also list the works that changed hands, or are unaccounted for, in a span of years.

## Running it
Build it with `stet build`, which writes tmp/main.

    tmp/main parse [FILE...]              # prose to timelines
    tmp/main write [FILE...]              # timelines to prose
    tmp/main custody FROM TO [FILE...]    # prose to a table of findings in those years

With no file, or with `-`, it reads standard input. Blank lines separate records.

    $ echo 'Mrs. A. B. Lee, Paris, 1901? (lot 4; p. 12). Ray & Co.' | tmp/main parse
    [
      {
        "owners": [
          {
            "name": "Mrs. A. B. Lee",
            "place": "Paris",
            "acquired": {
              "when": {
                "year": 1901
              },
              "uncertain": true
            },
            "notes": [
              "lot 4; p. 12"
            ],
            "then": "possible_gap"
          },
          {
            "name": "Ray & Co.",
            "then": "end"
          }
        ]
      }
    ]

A period that could be read in two ways is an error. Double quotes protect any name or place, and
`write` adds them where they're needed.

    $ echo 'Charles I. Oliver Cromwell.' | tmp/main parse
    <stdin>:1:10: this period could be a gap or part of a name; put the whole name or place in quotes, with the period inside them only if it's part of it
      Charles I. Oliver Cromwell.
               ^
    $ echo '"Charles I". "Oliver Cromwell", from ca. 1650.' | tmp/main parse | tmp/main write
    "Charles I". Oliver Cromwell, c. 1650.

An unquoted part of a place can't begin with a lower-case letter, so `Ann Lee, Paris, sold, 1920.`
is a mistake. Wording goes in a note, and a place such as `"near Paris"` in quotes.

Footnote marks, from `[1]` to `[99]`, are dropped by `parse` and `custody`, so `write` doesn't bring
them back. One that begins a line, or has a letter or a digit straight after it, is a mistake. So is
a comma, a dash, a slash or `&` that stands alone between two marks: write `[1][2]`, not `[1],[2]`.
Inside quotes or a note, `[1]` is ordinary text and is kept.

    $ echo 'Ann Lee, 1901;[1] Bob Ray (see [2]) [3].' | tmp/main parse | tmp/main write
    Ann Lee, 1901; Bob Ray (see [2]).

It exits with 1 for a mistake in the input, 2 for a wrong command or a file that can't be read, and
3 if the output couldn't be written. It reports one mistake for each faulty paragraph or JSON file.

## Screening custody
`custody` reads prose and reports mistakes just as `parse` does, and findings don't change its exit
code. FROM and TO are years from 100 to 9999, both included, and FROM can't be later than TO. It
prints a header and then a row for each finding, with tabs between the fields.

    $ echo 'Ann Lee, 1901; Bob Ray, 1925-1936. Cy Dow, by 1950.' | tmp/main custody 1933 1945
    record     finding  earliest  latest  owner    next
    <stdin>:1  gap      1936      1950    Bob Ray  Cy Dow

`record` is the file and the line where the paragraph begins. What's unknown or doesn't apply is
empty.

| Finding | Covers | owner | next |
|-|-|-|-|
| `start` | All time until the first owner acquired the work, unless that's just `the artist` | | The first owner |
| `transfer` | The moment of a semicolon | The one before | The one after |
| `gap` | A period between owners, from parting to acquiring | The one before | The one after |
| `doubt` | The time that an owner in doubt had the work | That owner | |
| `end` | All time after the last owner parted with it, if there's a parting date of any kind | That owner | |
| `clear` | The whole span, if there's nothing else to print | Whoever had the work | |
| `conflict` | The whole record, if no choice of years puts its dates in order. It gets no other row, whatever the span. | The nearest earlier owner at odds with `next` | The first owner with a date at odds with an earlier owner's |

- **Dates** count in whole years. Each gives an earliest and a latest year, so the 19th century
  gives 1800 and 1900. With `by` or `before` it gives only the latest, with `after` only the
  earliest, and with `c.` or `?` neither.
- **A finding's years** come from all of the record's dates. They happen in the order written, and
  the parting and acquiring around a semicolon are one moment. `earliest` is the greatest earliest
  year at or before the finding's beginning, and `latest` is the smallest latest year at or after
  its finish.
- **They're then stretched** by each date at the finding's own beginning or finish that gave no
  years, because of `c.`, `?` or an owner in doubt. Take the years that it would otherwise give. If
  its latest is before the finding's earliest, `earliest` moves back to that year, and if its
  earliest is after the finding's latest, `latest` moves on to that year. Unknown years stay
  unknown. So `Ann Lee, 1901-c. 1938; Bob Ray, 1950.` has a `transfer` from 1938 to 1950.
- **A finding is printed,** with its stretched years, unless its earliest is after TO or its latest
  is before FROM.
- **An owner is in doubt** if the name, quoted or not, contains `?`, `possibly` or `probably`, or if
  any note in the entry is just one of those, once its footnote marks and then the spaces at its
  ends are set aside. That owner's dates give no years. Capitals don't matter, here or in
  `the artist`.

## Limits that can mislead
The program goes by punctuation and spelling, so it can read a record in a way that its writer
didn't mean. Except for the last, the cases below get no error or warning.

**A gap, a transfer or an owner can be invented or lost.**
- Some names need quotes that the program can't ask for. An unlisted abbreviation that passes for a
  word invents a gap, so write `"Carl Joh. Hansen"`. A last initial or title hides the gap after it,
  so write `"Madame B.". Ann Lee`. CONVENTION.md lists these, and one rarer kind.
- Single quotes count as apostrophes and protect nothing, so `'Lee; Ray'` is two owners.
- A dealer in parentheses after an abbreviation becomes a note, and the gap is lost, as in
  `Washington, D.C. (Cy Dow, Paris);`.
- `?` never ends an entry, so `Paris? Cy Dow` is one place.
- Two signs between footnote marks aren't refused, so `Vienna.[1], & [2] Cy Dow` is one place.
- A footnote's own text becomes an owner if its mark doesn't begin a line, as in
  `Bob Ray.[1] [1] Letter from Cy Dow, 1950.`
- Files joined with no blank line between them merge two records. Naming each file on the command
  line keeps them apart.

**A record can be `clear` and still need research.**
- Most wording isn't interpreted. "Perhaps Ann Lee", "Unknown owner", "(probably a gift)" and
  "(confiscated in 1938)" raise no doubt and give no years.
- `(probably[1],[2])` raises no doubt, since its comma stays in the note. `(probably[1][2])` does.
- Wording that begins with a capital passes for a place, so `Ann Lee, Paris, Sold, 1920.` says that
  she acquired the work in 1920.
- A last owner with no parting date is taken to have the work still, so `Ann Lee, 1650.` is `clear`
  for 1933 to 1945. So is `the artist, 1950.`, since a first owner of that name always had it.
- `c.` adds no margin, so `Ann Lee, 1901-c. 1946; Bob Ray, 1950.` is `clear` for 1933 to 1945.
- `1900s` is always a decade, and never the century.

**The output can be misread.**
- The table has no quoting, so a name that begins with `"` can swallow rows in a CSV reader. Turn
  off the reader's quoting.
- `5 March, 1901` is refused with a message about the year, though the comma is at fault.

## How sure it is
**Proved about writing and reading back**
- Every timeline is written as a paragraph that's read back as the same timeline. So an uncertain
  date stays uncertain, and nothing that `write` puts in quotes or a note can end it early.
  Spellings that `write` doesn't use, such as `ca. 1650`, are only tested.
- `write` reads the JSON that `parse` prints as the same timelines. That rests on the check
  under "Checked on every run".
- Reading or writing a paragraph never crashes or goes on forever, unless memory runs out. That
  isn't proved for the rest of the program, such as reading JSON, printing errors or `custody`.

**Proved about reading prose**

These hold for single steps of the reader. That the steps together read your own prose rightly is
only tested. That includes telling an abbreviation from a full word, and finding where an unquoted
name or place ends, so some names still need quotes, as described above.
- After an owner's entry, a semicolon is always a direct transfer, and a period that's accepted is a
  gap or the end of the record. Nothing else makes a transfer or a gap.
- A word that's taken for an abbreviation is never followed by a gap. One that's taken for a full
  word never keeps a period, except before a comma.
- A place never runs on past a period into what could be the next owner, except after a prefix such
  as `St.`
- Only `[1]` to `[99]` are taken for footnote marks, and dropping them never loses, adds or reorders
  a period, a semicolon or a letter. It's only tested that other digits and spaces are left alone,
  that every mark is found, and that the misplaced ones are refused.
- A paragraph with no footnote mark outside its quotes and notes has nothing dropped, and gets no
  error about one.
- An owner's own two dates are never refused as running backward if they could be in order: if
  either has `c.` or `?`, if the first has `before` or `by`, if the second has `after`, or if some
  day of the first is no later than some day of the second. That the backward ones are refused is
  only tested.

**Proved about `custody`**
- A record is `clear` only if, however its vague dates are read, the owner that's named isn't in
  doubt and had the work for the whole span. This assumes that a last owner with no parting date
  still has it, so `Ann Lee, 1650.` is `clear` for 1933 to 1945. It also assumes that a first owner
  called `the artist` always had it.
- No transfer or gap is left out if the dates could be read so that it touches the span.
- A record gets a `conflict`, and nothing else, just when no choice of years puts its dates in order.
- A record is never `clear` if it has a date that falls wholly within the span, even one that has
  `c.` or `?` or belongs to an owner in doubt. This leaves out dates with `by`, `before` or `after`,
  and the date on which a first owner called `the artist` acquired the work.
- Stretching a finding to a date never narrows its years, and leaves an unknown year unknown.
- Widening the span never loses a finding, other than `clear`.

These count in whole years, and the first three ignore any date that has `c.` or `?` or belongs to
an owner in doubt. `c.` adds no margin, so `Ann Lee, 1901-c. 1946; Bob Ray, 1950.` is `clear` for
1933 to 1945. Telling whether an owner is in doubt, and printing the rows, are only tested.

**Proved about a whole run**
- No result is printed if a mistake was found in any paragraph or JSON file. It's only tested that a
  file that can't be read stops the run, that files are cut into paragraphs and joined up rightly,
  and that every record reaches the output, in order.

**Checked on every run**
- `parse` stops without printing anything if indenting its JSON has left half of a surrogate pair
  in it. The JSON library doesn't promise that it can't, though it's never been seen to.

**Only tested**
- That the program follows CONVENTION.md in what it accepts, what it refuses and where its errors
  point. The tests compare it with a second, plain reader that's written from that document and
  shares only its types with the program (src/*_model.tests). They use drawn text with slips and
  footnote marks in it, each kind of word between each kind of neighbor, and what `write` writes.
- That no gap is invented after a listed abbreviation, or hidden after a finished name. These tests
  don't use the second reader, since it would share a mistake in CONVENTION.md.
- That a footnote mark, or a list such as `[1],[2]`, after a word, a date, a note or punctuation
  leaves the transfers and gaps as they were, unless it's refused. These tests don't use the second
  reader either.
- That footnote marks in a note don't change the findings of `custody`.
- That no unquoted part of a place begins with a lower-case letter, in any script.
- That its word lists are those in CONVENTION.md, which the tests read them from.
- That `write` adds few quotes, and never has to quote everything.
- The rest of `custody`: each finding's years and how far they stretch, the owners that a `conflict`
  names, when there's a `start`, a `doubt` or an `end`, and that findings outside the span are left
  out. The tests compare it with a slow model on drawn records. They also check that a record with
  hundreds of thousands of owners doesn't stall it.
- That prose gets the same rows after `parse` and `write`, though each timeline is proved to come
  back the same.
- Which JSON is refused and where its errors point, that no file crashes it, and that it copes with
  files of a few megabytes. It holds all of its input and output in memory, which takes about 15 to
  35 times the size of the prose.
