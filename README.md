# provenance

This command is for museum researchers, who record an artwork's history of ownership as a paragraph
that names each owner in order. A semicolon means that the work passed directly to the next owner,
and a period means that there may be a gap. The command turns such paragraphs into JSON timelines and
back, without taking the period after an initial for a gap. It can also list the works that changed
hands, or are unaccounted for, in a span of years such as 1933 to 1945.

[CONVENTION.md](CONVENTION.md) has the exact rules for the prose, the timelines and the findings.

## Running it
Build it with `stet build`, which writes tmp/main.

    tmp/main parse [FILE...]              # prose to timelines
    tmp/main write [FILE...]              # timelines to prose
    tmp/main custody FROM TO [FILE...]    # prose to a table of findings in those years

With no file, or with `-`, it reads standard input. Blank lines separate records.

    $ echo 'Mrs. A. B. Lee, Paris, 1901? (lot 4; p. 12). Ray & Co.' | tmp/main parse
    [
      {
        "owners": [
          {
            "name": "Mrs. A. B. Lee",
            "place": "Paris",
            "acquired": {
              "when": {
                "year": 1901
              },
              "uncertain": true
            },
            "notes": [
              "lot 4; p. 12"
            ],
            "then": "possible_gap"
          },
          {
            "name": "Ray & Co.",
            "then": "end"
          }
        ]
      }
    ]

A period that could be read in two ways is an error. Double quotes protect any name or place, and
`write` adds them where they're needed.

    $ echo 'Charles I. Oliver Cromwell.' | tmp/main parse
    <stdin>:1:10: this period could be a gap or part of a name; put the whole name or place in quotes, with the period inside them only if it's part of it
      Charles I. Oliver Cromwell.
               ^
    $ echo '"Charles I". "Oliver Cromwell", from ca. 1650.' | tmp/main parse | tmp/main write
    "Charles I". Oliver Cromwell, c. 1650.

Footnote marks, from `[1]` to `[99]`, are dropped, except inside quotes or a note.

    $ echo 'Ann Lee, 1901;[1] Bob Ray (see [2]) [3].' | tmp/main parse | tmp/main write
    Ann Lee, 1901; Bob Ray (see [2]).

It exits with 1 for a mistake in the input, 2 for a wrong command or a file that can't be read, and
3 if the output couldn't be written. It reports one mistake for each faulty paragraph or JSON file.

## Screening custody
`custody` prints a row for each finding that could fall in the span, with tabs between the fields.
Findings don't change its exit code.

    $ echo 'Ann Lee, 1901; Bob Ray, 1925-1936. Cy Dow, by 1950.' | tmp/main custody 1933 1945
    record	finding	earliest	latest	owner	next
    <stdin>:1	gap	1936	1950	Bob Ray	Cy Dow

| Finding | What it means |
|-|-|
| `start` | The record doesn't say who had the work before its first owner. |
| `transfer` | The work passed directly from `owner` to `next`. |
| `gap` | The work may be unaccounted for between `owner` and `next`. |
| `doubt` | The record puts `owner` in doubt, by `?`, `possibly` or `probably`. |
| `end` | The last owner parted with the work, and the record stops there. |
| `conflict` | The owners' dates can't be put in order, as when sources disagree. This isn't a mistake in the prose, and is reported whatever the span. |
| `clear` | There's no other finding, and `owner` had the work throughout. |

## Limits that can mislead
The program goes by punctuation and spelling, so it can read a record in a way that its writer
didn't mean. Except for the last, the cases below get no error or warning.

**A gap, a transfer or an owner can be invented or lost.**
- Some names need quotes that the program can't ask for. An unlisted abbreviation that passes for a
  word invents a gap, so write `"Carl Joh. Hansen"`. A last initial or title hides the gap after it,
  so write `"Madame B.". Ann Lee`. CONVENTION.md lists these, and one rarer kind.
- Single quotes count as apostrophes and protect nothing, so `'Lee; Ray'` is two owners.
- A dealer in parentheses after an abbreviation becomes a note, and the gap is lost, as in
  `Washington, D.C. (Cy Dow, Paris);`.
- `?` never ends an entry, so `Paris? Cy Dow` is one place.
- Two signs between footnote marks aren't refused, so `Vienna.[1], & [2] Cy Dow` is one place.
- A footnote's own text becomes an owner if its mark doesn't begin a line, as in
  `Bob Ray.[1] [1] Letter from Cy Dow, 1950.`
- Files joined with no blank line between them merge two records. Naming each file on the command
  line keeps them apart.

**A record can be `clear` and still need research.**
- Most wording isn't interpreted. "Perhaps Ann Lee", "Unknown owner", "(probably a gift)" and
  "(confiscated in 1938)" raise no doubt and give no years.
- `(probably[1],[2])` raises no doubt, since its comma stays in the note. `(probably[1][2])` does.
- Wording that begins with a capital passes for a place, so `Ann Lee, Paris, Sold, 1920.` says that
  she acquired the work in 1920.
- A last owner with no parting date is taken to have the work still, so `Ann Lee, 1650.` is `clear`
  for 1933 to 1945. So is `the artist, 1950.`, since a first owner of that name always had it.
- `c.` adds no margin, so `Ann Lee, 1901-c. 1946; Bob Ray, 1950.` is `clear` for 1933 to 1945.
- `1900s` is always a decade, and never the century.

**The output can be misread.**
- The table has no quoting, so a name that begins with `"` can swallow rows in a CSV reader. Turn
  off the reader's quoting.
- `5 March, 1901` is refused with a message about the year, though the comma is at fault.

## What's proved
These are the main claims, which hold for every input. `stet prove --list-claims` lists them all.

- Every timeline is written as a paragraph that's read back as the same timeline, so an uncertain
  date stays uncertain.
- `write` reads the JSON that `parse` prints as the same timelines. That rests on a check, made on
  every run, that indenting the JSON hasn't left half of a surrogate pair in it.
- Reading or writing one paragraph never crashes or goes on forever, unless memory runs out.
- No result is printed if a mistake was found in any paragraph or JSON file.
- Once an owner's entry has been read, a semicolon is always a transfer, and only a period can be a
  gap. A word that's taken for an abbreviation is never followed by a gap.
- Dropping footnote marks never loses, adds or reorders a period, a semicolon or a letter.
- A record is `clear` only if, however its vague dates are read, the owner that's named isn't in
  doubt and had the work for the whole span. This assumes what the limits above say about a last
  owner and `the artist`.
- No transfer or gap is left out if the dates could be read so that it touches the span, and a record
  gets a `conflict` just when no choice of years puts its dates in order.
- A record is never `clear` if one of its dates falls wholly within the span. This leaves out dates
  with `by`, `before` or `after`, and the acquisition by a first owner called `the artist`.
- Widening the span never loses a finding other than `clear`, and stretching a finding to an
  approximate or doubted date never narrows its years.

Where these speak of reading dates or putting them in order, they count in whole years, and ignore
any date that has `c.` or `?` or belongs to an owner in doubt.

## What's only tested
`stet test --thorough --scripts` runs the tests. Many of them compare the program with slow, plain
models of CONVENTION.md (src/*_model.tests) on generated records. Nothing but tests checks that:

- Your own prose is read as CONVENTION.md says. That includes telling an abbreviation from a full
  word, finding the end of an unquoted name or place, finding footnote marks, and reading spellings
  that `write` doesn't use, such as `ca. 1650`.
- Faulty prose and JSON are refused, and each error points to the right spot.
- `write` adds few quotes.
- `custody` tells rightly who is in doubt, and gets the rest of each row right: its years, the owners
  in a `conflict`, when there's a `start`, a `doubt` or an `end`, and what lies outside the span.
- Files are cut into records rightly, every record reaches the output in order, and a file that
  can't be read stops the run.
- The rest of the program doesn't crash, and copes with files of a few megabytes. It holds all of its
  input and output in memory, which takes about 15 to 35 times the size of the prose.
