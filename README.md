# provenance

A command that turns prose histories of an artwork's ownership into JSON timelines, and back. In the
prose, a semicolon means that the work passed directly to the next owner, and a period means that
there may be a gap. [CONVENTION.md](CONVENTION.md) specifies the prose and the timelines in full.

## Running it
Build it with `stet build`, which writes tmp/main.

    tmp/main parse [FILE...]    # prose to timelines
    tmp/main write [FILE...]    # timelines to prose

With no file, or with `-`, it reads standard input. Blank lines separate records.

    $ echo 'Mrs. A. B. Lee, Paris, 1901? (lot 4; p. 12). Ray & Co.' | tmp/main parse
    [
      {
        "owners": [
          {
            "name": "Mrs. A. B. Lee",
            "place": "Paris",
            "acquired": {
              "when": {
                "year": 1901
              },
              "uncertain": true
            },
            "notes": [
              "lot 4; p. 12"
            ],
            "then": "possible_gap"
          },
          {
            "name": "Ray & Co.",
            "then": "end"
          }
        ]
      }
    ]

A period that could be read in two ways is an error. Double quotes protect any name or place, and
`write` adds them where they're needed.

    $ echo 'Charles I. Oliver Cromwell.' | tmp/main parse
    <stdin>:1:10: this period could be a gap or part of a name; put the whole name or place in quotes, with the period inside them only if it's part of it
      Charles I. Oliver Cromwell.
               ^
    $ echo '"Charles I". "Oliver Cromwell", from ca. 1650.' | tmp/main parse | tmp/main write
    "Charles I". Oliver Cromwell, c. 1650.

Some names need quotes that the program can't ask for, since they look just like other valid prose.
Without them, an unlisted abbreviation that passes for a word invents a gap (`"Carl Joh. Hansen"`),
and a last initial or title hides the gap after it (`"Madame B.". Ann Lee`). CONVENTION.md lists
these, and one rarer kind.

It exits with 1 for a mistake in the input, 2 for a wrong command or a file that can't be read, and
3 if the output couldn't be written. It reports one mistake for each faulty paragraph or JSON file.

## How sure it is
**Proved**
- Every timeline is written as a paragraph that's read back as the same timeline, and writing it
  never crashes or goes on forever. `write` first tries a paragraph with few quotes, and keeps it if
  it reads back. Otherwise it quotes every name and place, which is proved to read back. Joining
  paragraphs into a file, and cutting a file into paragraphs, are only tested.
- An owner's dates, in the spelling that `write` uses, are taken for dates and read back the same,
  so a doubt stays a doubt. The other spellings are only tested.
- Any text that's written in quotes or as a note is read back whole, up to its own closing mark,
  whatever is inside it or after it.
- No paragraph can crash its reader or keep it going forever. That doesn't cover reading files or
  JSON, or printing errors, and no proof covers running out of memory.
- At the end of an entry, a semicolon and nothing else is a direct transfer, and only a period is a
  gap or the end. Finding the end of an unquoted name or place is only tested.
- A word that's classed as an abbreviation is never followed by a gap, and a full word never keeps
  a period except before a comma. In a place, only a prefix such as `St.` runs on into what could be
  the next owner. Classing a word and its neighbors, and acting on the answer, are only tested.
- The JSON that `parse` prints decodes to the same timelines, doubts about dates included, by the
  strict decoder that `write` uses. That rests on the check below.
- Two dates are never counted as running backward if either has `c.` or `?`, if the first has
  `before` or `by`, if the second has `after`, or if their spans have days that are in order. That
  the backward ones are refused is only tested.
- No result is printed unless the whole conversion has succeeded, and it doesn't succeed if any
  paragraph or file was refused.

**Checked on every run**
- `parse` stops without printing anything if indenting its JSON has left half of a surrogate pair
  in it. The JSON library doesn't promise that it can't, though it's never been seen to.

**Only tested**
- That the program follows CONVENTION.md in what it accepts, what it refuses and where its errors
  point. The tests compare it with a second, plain reader that's written from that document and
  shares only its types with the program (src/*_model.tests). They use drawn text with slips in it,
  each kind of word between each kind of neighbor, and what `write` writes.
- That no gap is invented after a listed abbreviation, or hidden after a finished name. These tests
  don't use the second reader, since it would share a mistake in CONVENTION.md.
- That its word lists are those in CONVENTION.md, which the tests read them from.
- That `write` adds few quotes, and never has to quote everything.
- Which JSON is refused, that no file crashes it, and that it copes with files of a few megabytes.
  It holds all of its input and output in memory, which takes about 20 times the size of the prose.
