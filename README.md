# provenance

A command that turns prose histories of an artwork's ownership into JSON timelines, and back. In the
prose, a semicolon means that the work passed directly to the next owner, and a period means that
there may be a gap. [CONVENTION.md](CONVENTION.md) specifies the prose and the timelines in full.

## Running it
Build it with `stet build`, which writes tmp/main.

    tmp/main parse [FILE...]    # prose to timelines
    tmp/main write [FILE...]    # timelines to prose

With no file, or with `-`, it reads standard input. Blank lines separate records.

    $ echo 'Mrs. A. B. Lee, Paris, 1901? (lot 4; p. 12). Ray & Co.' | tmp/main parse
    [
      {
        "owners": [
          {
            "name": "Mrs. A. B. Lee",
            "place": "Paris",
            "acquired": {
              "when": {
                "year": 1901
              },
              "uncertain": true
            },
            "notes": [
              "lot 4; p. 12"
            ],
            "then": "possible_gap"
          },
          {
            "name": "Ray & Co.",
            "then": "end"
          }
        ]
      }
    ]

A period that could be read in two ways is an error. Double quotes protect any name or place, and
`write` adds them where they're needed.

    $ echo 'Charles I. Oliver Cromwell.' | tmp/main parse
    <stdin>:1:10: this period could be a gap or part of a name; put the whole name or place in quotes, with the period inside them only if it's part of it
      Charles I. Oliver Cromwell.
               ^
    $ echo '"Charles I". "Oliver Cromwell", from ca. 1650.' | tmp/main parse | tmp/main write
    "Charles I". Oliver Cromwell, c. 1650.

Two kinds of name need quotes that the program can't ask for, since they look just like other valid
prose: one with an unlisted abbreviation that passes for a word (`"Acme Manuf. Company"`), and one
that ends in an initial or a title before a gap (`"Madame B.". Ann Lee`).

It exits with 1 for a mistake in the input, 2 for a wrong command or a file that can't be read, and
3 if the output couldn't be written. It reports one mistake for each faulty paragraph or JSON file.

## How sure it is
**Proved**
- Any text that's written in quotes or as a note is read back whole, up to its own closing mark,
  whatever is inside it or after it. Tidying its white space afterward is only tested.
- At the end of an entry, a semicolon and nothing else is a direct transfer, and only a period is a
  gap or the end. Finding the end of an entry is only tested.
- A word that's classed as an abbreviation is never followed by a gap, and a full word never keeps
  a period except before a comma. Classing the words, and acting on the answer, are only tested.
- The JSON that's made from timelines decodes to the same timelines, doubts about dates included.
- A date with `c.` or `?` is never counted as running backward.
- The result is only printed after the whole conversion has succeeded.

**Checked on every run**
- `write` reads each paragraph back, and stops without printing anything unless that gives the same
  timeline. That it never has to stop is tested, on generated timelines with awkward names.

**Only tested**
- The rest of the convention, including how dates are read, and where errors point.
- That no input crashes it, and that it copes with files of a few megabytes. It holds all of its
  input and output in memory.
