# The convention

## Records
A file is UTF-8 text, and may begin with a BOM (U+FEFF). Each paragraph is one artwork's record,
and blank lines separate paragraphs. Inside a paragraph, any run of spaces, tabs and line breaks (LF
or CR LF) counts as one space, even in quotes and notes. Other control characters are errors.

A record names its owners in order, with an entry for each:

    record = entry { ("; " | ". ") entry } "."
    entry  = name notes [ "," place notes ] [ "," dates notes ]
    name   = words | quoted
    place  = (words | quoted) { "," (words | quoted) }
    notes  = { "(" text ")" }

The semicolon or period after an entry is its *terminator*.

| Terminator | Means |
|-|-|
| `;` | The work passed directly to the next owner. |
| `.` and a space | There may be a gap before the next owner. |
| `.` at the end of the paragraph | The record ends. This period is required. |

A period can't have a space before it. Spaces around commas, semicolons and notes are optional.

## Footnote marks
A footnote mark is a number from 1 to 99, with no leading zero, in square brackets and with nothing
else between them. Marks can come anywhere outside quotes and notes, several in a row and in any
order. **A paragraph is read as if its marks weren't there,** nor any spaces or tabs just before
each one, and the other rules here apply to what's left. So these two are the same record:

    Ann Lee [7], Paris, 1901?[3]-1910 (gift);[1][2] Bob Ray, London.[4]
    Ann Lee, Paris, 1901?-1910 (gift); Bob Ray, London.

Two kinds of mark are errors:
- One that begins a line, with or without an indent, since that's how a footnote's own text begins.
- One with a letter or a digit of any script straight after it, as in `Ann[1]Lee` or `1901;[1]Bob`.

So is a comma, a dash (`-` or `–`), a slash or `&` that stands alone between two marks, with or
without white space, as in `[1],[2]` or `[1] - [3]`. Write `[1][2]`. That holds even where the
record could use the punctuation, as in `Ann Lee[1],[2] Paris`.

Anything else in square brackets, such as `[1840-1926]`, `[a]`, `[1, 2]` or `[100]`, isn't a mark,
and is only allowed inside quotes or a note. In those, `[1]` is text like any other and is kept, as
in `"Lot [1]"` or `(see [1])`. Only `custody` sets a note's marks aside, to see whether it puts its
owner in doubt, as `(probably[1])` does.

## Names and places
The name runs to the first comma, and the place from there to the dates, so `Ann Lee, Paris, France`
is Ann Lee in "Paris, France". The exception is a comma before one of these words, with or without
a period, which goes on with the name, as in `John D. Rockefeller, Jr., New York`. None of them can
begin an unquoted part of a place.

> Bt Esq II III IV Inc Jr LLC Ltd M.D Ph.D Sr

Unquoted words can have letters and accents of any script, the characters `& ' ‘ ’ - – / ?`, and the
periods that are described below. Anything else, including a digit, needs quotes.

An unquoted part of a place can't begin with a lower-case letter of any script, so
`Ann Lee, Paris, sold, 1920` is an error. Wording goes in a note, and a place such as `"near Paris"`
in quotes. Wording that begins with a capital, such as `Sold`, still passes for a place. A name can
begin in lower case.

### Protecting a name
**Straight double quotes around a whole name or place protect everything in it.** Inside them, write
`\"` for a double quote and `\\` for a backslash. No other backslash is allowed, and quotes can't
be empty. A part of a place can also have its own quotes. The entry's terminator goes outside.

    "Charles I". "Knoedler & Co.". "Charles, 2nd Duke of Richmond", "N. Yorks", England; "Ann \"Nan\" Lee".

### Periods without quotes
These abbreviations are known, in just these spellings:

| Kind | Words |
|-|-|
| Initial | Any one letter that has upper and lower cases |
| Joined initials | `J.P.`, `J.-P.`, `D.C.` and so on |
| Title | Adm Brig Capt Cdr Col Dr Fr Gen Gov Hon Lieut Lt Maj Messrs Mgr Mlle Mlles MM Mme Mmes Mr Mrs Ms Msgr Prof Rev Revd Rt Sen Sgt Sig Sra Benj Chas Edw Geo Jas Jos Robt Saml Thos Wm |
| Prefix | Ft Mt St Sta Ste |
| Suffix | Ave Bros Bt Cie Co Corp Esq Inc Jr Ltd Ph.D Rd Sr |

In a word with hyphens or slashes, the last part counts, except that two letters around a slash, as
in `A/S`, have no initial. A period can only be inside a word in `Ph.D` and `M.D`, or after an
initial, a title or a prefix and before a hyphen or another initial with its period, as in
`Lt.-Col.` and `J.P.` An accent counts with its letter, even if it's stored as a character of its
own.

A period at the end of a word is read by the first of these rules that fits:

1. **Before a comma,** it's part of the word: `Merion, Pa., 1912`.
2. **After a known abbreviation,** it's part of the word if a semicolon, a note, a suffix, `&`,
   `and`, `et` or `of` comes next: `Knoedler & Co.; Ann Lee`. A suffix could also begin the next
   owner's name (`Cie Générale`), so it doesn't count if a word follows it, other than a suffix,
   `&`, `and` or `et`.
3. **After a leading abbreviation,** it's part of the word if any other word comes next:
   `Mrs. J. P. Morgan`. A word is *proper* here unless it's `&`, a title or a prefix, or begins in
   lower case and has no capital. Any word that has a comma after it is proper. The leading
   abbreviations are:
   - in a name, an initial, though `I`, `V` and `X` only as the first word;
   - in a name, a title or joined initials, unless a proper word is just before;
   - in a name or a place, a prefix, unless a proper word is just before.
4. **At the end of the paragraph,** the period of a suffix, or of joined initials that aren't
   leading, is part of the word and also ends the record: `Washington, D.C.` After a word that
   isn't a known abbreviation, it only ends the record.
5. **After a full word,** it's a gap, unless what comes next is any suffix or another of the things
   in rule 2, or begins in lower case. A word is *full* unless it's a known abbreviation, or could
   well be an unknown one, because it:
   - is the first word of a name (`Cav. Rossi`);
   - has up to four letters, and follows a title or a prefix in a name (`Dr. med. Roth`);
   - is a known abbreviation in other capitals (`MRS.`), or one letter of a script without cases;
   - has a lower-case letter, and either is ASCII with none of a, e, i, o, u and y (`Mfg.`), or ends
     in a capital (`d'A.`);
   - ends in `sz`, `zn` or `dr`, as a shortened Dutch patronymic does (`Pieter Jansz. Saenredam`);
   - has punctuation in it, and the letters after the last punctuation wouldn't be a full word in a
     place (`O'C.`, `Minneapolis–St.`), unless it ends in `'s` or `’s`.
6. **Any other period is an error,** since it could be read in two ways. Quotes settle it.

| Refused | If it's a gap | If it's one name or place |
|-|-|-|
| `Henry V. Ann Lee.` | `"Henry V". Ann Lee.` | `"Henry V. Ann Lee".` |
| `Lee & Co. Fine Art.` | `"Lee & Co.". Fine Art.` | `"Lee & Co. Fine Art".` |
| `Cav. Rossi.` | `"Cav". Rossi.` | `"Cav. Rossi".` |
| `Ann Lee, Bond St. Gallery.` | `Ann Lee, "Bond St.". Gallery.` | `Ann Lee, "Bond St. Gallery".` |

Spelling can't settle everything, so **three kinds of name or place must be quoted, though the program
can't tell if they aren't:**
- One with an unknown abbreviation that passes for a full word. Write `"Acme Manuf. Company"`, or
  rule 5 reads a gap.
- One that ends in a leading abbreviation, before a gap. Write `"Madame B.". Ann Lee`, or rule 3
  reads one name.
- One that ends in any known abbreviation, before a gap and an owner whose name begins with a word
  that rule 2 joins on. Write `"Lee & Co.". "Ave"`, or rule 2 reads one name.

## Notes
A note is any text in parentheses, and can't be empty. Semicolons, periods and quotes mean
nothing inside it, and parentheses may nest. Write `\(` or `\)` for a parenthesis that has no
partner, and `\\` for a backslash. No other backslash is allowed. Notes can follow the name, the
place and the dates, but can't come in the middle of one.

## Dates

    dates = [ "from" ] date [ ("-" | "–" | "until") date ] | "until" date
    date  = [ "before" | "by" | "after" ] [ "c." | "ca." | "circa" ] span [ "?" ]
    span  = 1901 | March 1901 | 5 March 1901 | March 5, 1901 | 1920s | 18th century

The first date is when the owner acquired the work, and the one after the dash or `until` is when
they parted with it. `c.` means about then, and `?` means perhaps then. Each applies to one date, so
in `1901-1910?` only 1910 is in doubt.

- Years run from 100 to 9999 and are written in full, so `1901-10` is an error. Centuries run from
  the 1st to the 99th. `1900s` is a decade.
- Words and numbers have spaces between them. Spaces are optional around a dash and after `c.` or
  `ca.`, and a `?` can't have one before it.
- Months are written in full, in English. A day has to exist in the Gregorian calendar.
- An owner can't part with a work before acquiring it. That's only an error if it's certain, so not
  if either date has `c.` or `?`, if the first has `before` or `by`, or if the second has `after`.
  Otherwise it's certain if the second span ends before the first begins. For this, a century takes
  in the years at both of its ends, so the 19th runs from 1800 to 1900.
- What follows a comma is read as dates if it begins with a digit, with `?`, with a month and a
  number, or with one of the words in the first two lines above. A place like that needs quotes, and
  wording such as "by descent" goes in a note.

# Timelines
A file of timelines is a JSON list, with an object `{"owners": [...]}` for each record. Each owner
has these fields, of which `name` and `then` are required. An unknown or repeated field is an error.

| Field | Holds |
|-|-|
| `name`, `place` | Text, without the quotes and escapes of prose |
| `acquired`, `released` | A date. They can't run backward, just as in prose. |
| `notes` | A list of the notes at the end of the entry |
| `name_notes` | Notes between the name and a place or date, so one of those has to be there |
| `place_notes` | Notes between the place and a date, so both have to be there |
| `then` | `"direct"` or `"possible_gap"`, or for the last owner alone, `"end"` |

Text can't be empty, and can't have control characters, line breaks, two spaces in a row, or a
space at either end, since prose couldn't keep them.

| A date's field | Holds |
|-|-|
| `when` (required) | Exactly one field: `{"year": 1901}`, `{"month": "1901-03"}`, `{"day": "1901-03-05"}`, `{"decade": 1920}` or `{"century": 18}` |
| `bound` | `"before"`, `"by"` or `"after"` |
| `circa` | `true` for `c.` |
| `uncertain` | `true` for `?` |

`write` puts each record on one line, and dates in one spelling. It only adds quotes where an entry
would need them between unquoted names. So a timeline always comes back the same, while prose comes
back with the same meaning.

# Custody findings
`custody FROM TO` reads prose and reports mistakes just as `parse` does. FROM and TO are years from
100 to 9999, both included, and FROM can't be later than TO. It prints a header and then a row for
each finding, with tabs between the fields `record`, `finding`, `earliest`, `latest`, `owner` and
`next`. `record` is the file and the line where the paragraph begins. What's unknown or doesn't apply
is empty.

| Finding | Covers | owner | next |
|-|-|-|-|
| `start` | All time until the first owner acquired the work, unless that's just `the artist` | | The first owner |
| `transfer` | The moment of a semicolon | The one before | The one after |
| `gap` | A period between owners, from parting to acquiring | The one before | The one after |
| `doubt` | The time that an owner in doubt had the work | That owner | |
| `end` | All time after the last owner parted with it, if there's a parting date of any kind | That owner | |
| `clear` | The whole span, if there's nothing else to print | Whoever had the work | |
| `conflict` | The whole record, if no choice of years puts its dates in order. It gets no other row, whatever the span. | The nearest earlier owner at odds with `next` | The first owner with a date at odds with an earlier owner's |

- **Dates** count in whole years. Each gives an earliest and a latest year, so the 19th century
  gives 1800 and 1900. With `by` or `before` it gives only the latest, with `after` only the
  earliest, and with `c.` or `?` neither.
- **A finding's years** come from all of the record's dates. They happen in the order written, and
  the parting and acquiring around a semicolon are one moment. `earliest` is the greatest earliest
  year at or before the finding's beginning, and `latest` is the smallest latest year at or after
  its finish.
- **They're then stretched** by each date at the finding's own beginning or finish that gave no
  years, because of `c.`, `?` or an owner in doubt. Take the years that it would otherwise give. If
  its latest is before the finding's earliest, `earliest` moves back to that year, and if its
  earliest is after the finding's latest, `latest` moves on to that year. Unknown years stay
  unknown. So `Ann Lee, 1901-c. 1938; Bob Ray, 1950.` has a `transfer` from 1938 to 1950.
- **A finding is printed,** with its stretched years, unless its earliest is after TO or its latest
  is before FROM.
- **An owner is in doubt** if the name, quoted or not, contains `?`, `possibly` or `probably`, or if
  any note in the entry is just one of those, once its footnote marks and then the spaces at its
  ends are set aside. That owner's dates give no years. Capitals don't matter, here or in
  `the artist`.
