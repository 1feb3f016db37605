// These tests run the real main on a simulated machine.
import json
import server/scenarios { CommandResult, run_command }

const sample = """
  Mrs. J. P. Morgan (1842-1924), Paris, France, c. 1901–1910? (lot 4; see p. 12); "Lee & Co.". Zoë Ray, Jr., by 5 March 1950.

  "Ann \\"Nan\\" Lee", 18th century until May 1801; Museum, Washington, D.C.

  """

fn with_tool(scene: fn()) {
  files = [("sample", sample), ("ann", "Ann Lee."), ("bad", "Charles I. Ann Lee.")]
  scenarios.run(main, autostart: false, files: files.map(x => (x.0, x.1.bytes)), scene)
}

// Checks that `parse` prints these owners as its one record. They're in JSON, less the white space.
fn expect_owners(input: Str, owners: [Str]) {
  stdout = json.pretty(`[{"owners":[` + owners.join(",") + "]}]") + "\n"
  with_tool(() => {
    expect run_command("parse", input: input) == CommandResult { stdout }
  })
}

// Checks that a run was refused at `spot`, with a message that has `advice` in it.
fn expect_refusal(run: CommandResult, spot: Str, advice: Str = "") {
  expect run.exit_code == 1 and run.stdout == ""

  message = run.stderr.cut('\n').0
  expect message.starts_with("{spot}: ") and message.contains(advice)
}

const custody_header = "record\tfinding\tearliest\tlatest\towner\tnext\n"

// Returns what `custody` prints for these rows, which have bars in place of tabs.
fn custody_result(rows: Str) -> CommandResult {
  CommandResult { stdout: custody_header + rows.replace("|", "\t") }
}

// Screens these one-line records together for 1933 to 1945, from standard input and from a file.
// Each comes with the rows that it has to get, less their first field.
fn expect_rows(records: [(Text, List<Text>)]) {
  input = records.map(((prose, _)) => "{prose}\n").join("\n")
  var expected = ""
  for index, (_, rows) in records {
    for row in rows { expected.add("<stdin>:{2 * index + 1}|{row}\n") }
  }

  with_tool(() => {
    expect run_command("custody 1933 1945", input: input) == custody_result(expected)

    scenarios.write_file("works.txt", input)
    expect run_command("custody 1933 1945 works.txt")
      == custody_result(expected.replace("<stdin>", "works.txt"))
  })
}

// Converting with `parse` and `write`

test "parse prints timelines as JSON" with scenarios {
  with_tool(() => {
    expect run_command("parse", input: "A. Lee, 1901?. Bob.") == CommandResult {
      stdout: """
        [
          \{
            "owners": [
              \{
                "name": "A. Lee",
                "acquired": \{
                  "when": \{
                    "year": 1901
                  },
                  "uncertain": true
                },
                "then": "possible_gap"
              },
              \{
                "name": "Bob",
                "then": "end"
              }
            ]
          }
        ]

        """,
    }
  })
}

test "parse reads wrapped lines, a BOM, other spellings of dates and escapes" with scenarios {
  file = "\u{feff}Zoë Lee (1842-1924), St. Louis,\r\n"
    + "  Missouri (?), from March 5, 1901 until ca. 1920s (lot 4;\r\np. 12).\r\n"
  input = `"Ann \"Nan\" Lee" (1\) gift).` + "\n"
  expected = `[{"owners":[{"name":"Zoë Lee","name_notes":["1842-1924"],`
    + `"place":"St. Louis, Missouri","place_notes":["?"],"acquired":{"when":{"day":"1901-03-05"}},`
    + `"released":{"when":{"decade":1920},"circa":true},"notes":["lot 4; p. 12"],"then":"end"}]},`
    + `{"owners":[{"name":"Ann \"Nan\" Lee","notes":["1) gift"],"then":"end"}]}]`
  with_tool(() => {
    scenarios.write_file("a.txt", file)
    expect run_command("parse a.txt -", input: input)
      == CommandResult { stdout: json.pretty(expected) + "\n" }
  })
}

test "write undoes parse, for files and standard input in order" with scenarios {
  with_tool(() => {
    parsed = run_command("parse ann - sample", input: "Bob.")
    expect run_command("write", input: parsed.stdout)
      == CommandResult { stdout: "Ann Lee.\n\nBob.\n\n{sample}" }
  })
}

test "no paragraphs make no timelines" with scenarios {
  with_tool(() => {
    expect run_command("parse", input: each("", "\n \t\n")) == CommandResult { stdout: "[]\n" }
    expect run_command("write", input: "[]") == CommandResult {}
  })
}

test "write prints several files as one, with the quotes and escapes that they need"
    with scenarios {
  first = `[{"owners": [{"name": "Charles I", "then": "possible_gap"}, `
    + `{"name": "Knoedler & Co.", "then": "direct"}, {"name": "Ann Lee", "then": "possible_gap"}, `
    + `{"name": "van Gogh", "then": "direct"}, `
    + `{"name": "City Museum", "place": "Washington, D.C.", "then": "end"}]}]`
  second = `[{"owners": [{"name": "Ann \"Nan\" Lee", "name_notes": ["1) heir"], `
    + `"acquired": {"when": {"century": 18}}, `
    + `"released": {"when": {"month": "1801-05"}, "bound": "before", "uncertain": true}, `
    + `"notes": ["a (b) c"], "then": "end"}]}]`
  paragraphs = [
    `"Charles I". Knoedler & Co.; Ann Lee. "van Gogh"; City Museum, Washington, D.C.`,
    `"Ann \"Nan\" Lee" (1\) heir), 18th century until before May 1801? (a (b) c).`,
  ]
  with_tool(() => {
    scenarios.write_file("a.json", first)
    scenarios.write_file("b.json", second)
    expect run_command("write a.json b.json")
      == CommandResult { stdout: paragraphs.join("\n\n") + "\n" }
  })
}

test "write puts quotes around a place in lower case, but not a name" with scenarios {
  input = `[{"owners": [{"name": "the artist", "place": "near Paris", `
    + `"acquired": {"when": {"year": 1901}, "bound": "by"}, `
    + `"notes": ["see [1],[2]"], "then": "end"}]}]`
  with_tool(() => {
    expect run_command("write", input: input)
      == CommandResult { stdout: `the artist, "near Paris", by 1901 (see [1],[2]).` + "\n" }
  })
}

// Screening with `custody`

test "custody finds a gap, a transfer, a clear record and a start" with scenarios {
  expect_rows([
    (
      "Ann Lee, Paris, 1901; Bob Ray, Vienna, 1925-1936. Cy Dow, Zurich, by 1950; City Museum, 1962.",
      ["gap|1936|1950|Bob Ray|Cy Dow"],
    ),
    (
      "Ann Lee, Paris, 1901; Bob Ray, Vienna, 1925; Cy Dow, Berlin, 5 March 1938; City Museum, 1962.",
      ["transfer|1938|1938|Bob Ray|Cy Dow"],
    ),
    ("Ann Lee, Paris, 1850. Bob Ray, Boston, 1925; City Museum, 1962.", ["clear|||Bob Ray|"]),
    ("Cy Dow, New York, 1951; City Museum, 1962.", ["start||1951||Cy Dow"]),
  ])
}

test "custody takes years from vague dates" with scenarios {
  expect_rows([
    (
      "Ann Lee, 19th century; Bob Ray, c. 1910; Cy Dow; City Museum, 1950s.",
      ["transfer|1800|1959|Ann Lee|Bob Ray", "transfer|1800|1959|Bob Ray|Cy Dow"],
    ),
    ("Ann Lee, by 1900 until after 1940. Bob Ray, 1950?.", ["gap|1940||Ann Lee|Bob Ray"]),
    ("Ann Lee, 1890; Bob Ray, c. 1900. Cy Dow, before 1932.", ["clear|||Cy Dow|"]),
    ("Ann Lee, 1890-1930s; Bob Ray, after 1935.", ["transfer|1935|1939|Ann Lee|Bob Ray"]),
  ])
}

test "custody doesn't rely on the dates of an owner in doubt" with scenarios {
  expect_rows([
    (
      "Ann Lee, 1900-1920; Possibly Bob Ray, 1920-1950; City Museum, 1950.",
      ["doubt|1920|1950|Possibly Bob Ray|"],
    ),
    (
      "Ann Lee, 1900; Bob Ray, 1920 (?); City Museum, 1950.",
      ["transfer|1900|1950|Ann Lee|Bob Ray", "doubt|1900|1950|Bob Ray|"],
    ),
    ("Ann Lee, Paris?, 1920 (probably a gift); City Museum, 1950.", ["clear|||Ann Lee|"]),
    ("Ann Lee (Probably), 1990; Bob Ray, 1920.", ["start||1990||Ann Lee", "doubt||1990|Ann Lee|"]),
  ])
}

test "custody stretches a finding to an approximate or doubted date" with scenarios {
  expect_rows([
    ("Ann Lee, 1901-c. 1938; Bob Ray, 1950.", ["transfer|1938|1950|Ann Lee|Bob Ray"]),
    (
      "Ann Lee, 1901-1950; Bob Ray (?), 1940.",
      ["transfer|1940|1950|Ann Lee|Bob Ray", "doubt|1940||Bob Ray|"],
    ),
    ("Ann Lee, 1901-1920; Bob Ray, 1960?.", ["transfer|1920|1960|Ann Lee|Bob Ray"]),
    ("Ann Lee, 1901-1950. Bob Ray, c. 1944.", ["gap|1944||Ann Lee|Bob Ray"]),
  ])
}

test "custody stretches a finding no further than it has to" with scenarios {
  expect_rows([
    ("Ann Lee, 1901-c. 1949; Bob Ray, 1950.", ["clear|||Ann Lee|"]),
    ("Ann Lee, 1901-1940s?; Bob Ray, 1948.", ["clear|||Ann Lee|"]),
    ("Ann Lee, 1901 until after c. 1938; Bob Ray, 1950.", ["clear|||Ann Lee|"]),
    ("Ann Lee, 1901; Bob Ray, c. 1940; Cy Dow, 1950.", ["transfer|1901|1950|Ann Lee|Bob Ray"]),
  ])
}

test "custody reports conflicts, in whole years" with scenarios {
  expect_rows([
    ("Ann Lee, 1901-1950; Bob Ray, 1960.", ["conflict|||Ann Lee|Bob Ray"]),
    (
      "Ann Lee, 1750; Bob Ray, 1760. Cy Dow; Di Fox, by 1740; Ed Gray, 1700.",
      ["conflict|||Bob Ray|Di Fox"],
    ),
    ("Ann Lee, 1901-1950; Bob Ray, by 1960.", ["clear|||Ann Lee|"]),
    ("Ann Lee, June 1920; Bob Ray, March 1920.", ["clear|||Bob Ray|"]),
  ])
}

test "custody reports the time before the first owner and after the last" with scenarios {
  expect_rows([
    ("Ann Lee, 1932-1946.", ["clear|||Ann Lee|"]),
    ("Ann Lee, 1933-1945.", ["start||1933||Ann Lee", "end|1945||Ann Lee|"]),
    ("The Artist; Bob Ray, 1960.", ["clear|||The Artist|"]),
    ("Ann Lee, 1900 until c. 1990.", ["end|1900||Ann Lee|"]),
    ("Ann Lee.", ["start||||Ann Lee"]),
  ])
}

test "custody names each record by its file and its first line" with scenarios {
  input = """
    "Charles I", 1625-1649. Cy Dow, 1939.

    """

  file = """


    Mrs. A. B. Lee, 1901 (lot 4; p. 12);
    "Ray; Dow & Co.", 1938.

    """

  rows = """
    a.txt:3|transfer|1938|1938|Mrs. A. B. Lee|Ray; Dow & Co.
    <stdin>:1|gap|1649|1939|Charles I|Cy Dow

    """

  with_tool(() => {
    scenarios.write_file("a.txt", file)
    expect run_command("custody 1938 1938 a.txt -", input: input) == custody_result(rows)
  })
}

test "custody prints only its header if there are no records" with scenarios {
  with_tool(() => { expect run_command("custody 100 9999") == custody_result("") })
}

test "prose gets the same rows, but for record, after parse and write" with scenarios {
  input = """
    "the Artist" ,until ca.1930 ;
      "Probably  Ann Lee"; Bob Ray( Possibly ), Rome, 1935.


    "Cy Dow", from March 5, 1938 until 1940s?. "Ray; Dow & Co.", before 1950.

    """

  with_tool(() => {
    written = run_command("write", input: run_command("parse", input: input).stdout).stdout
    rows = run_command("custody 1933 1945", input: input).stdout
    expect rows.lines().size == 7
    expect run_command("custody 1933 1945", input: written)
      == CommandResult { stdout: rows.replace("<stdin>:5", "<stdin>:3") }
  })
}

// Footnote marks

test "parse drops footnote marks after transfers and gaps" with scenarios {
  expect_owners("Ann Lee, Paris, 1901;[1] Bob Ray, London.[2] Cy Dow, by 1950.[3]\n", [
    `{"name":"Ann Lee","place":"Paris","acquired":{"when":{"year":1901}},"then":"direct"}`,
    `{"name":"Bob Ray","place":"London","then":"possible_gap"}`,
    `{"name":"Cy Dow","acquired":{"when":{"year":1950},"bound":"by"},"then":"end"}`,
  ])
}

test "parse drops footnote marks after words, dates, notes and quotes" with scenarios {
  expect_owners(
    "Mrs. A. B. Lee [7], Paris[2], 1901?[3]-1910 (gift) [4][15]; \"Charles I\"[99].\n",
    [
      `{"name":"Mrs. A. B. Lee","place":"Paris","acquired":{"when":{"year":1901},"uncertain":true},`
        + `"released":{"when":{"year":1910}},"notes":["gift"],"then":"direct"}`,
      `{"name":"Charles I","then":"end"}`,
    ],
  )
}

test "an abbreviation keeps its period before a footnote mark" with scenarios {
  expect_owners("Knoedler & Co.[1]; National Gallery, Washington, D.C. [2]\n", [
    `{"name":"Knoedler & Co.","then":"direct"}`,
    `{"name":"National Gallery","place":"Washington, D.C.","then":"end"}`,
  ])
}

test "write doesn't bring footnote marks back, and keeps text that looks like one" with scenarios {
  with_tool(() => {
    parsed = run_command("parse", input: `"Lot [1]"[2], Rome[3] (see [4]) [5].[6]`)
    expect run_command("write", input: parsed.stdout)
      == CommandResult { stdout: `"Lot [1]", Rome (see [4]).` + "\n" }
  })
}

test "custody drops footnote marks" with scenarios {
  file = """
    Ann Lee, Paris, 1901;[1]
    Bob Ray, Vienna, 1925-1936. [2] Cy Dow, by 1950.[3]

    The artist[1]; Di Fox, 1920 [2].

    """

  rows = """
    works.txt:1|gap|1936|1950|Bob Ray|Cy Dow
    works.txt:4|clear|||Di Fox|

    """

  with_tool(() => {
    scenarios.write_file("works.txt", file)
    expect run_command("custody 1933 1945 works.txt") == custody_result(rows)
  })
}

test "a footnote mark inside a note doesn't hide a doubt" with scenarios {
  expect_rows([
    ("Ann Lee, 1901 (probably[1]).", ["start||||Ann Lee", "doubt|||Ann Lee|"]),
    (
      "The artist; Bob Ray (? [2][3]), 1920; Cy Dow, 1950.",
      ["transfer||1950|The artist|Bob Ray", "doubt||1950|Bob Ray|"],
    ),
    ("Ann Lee, 1901 (probably a gift[1]).", ["clear|||Ann Lee|"]),
  ])
}

// README.md warns of each of these.
test "what's left between or after marks is read as part of the record" with scenarios {
  expect_rows([
    ("Ann Lee, 1901 (probably[1],[2]).", ["clear|||Ann Lee|"]),
    ("Ann Lee, 1901; Bob Ray, Vienna.[1], & [2] Cy Dow, 1950.", ["clear|||Ann Lee|"]),
    (
      "Ann Lee, until 1901; Bob Ray.[1] [1] Letter from Cy Dow, 1950.",
      ["gap|1901|1950|Bob Ray|Letter from Cy Dow"],
    ),
  ])
}

test "a misplaced mark, another bracket or an unclear period is refused at its spot"
    with scenarios {
  (input, spot) = each(
    ("Ann Lee, 1901; Bob Ray, 1950.\n[1] See the stock book.\n", "2:1"),
    ("Ann Lee, 1901; Bob Ray, 1950.\n\n  [1] See the stock book.\n", "3:3"),
    ("Ann Lee, 1901.[1]\n\n  [1] See the stock book.\n", "3:3"),
    ("\u{feff}[1] Ann Lee.\n", "1:1"),
    ("Ann[1]Lee, Paris.\n", "1:4"),
    ("Claude Monet [1840-1926], Giverny.\n", "1:14"),
    ("Charles I.[1] Oliver Cromwell.\n", "1:10"),
    ("Ann Lee.[1]\n\nAnn Lee;[1]\nZoë[2]; Charles I.[3] Oliver Cromwell.\n", "4:18"),
  )
  command = each("parse", "custody 1933 1945")
  with_tool(() => expect_refusal(run_command(command, input: input), "<stdin>:{spot}"))
}

test "a list of footnote marks is refused at its punctuation" with scenarios {
  (input, spot) = each(
    ("Ann Lee, 1901; Bob Ray, Vienna.[1],[2] Cy Dow, 1950.\n", "1:35"),
    ("Ann Lee, Paris;[1]-[3] Bob Ray.\n", "1:19"),
    ("Ann Lee, Paris;[1] - [3] Bob Ray.\n", "1:20"),
    ("Ann Lee[1],[2] Paris.\n", "1:11"),
  )
  command = each("parse", "custody 1933 1945")
  with_tool(() => expect_refusal(run_command(command, input: input), "<stdin>:{spot}", "[1][2]"))
}

// Mistakes in the input

test "a mistake in any file leaves no output, and all are reported" with scenarios {
  with_tool(() => {
    expect run_command("parse ann bad -", input: "Bob") == CommandResult {
      exit_code: 1,
      stderr: """
        bad:1:10: this period could be a gap or part of a name; put the whole name or place in quotes, with the period inside them only if it's part of it
          Charles I. Ann Lee.
                   ^
        <stdin>:1:4: a paragraph has to end with a period
          Bob
             ^

        """,
    }

    expect_refusal(run_command("write ann"), "ann:1:1")
  })
}

test "a mistake's spot counts from the top of its own file, and takes in the indent"
    with scenarios {
  with_tool(() => {
    scenarios.write_file("a.txt", "Ann Lee (gift.\n")
    scenarios.write_file("b.txt", "Bob Ray.\n\n  Cy Dow, 1910-1901.\n")
    refused = run_command("parse a.txt b.txt")
    expect_refusal(refused, "a.txt:1:9")
    expect refused.stderr.contains("\nb.txt:3:16: ")
  })
}

test "custody reports mistakes and missing files just as parse does" with scenarios {
  input = "Ann Lee, 1901.\n\nCharles I. Oliver Cromwell.\n"
  with_tool(() => {
    expect_refusal(run_command("custody 1933 1945", input: input), "<stdin>:3:10")

    files = each("", " ann bad -", " bad x")
    expect run_command("custody 1933 1945{files}", input: input)
      == run_command("parse{files}", input: input)
  })
}

test "wording after a comma isn't taken for a place" with scenarios {
  (input, spot) = each(
    ("Ann Lee, Paris, sold, 1920.\n", "1:17"),
    ("Ann Lee, or possibly Bob Ray, 1901.\n", "1:10"),
    ("Ann Lee, near Paris.\n", "1:10"),
  )
  advice = "wording goes in a note, and such a place in quotes"
  command = each("parse", "custody 1933 1945")
  with_tool(() => expect_refusal(run_command(command, input: input), "<stdin>:{spot}", advice))
}

test "an extra field in when isn't blamed on the year" with scenarios {
  extra = each(`"uncertain":true`, `"month":"1901-03"`, `"year":1902`)
  input =
    `[{"owners":[{"name":"Ann Lee","acquired":{"when":{"year":1901,` + extra + `}},"then":"end"}]}]`
  with_tool(() => expect_refusal(run_command("write", input: input), "<stdin>:1:50", "exactly one"))
}

test "an extra field is pointed to in its own when, whatever braces come before" with scenarios {
  input = `[{"owners":[{"name":"Ann {Lee}",`
    + "\n"
    + `"released":{"when":{"decade":1920,"circa":true}},"then":"end"}]}]`
  with_tool(() => expect_refusal(run_command("write", input: input), "<stdin>:2:20", "exactly one"))
}

// Wrong commands and missing files

test "a missing file or a wrong command exits with 2" with scenarios {
  with_tool(() => {
    expect run_command("parse ann x")
      == CommandResult { exit_code: 2, stderr: "provenance: \"x\": no such file or folder\n" }
    expect run_command("").exit_code == 2
    expect run_command("--help").stdout.contains("usage")
  })
}

test "a missing file is reported in place of the mistakes before it" with scenarios {
  with_tool(() => {
    expect run_command("parse bad x")
      == CommandResult { exit_code: 2, stderr: "provenance: \"x\": no such file or folder\n" }
  })
}

test "a span that isn't two years in order is a wrong command" with scenarios {
  span = each(
    "1945 1933",
    "99 1945",
    "1933 10000",
    "1933",
    "",
    "1933 ann",
    "1930s 1945",
    "+1933 1945",
    "0933 1945",
  )
  with_tool(() => {
    refused = run_command("custody {span}", input: "Ann Lee, 1901.\n")
    expect refused.exit_code == 2 and refused.stdout == ""
  })
}
