// These tests run the real main on a simulated machine.
import server/scenarios { CommandResult, run_command }

const sample = """
  Mrs. J. P. Morgan (1842-1924), Paris, France, c. 1901–1910? (lot 4; see p. 12); "Lee & Co.". Zoë Ray, Jr., by 5 March 1950.

  "Ann \\"Nan\\" Lee", 18th century until May 1801; Museum, Washington, D.C.

  """

fn with_tool(scene: fn()) {
  files = [("sample", sample), ("ann", "Ann Lee."), ("bad", "Charles I. Ann Lee.")]
  scenarios.run(main, autostart: false, files: files.map(x => (x.0, x.1.bytes)), scene)
}

test "parse prints timelines as JSON" with scenarios {
  with_tool(() => {
    expect run_command("parse", input: "A. Lee, 1901?. Bob.") == CommandResult {
      stdout: """
        [
          \{
            "owners": [
              \{
                "name": "A. Lee",
                "acquired": \{
                  "when": \{
                    "year": 1901
                  },
                  "uncertain": true
                },
                "then": "possible_gap"
              },
              \{
                "name": "Bob",
                "then": "end"
              }
            ]
          }
        ]

        """,
    }
  })
}

test "write undoes parse, for files and standard input in order" with scenarios {
  with_tool(() => {
    parsed = run_command("parse ann - sample", input: "Bob.")
    expect run_command("write", input: parsed.stdout)
      == CommandResult { stdout: "Ann Lee.\n\nBob.\n\n{sample}" }
  })
}

test "no paragraphs make no timelines" with scenarios {
  with_tool(() => {
    expect run_command("parse") == CommandResult { stdout: "[]\n" }
    expect run_command("write", input: "[]") == CommandResult {}
  })
}

test "a mistake in any file leaves no output, and all are reported" with scenarios {
  with_tool(() => {
    expect run_command("parse ann bad -", input: "Bob") == CommandResult {
      exit_code: 1,
      stderr: """
        bad:1:10: this period could be a gap or part of a name; put the whole name or place in quotes, with the period inside them only if it's part of it
          Charles I. Ann Lee.
                   ^
        <stdin>:1:4: a paragraph has to end with a period
          Bob
             ^

        """,
    }

    refused = run_command("write ann")
    expect refused.exit_code == 1
      and refused.stdout == ""
      and refused.stderr.starts_with("ann:1:1: ")
  })
}

test "a missing file or a wrong command exits with 2" with scenarios {
  with_tool(() => {
    expect run_command("parse ann x")
      == CommandResult { exit_code: 2, stderr: "provenance: \"x\": no such file or folder\n" }
    expect run_command("").exit_code == 2
    expect run_command("--help").stdout.contains("usage")
  })
}
