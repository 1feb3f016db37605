import ./documents

test "no file's name can split a row" {
  (name, shown) = each(
    ("a\tb\nc\r", `a\x09b\x0ac\x0d`),
    ("\u{1b}[2J", `\x1b[2J`),
    (` é "a\b"`, ` é "a\b"`),
    (`{"a"}`, `{"a"}`),
  )
  records = documents.read<Record>(name, "Ann.")
  expect table_of(records, YearSpan { from: 1933, to: 1945 })
    == "{header}{shown}:1\tstart\t\t\t\tAnn\n"
}
