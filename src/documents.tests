import ./prose_model

fn names_in(prose: Str) -> List<List<Text>> {
  read<Record>("f", prose).map(record => record.timeline.owners.map(owner => "{owner.name}"))
}

// Returns the first line of each message.
fn complaints<T: Item>(file: [u8]) -> List<Text> {
  _ = read<T>("f", file) catch e { return e.messages.map(text => "{text.cut('\n').0}") }
  []
}

test "blank lines separate records, and other line breaks are spaces" {
  prose = "\u{feff}\nAnn\nLee; Bob Ray.\n Cy.\n \t\n\nDee.".replace("\n", each("\n", "\r\n"))
  expect names_in(prose) == [["Ann Lee", "Bob Ray", "Cy"], ["Dee"]]
  expect names_in(each("", "\n \n")).is_empty()
}

test "each paragraph's mistake is reported, and a note can't run into the next one" {
  expect complaints<Record>("Ann;\nZoë (a.\n\nBob.\n\nb) Cy.\n\nDee\n") == [
    "f:2:5: this parenthesis is never closed",
    "f:6:2: this character is only allowed inside straight quotes or a note",
    "f:8:4: a paragraph has to end with a period",
  ]
}

test "bytes that aren't UTF-8 are pointed to" {
  file = concat(["é\nZo", [0xeb], "."])
  expect complaints<Record>(file) == ["f:2:3: this isn't UTF-8 text"]
  expect complaints<Timeline>(file) == complaints<Record>(file)
}

test "a mistake in JSON is pointed to" {
  expect complaints<Timeline>(`[{"owners": [` + "\n" + `  {"name": "", "then": "end"}]}]`) == [
    `f:2:12: "[0].owners[0].name": must be one line that isn't empty, with only single spaces between its words`,
  ]
  expect complaints<Timeline>("[\n é")[0].starts_with("f:2:2: ")
}

test "an extra field in any object of a timeline is never blamed on a good one" {
  when = each(
    `"year":1901`,
    `"ye\u0061r" : 1901 `,
    `"month":"1901-03"`,
    `"day":"1901-03-05"`,
    `"decade":1920`,
    `"century":18`,
  )
  extra = each(`"x":1`, `"year":1901`, `"x":{"when":{}}`)
  date = `{"when": { ` + when + `},"circa":true}`
  owner = `{"name":"Bob","acquired":` + date + `,"released":` + date + `,"then":"end"}`
  file = `[{"owners":[{"name":"Ann","then":"end"}]},{"owners":[` + owner + "]}]"
  expect complaints<Timeline>(file).is_empty()

  var openings = List<Size>()
  for at, byte in file.bytes {
    if byte == '{' { openings.push(at) }
    if byte != '}' { continue }

    opening = openings.pop() else panic("the braces are in pairs")
    message = complaints<Timeline>("{file[..at]},{extra}{file[at..]}")[0]
    spot = (message.split(':').get(2)?.to_int() else panic("there's a column")) - 1
    is_when = file[..opening].ends_with(`"when": `)
    expect message.ends_with(`.when": takes exactly one field`) == is_when
    expect if is_when { spot == opening } else { at < spot <= at + extra.size }
  }
}

test "a wrong field in when keeps its own reason, even with an extra one after it" {
  (field, reason) = each(
    (`"year":19`, "must be 100 to 9999"),
    (`"decade":1901`, "must be a year that ends in 0"),
    (`"month":"1901-03,"`, "must be a year and month"),
    (`"{\"year":1901`, "its name must be"),
  )
  file = `[{"owners":[{"name":"Ann","acquired":{"when":{` + field + `,"x":1}},"then":"end"}]}]`
  expect complaints<Timeline>(file)[0].contains(reason)
}

test "a carriage return without a line feed is refused, even at the end of the file" {
  expect complaints<Record>("Ann.\r") == ["f:1:5: a control character isn't allowed"]
  expect complaints<Record>("Ann.\n\n\r") == ["f:3:1: a control character isn't allowed"]
}

// `mistake` is the column of the mistake in a line that has one.
table Line | text: Str               | mistake: Int? {
  empty    | ""                      | none
  spaces   | " \t"                   | none
  plain    | "Ann Lee."              | none
  indented | "\t Zoë Ray, 1901?. "   | none
  unclear  | "Zoë Ray; Henry V. Cy." | 17
}

test "no record is lost or joined to another, and no mistake is misplaced" (
  lines: List<Line>,
  has_crlf: Bool,
  has_bom: Bool,
) {
  var paragraphs = List<Text>(), sources = List<Text>(), spots = List<Text>()
  var is_open = false, is_faulty = false
  for index, line in lines {
    if line is :empty | :spaces {
      is_open = false
      is_faulty = false
      continue
    }

    if not is_open {
      paragraphs.push("")
      sources.push("f:{index + 1}")
    }

    is_open = true
    paragraphs[paragraphs.size - 1].add(" {line.text}")
    if line.mistake is some(column) and not is_faulty {
      spots.push("f:{index + 1}:{column}:")
      is_faulty = true
    }
  }

  file = (if has_bom { "\u{feff}" } else { "" })
    + lines.map(line => line.text).join(if has_crlf { "\r\n" } else { "\n" })
  expect complaints<Record>(file).map(message => "{message.cut(' ').0}") == spots
  if spots.is_empty() {
    records = read<Record>("f", file)
    expect records.map(record => record.source) == sources
    expect timelines_of(records)
      == paragraphs.map(paragraph => Timeline { owners: prose_model.owners_in(paragraph) })
  }
}
