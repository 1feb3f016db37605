import random
import ./custody_model
import ./drawing
import ./reader
import ./writer

fn number_text(number: Int?) -> Text { number.map(known => "{known}") else "" }

// Returns each finding as "kind earliest-latest owner>next".
fn described(findings: [Finding]) -> List<Text> {
  findings.map(finding => {
    years = "{number_text(finding.years.earliest)}-{number_text(finding.years.latest)}"
    "{finding.kind.name} {years} {number_text(finding.owner)}>{number_text(finding.next)}"
  })
}

fn findings_in(paragraph: Str, from: Year = 100, to: Year = 9999) -> List<Text> {
  described(screen(reader.read_paragraph(paragraph), YearSpan { from, to }))
}

test "findings come in the record's order, and take their years from any date around them" {
  expect findings_in("Ann Lee, after 1900; Bob Ray. Cy Dow?, 1700; Di Fox, by 1950 until 1960s.")
    == [
      "start -1950 >0",
      "transfer 1900-1950 0>1",
      "gap 1700-1950 1>2",
      "doubt 1700-1950 2>",
      "transfer 1900-1950 2>3",
      "end 1960- 3>",
    ]
}

test "a transfer is within the dates on both of its sides, and a gap runs between them" {
  expect findings_in("The artist, until 1930s; Bob Ray, 20th century.")
    == ["transfer 1930-1939 0>1"]
  expect findings_in("The artist, until 20th century; Bob Ray, 1930s.")
    == ["transfer 1930-1939 0>1"]
  expect findings_in("The artist, until 1930s. Bob Ray, 20th century.") == ["gap 1930-2000 0>1"]
  expect findings_in("The artist, until 20th century. Bob Ray, 1930s.") == ["gap 1900-1939 0>1"]
}

test "only a first owner who's just the artist has always had the work" {
  expect findings_in(each("the artist.", `"THE ARTIST", Paris, 1950 (gift).`)) == ["clear - 0>"]
  expect findings_in(each("the artist's widow.", "artist.")) == ["start - >0"]
  expect findings_in("Ann Lee; the artist.") == ["start - >0", "transfer - 0>1"]
  expect findings_in("the artist (?).") == ["doubt - 0>"]
}

test "a parting date ends the record, even if it gives no years" {
  expect findings_in("the artist, until {each("c. 1950", "1950?", "by 1950")}.") == ["end - 0>"]
  expect findings_in("the artist, until 1950 (?).") == ["doubt - 0>", "end - 0>"]
}

test "a name that contains a word of doubt, or a note that's just one, puts the owner in doubt" {
  word = each("?", "possibly", "PROBABLY")
  entry = each(
    "Ann {word} Lee, 1901",
    "\"Lee,{word}\", 1901",
    "Ann (a) ({word}), Rome, 1901",
    "Ann, Rome ( {word} ), 1901",
    "Ann, 1901 (a) ({word})",
  )
  expect findings_in("{entry}.") == ["start - >0", "doubt - 0>"]
}

test "a note's marks, and then the spaces at its ends, are set aside, and nothing else is" {
  doubted = each("probably[1]", "? [2][3]", "[99] Possibly [1] [2]", "[1]PROB[2]ABLY")
  expect findings_in("Ann, 1901 ({doubted}).") == ["start - >0", "doubt - 0>"]
  expect findings_in("Ann ({doubted}), 1901.") == ["start - >0", "doubt - 0>"]
  expect findings_in("Ann, Rome ({doubted}), 1901.") == ["start - >0", "doubt - 0>"]

  other = each("[1]", "?[100]", "?[01]", "?[a]", "?[1[2]]", "?[1]?", "?[1],[2]", "prob [1]ably")
  expect findings_in("Ann, 1901 ({other}).") == ["start -1901 >0"]
}

test "other wording puts nobody in doubt" {
  entry = each(
    "Perhaps Ann",
    "Ann, Rome?",
    `Ann, "probably Rome"`,
    "Ann, Probably Rome",
    "Ann (probably a gift)",
    "Ann (??)",
  )
  expect findings_in("{entry}, 1901.") == ["start -1901 >0"]
}

test "a finding is kept if it touches either end of the span" {
  paragraph = "the artist, until 1930. Bob Ray, 1940."
  expect findings_in(paragraph, 1920, 1929) == ["clear - 0>"]
  expect findings_in(paragraph, 1920, 1930) == ["gap 1930-1940 0>1"]
  expect findings_in(paragraph, 1935, 1935) == ["gap 1930-1940 0>1"]
  expect findings_in(paragraph, 1940, 1950) == ["gap 1930-1940 0>1"]
  expect findings_in(paragraph, 1941, 1950) == ["clear - 1>"]
}

test "a clear record names the owner who had the work throughout" {
  paragraph = "Ann Lee, 1900; Bob Ray?; Cy Dow, 1920; Di Fox, 1920-1930. Ed Gray, 1930-1950."
  expect findings_in(paragraph, 1921, 1929) == ["clear - 3>"]
  expect findings_in(paragraph, 1931, 1949) == ["clear - 4>"]
}

test "a conflict names the first owner at odds with an earlier one, and the nearest of those" {
  (from, to) = each((100, 100), (1933, 1945), (9999, 9999))
  expect findings_in(
    "Ann Lee, 1990; Bob Ray, 1990s. Cy Dow, by 1995; Di Fox, until 1980; Ed Gray, 1700.",
    from,
    to,
  ) == ["conflict - 1>3"]
  expect findings_in("Ann Lee, 1990; Bob Ray, 20th century; Cy Dow, 1980.", from, to)
    == ["conflict - 0>2"]
}

test "the two sides of a semicolon have to meet, but those of a gap only have to be in order" {
  expect findings_in("the artist, until 1950; Bob Ray, {each(1949, 1951)}.") == ["conflict - 0>1"]
  expect findings_in("the artist, until 1950. Bob Ray, 1949.") == ["conflict - 0>1"]
  expect findings_in("the artist, until 1950. Bob Ray, 1951.") == ["gap 1950-1951 0>1"]
  expect findings_in("the artist, until before 1950; Bob Ray, after 1950.")
    == ["transfer 1950-1950 0>1"]
}

test "dates that give no years are at odds with nothing" {
  expect findings_in("the artist, until {each("c. 1990", "1990?")}; Bob Ray, 1920.")
    == ["transfer 1920-1990 0>1"]
  expect findings_in("the artist, until 1990 (?); Bob Ray, 1920.")
    == ["doubt -1990 0>", "transfer 1920-1990 0>1"]
}

test "a finding stretches to the nearest year of a date, heeding its bound" {
  (date, years) = each(
    ("c. 1930s", "1939-1950"),
    ("1960s?", "1950-1960"),
    ("20th century?", "1950-1950"),
    ("by c. 1938", "1938-1950"),
    ("before 1960?", "1950-1950"),
    ("after c. 1938", "1950-1950"),
    ("after c. 1960", "1950-1960"),
    ("c. 9999", "1950-9999"),
  )
  expect findings_in("the artist, until {date}; Bob Ray, 1950.") == ["transfer {years} 0>1"]
  expect findings_in("the artist, until 1950; Bob Ray, {date}.") == ["transfer {years} 0>1"]
}

test "a start and an end stretch too, and their unknown years stay unknown" {
  expect findings_in("Ann Lee, c. 1940-1920.") == ["start -1940 >0", "end 1920- 0>"]
  expect findings_in("Ann Lee, 1950-1940?.") == ["start -1950 >0", "end 1940- 0>"]
}

test "a doubt stretches to a neighbor's date across a semicolon, but not across a gap" {
  paragraph = "the artist, 1950-c. 1940; Bob Ray?; Cy Dow, c. 1970-1960."
  expect findings_in(paragraph)[1] == "doubt 1940-1970 1>"
  expect findings_in(paragraph.replace(";", "."))[1] == "doubt 1950-1960 1>"
}

test "drawn records get the model's findings, before and after they're rewritten" (seed: Int) {
  var rng = random.new(seed)
  for _ in 0..100 {
    timeline = reader.read_paragraph(drawing.draw_history(edit rng)) catch _ { continue }
    from = 1895 + rng.below(30)
    span = YearSpan { from, to: from + rng.below(3) }
    findings = screen(timeline, span)
    expect findings == custody_model.findings_of(timeline.owners, span.from, span.to)
    expect screen(reader.read_paragraph(writer.write_paragraph(timeline)), span) == findings
  }
}

// This doesn't use the model, which would share a mistake in the rule.
test "marks in a note never change the findings, wherever they are in it" (seed: Int) {
  var rng = random.new(seed)
  for _ in 0..20 {
    text = drawing.draw_history(edit rng)
    expected = findings_in(text) catch _ { continue }
    var is_in_note = false
    for at, byte in text.bytes {
      // Nothing is put between brackets, where it would spoil a mark that's already there.
      if is_in_note and text[..at].count("[") == text[..at].count("]") {
        is_at_edge = byte == ')' or text[at - 1] == '('
        marks = if is_at_edge and rng.below(2) == 0 { " [7] [42] " } else { "[7][42]" }
        expect findings_in("{text[..at]}{marks}{text[at..]}") == expected
      }

      if byte is '(' | ')' { is_in_note = byte == '(' }
    }
  }
}

test "drawn records have every kind of finding, so the model is tried on each" {
  var rng = random.new(1), kinds = List<Kind>()
  for _ in 0..500 {
    timeline = reader.read_paragraph(drawing.draw_history(edit rng)) catch _ { continue }
    kinds.extend(screen(timeline, YearSpan { from: 1905, to: 1906 }).map(finding => finding.kind))
  }

  expect Kind.all.all(kind => kinds.count(found => found == kind) >= 20)
}
