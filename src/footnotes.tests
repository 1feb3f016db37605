import ./helpers { expect_mistake }

fn dropped(paragraph: Str) -> Text { without(paragraph, find_cuts(paragraph)) }

test "a mark is dropped with the spaces and tabs before it, and with none after it" {
  expect dropped("Ann[1] Lee \t[99], 1901;[15][4] [4]\r\nZoë.[10]") == "Ann Lee, 1901;\r\nZoë."
  expect dropped("Ann [1] .") == "Ann ."
}

test "just the numbers from 1 to 99 are marks" {
  for number in 0..=200 {
    expect (dropped("Ann[{number}].") == "Ann.") == (1 <= number <= 99)
  }

  other = each("[01]", "[00]", "[]", "[a]", "[1a]", "[1, 2]", "[ 1]", "[1 ]", "[+1]", "[١]", "[1")
  expect find_cuts("Ann {other}").is_empty()
}

test "dropping a mark doesn't make another" { expect dropped("Ann [1[2]].") == "Ann [1]." }

test "what looks like a mark is text in quotes and notes, wherever it is in them" {
  enclosed =
    each(`"Lot [1]"`, `"[1]a \" [2] ("`, `"a\\"`, `(a (b) [1])`, `(12" \) [1]b)`, "(a\n[1])")
  expect dropped("Ann[3] {enclosed}[4].") == "Ann {enclosed}."
}

test "nothing is dropped after quotes or a note that the reader will refuse" {
  faulty = each(`"a[2]`, "(a[2]", `(a\b)[2]`)
  expect dropped("Ann[1] {faulty}") == "Ann {faulty}"
}

test "a mark can't begin a line" {
  opening = each("", "Ann.\n", "Ann.[2]\r\n")
  expect_mistake(opening + each("", " \t") + each("^[1] See.", "^[1][2]"), :footnote_begins_line)
}

test "a mark can't have a letter or a digit straight after it" {
  expect_mistake(
    each("Ann^[1]", "Ann [2]^[1]") + each("Lee", "é", "王", "7", "٣"),
    :footnote_runs_on,
  )
}

test "a comma, a dash, a slash or & can't stand alone between marks" {
  before = each("", " \t", "\r\n")
  after = each("", " ", "\n ")
  separator = each(",", "-", "–", "/", "&")
  expect_mistake("Ann[7][1]{before}^{separator}{after}[23], [4]Lee", :footnote_list)
}

test "other punctuation beside marks belongs to the record" {
  expect dropped("Ann[1];[2] Bob Ray[3].[4]") == "Ann; Bob Ray."
  expect dropped("Ann[1], Rome,[2] 1901[3]?[4]-1910[5].") == "Ann, Rome, 1901?-1910."
  expect dropped(`"[1]/[2]"[3], "[4]" ([5],[6]).`) == `"[1]/[2]", "[4]" ([5],[6]).`
  expect dropped("Ann[1],[100]") == "Ann,[100]"
}

test "an offset is taken back to the same character, or to the end" {
  paragraph = "Zoë [1][22], a\t[3]"
  expect [0, 2, 4, 5, 6, 7].map(at => offset_before_cuts(at, find_cuts(paragraph)))
    == [0, 2, 12, 13, 14, 19]
}
