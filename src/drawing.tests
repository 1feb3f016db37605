// Draws prose that mostly follows the convention, and then puts slips in it. Text that's drawn
// evenly would nearly always be refused at its first word.
import random { Rng }
import ./convention
import ./date_model

// Returns one of `choices`, which have bars between them.
fn pick(edit rng: Rng, choices: Str) -> Text {
  all = choices.split('|').list()
  all[rng.below(all.size)]
}

const years = "1899|1900|1901|1901|1909|1910|2000|1904|100|9999|99|10000|0901"

fn draw_span(edit rng: Rng) -> List<Text> {
  year = pick(edit rng, years)
  month = pick(edit rng, "February|February|{date_model.months.join("|")}|Mar|march")
  day = pick(edit rng, "1|5|28|29|30|31|32|0|05")
  match rng.below(7) {
    0 => [
      pick(edit rng, "1st|2nd|3rd|11th|12th|13th|19th|20th|21st|99th|100th|0th|2th|18"),
      " ",
      "century",
    ]
    1 => [year, "s"]
    2 => [month, " ", year]
    3 => [day, " ", month, " ", year]
    4 => [month, " ", day, pick(edit rng, ", |, |,| , "), year]
    else => [year]
  }
}

fn draw_date(edit rng: Rng) -> List<Text> {
  var pieces = List<Text>()
  if rng.below(3) == 0 { pieces.append([pick(edit rng, "before|by|after"), " "]) }
  if rng.below(4) == 0 {
    pieces.append([pick(edit rng, "c.|ca.|circa"), pick(edit rng, " | |")])
  }

  pieces.append(draw_span(edit rng))
  if rng.below(4) == 0 { pieces.push("?") }
  pieces
}

pub fn draw_dates(edit rng: Rng) -> List<Text> {
  var pieces = List<Text>()
  if rng.below(4) == 0 { pieces.append([pick(edit rng, "from|until"), " "]) }
  pieces.append(draw_date(edit rng))
  if rng.below(2) == 0 {
    space = pick(edit rng, " | |")
    pieces.append([space, pick(edit rng, "-|–|until"), space])
    pieces.append(draw_date(edit rng))
  }

  pieces
}

// One or more words of each kind that the rules for periods tell apart.
pub const sample_words: List<Text> = """
  Holford Theo Smith Lee van med & and of J É E\u{301} v I V X J.P J.-P D.C Mrs Geo Lt.-Col St Co Jr
  Ph.D M.D II LLC Mfg MRS co NY d'A d'E\u{301} The\u{301}o Theo's 王 北京 Jean-B Lee/Co A–B Lee-Mfg
  O'C Lee–St Lee&Co Theo’s d'Arcy A/S Lee/J Jansz Janszn Jansdr ? March by c
  """.words()
  .map(word => "{word}")

const listed_words = convention.abbreviations + convention.after_comma + convention.joiners

fn draw_word(edit rng: Rng) -> Text {
  match rng.below(5) {
    0 => listed_words[rng.below(listed_words.size)] + pick(edit rng, ".|.|")
    1 | 2 => sample_words[rng.below(sample_words.size)] + pick(edit rng, ".||")
    else => pick(edit rng, "Ann|Holford|London|Zoë|Christie's")
  }
}

// What goes inside quotes or a note.
fn draw_content(edit rng: Rng) -> Text {
  scraps = `Lee|Lee|Co.|. |; |, | |  |(a)|\\|1901|é|\"|\(|\)|"|(|)`
  List.filled_by(1 + rng.below(3), _ => pick(edit rng, scraps)).join("")
}

fn draw_phrase(edit rng: Rng) -> List<Text> {
  if rng.below(6) == 0 { return [`"`, draw_content(edit rng), `"`] }

  var pieces: List<Text> = [draw_word(edit rng)]
  for _ in 0..rng.below(3) {
    pieces.append([pick(edit rng, " | | |\r\n\t"), draw_word(edit rng)])
  }

  pieces
}

fn draw_notes(edit rng: Rng) -> List<Text> {
  var pieces = List<Text>()
  while rng.below(6) == 0 {
    pieces.append([pick(edit rng, " (|("), draw_content(edit rng), ")"])
  }

  pieces
}

fn draw_entry(edit rng: Rng) -> List<Text> {
  commas = ", |, |,| , "
  var pieces = draw_phrase(edit rng)
  if rng.below(8) == 0 {
    pieces.append([", ", pick(edit rng, "Jr.|II|M.D.|Ph.D|Ltd")])
  }

  pieces.append(draw_notes(edit rng))
  while rng.below(5) < 2 {
    pieces.append([pick(edit rng, commas)] + draw_phrase(edit rng))
  }

  pieces.append(draw_notes(edit rng))
  if rng.below(4) == 0 {
    pieces.append([pick(edit rng, commas)] + draw_dates(edit rng))
  }

  pieces + draw_notes(edit rng)
}

pub fn draw_paragraph(edit rng: Rng) -> List<Text> {
  var pieces = draw_entry(edit rng)
  for _ in 0..rng.below(3) {
    pieces.append([pick(edit rng, ". |. |.\n|; |;| ; ")] + draw_entry(edit rng))
  }

  pieces + ["."]
}

// Joins the pieces, and half of the time first drops, repeats or adds one or two.
pub fn with_slips(edit rng: Rng, take pieces: List<Text>, strays: Str) -> Text {
  var changed = pieces
  for _ in 0..max(rng.below(4) - 1, 0) {
    at = rng.below(changed.size)
    match rng.below(4) {
      0 => changed[at] = ""
      1 => changed[at] = changed[at].repeat(2)
      else => changed[at].add(pick(edit rng, strays))
    }
  }

  changed.join("")
}

// What a catalogue might put between two footnote marks.
pub fn draw_list_separator(edit rng: Rng) -> Text {
  spaces = "||| | \t|\n|\r\n "
  pick(edit rng, spaces) + pick(edit rng, ",|-|–|/|&") + pick(edit rng, spaces)
}

// Returns the pieces with footnote marks after some of them, and now and then a list or a near
// miss.
pub fn with_footnotes(edit rng: Rng, pieces: [Text]) -> List<Text> {
  var marked = List<Text>()
  for piece in pieces {
    marked.push(piece)
    while rng.below(8) == 0 {
      marked.push(pick(edit rng, "|||| | | \t|\n"))
      marked.push(
        if rng.below(10) == 0 {
          pick(edit rng, "[0]|[07]|[100]|[a]|[1, 2]|[1[2]]")
        } else {
          "[{1 + rng.below(99)}]"
        }
      )
      if rng.below(20) == 0 { marked.append([draw_list_separator(edit rng), "[2]"]) }
    }
  }

  marked
}

fn draw_date_near(edit rng: Rng, year: Int) -> Text {
  span = match rng.below(10) {
    0 => pick(edit rng, "19th century|20th century")
    1 => "{year / 10}0s"
    2 => "{pick(edit rng, "March|5 June")} {year}"
    else => "{year}"
  }

  pick(edit rng, "|||||by |before |after |c. ") + span + pick(edit rng, "|||||||||?")
}

// Draws a record whose dates are mostly in order, from about 1900, and often in the same year.
pub fn draw_history(edit rng: Rng) -> Text {
  var entries = "", year = 1898
  for at in 0..=rng.below(6) {
    if at > 0 { entries.add(pick(edit rng, "; |; |. ")) }
    entries.add(pick(edit rng, "Ann Lee|Ann Lee|Bob Ray, Rome?|The Artist|Probably Cy Dow"))
    if rng.below(8) == 0 {
      entries.add(pick(edit rng, " (?)| (Possibly)| (possibly sold)| (probably [1])| (?[100])"))
    }

    acquired = year + rng.below(3) - 1
    year = acquired + rng.below(8)
    entries.add(match rng.below(5) {
      0 => ""
      1 => ", until {draw_date_near(edit rng, year)}"
      2 => ", {draw_date_near(edit rng, acquired)} until {draw_date_near(edit rng, year)}"
      else => ", {draw_date_near(edit rng, acquired)}"
    })
  }

  entries + "."
}
