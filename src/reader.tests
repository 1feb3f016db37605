import json
import random
import ./convention { abbreviations }
import ./drawing
import ./helpers { expect_mistake, year }
import ./prose_model
import ./word_model
import ./words

fn timeline_in(paragraph: Str) -> Timeline? {
  read_paragraph(paragraph) catch _ { none }
}

// Entries and their mistakes

test "a paragraph with every part" {
  paragraph = """
    Mrs. J. P. Morgan (1842-1924), St. Louis, Missouri (?), c. 1901-1910? (lot 4; see p. 12) (a gift);
    "Gallery 291", until 1915. Ann Lee (dealer). National Gallery of Art, Washington, D.C.
    """
  expect read_paragraph(paragraph).owners == [
    Owner {
      name: "Mrs. J. P. Morgan",
      name_notes: ["1842-1924"],
      place: "St. Louis, Missouri",
      place_notes: ["?"],
      acquired: Date { ..year(1901), circa: true },
      released: Date { ..year(1910), uncertain: true },
      notes: ["lot 4; see p. 12", "a gift"],
      then: :direct,
    },
    Owner { name: "Gallery 291", released: year(1915), then: :possible_gap },
    Owner { name: "Ann Lee", notes: ["dealer"], then: :possible_gap },
    Owner { name: "National Gallery of Art", place: "Washington, D.C.", then: :end },
  ]
}

test "a missing or misplaced terminator" {
  expect_mistake("Ann Lee^ ", :no_last_period)
  expect_mistake(`"Lee & Co."^`, :no_last_period)
  expect_mistake(
    each("^", "^.", "Ann Lee;^", "Ann Lee; ^; Bob.", "Ann, 1901. ^(a)."),
    :expected_name,
  )
  expect_mistake(each("Ann, ^.", "Ann, Rome, ^; Bob."), :expected_place)
  expect_mistake("Ann Lee ^. Bob.", :space_before_period)
  expect_mistake(each("Ann, 1901^.Bob.", "Ann (a)^..", `Ann Lee^."Bob".`), :no_space_after_period)
  expect_mistake("Ann Lee^.Bob Ray.", :stray_period)
  expect_mistake(
    each("Ann, 1901^, Bob.", "Ann (a) ^Lee.", "Ann, 1901 ^or 1902."),
    :expected_terminator,
  )
}

test "a date is never swallowed by a name or a place" {
  expect_mistake(each("Ann ^1901.", "Ann, Rome ^1901.", "Ann, In ^1901."), :bare_digit)
  expect_mistake("Ann, ^in 1901.", :lower_case_place)
  expect_mistake(each("Ann, by ^descent.", "Ann, Rome (a), ^Italy."), :expected_date)
  expect_mistake(each("Ann, ^?; Bob.", "Ann, Rome, ^before; Bob."), :expected_date)
  expect_mistake("John Spencer, ^1st Earl Spencer.", :expected_date)
}

test "text that needs protecting" {
  expect_mistake(
    each("Ann ^[b. 1850; d. 1920].", "^“A; B”.", "Ann^: Bob.", "Ann^\u{37e} Bob.", "Ann^)."),
    :bare_character,
  )
  expect_mistake(`Ann ^"Nan" Lee.`, :partly_quoted)
  expect_mistake(each(`"Ann Lee", ^Jr.`, "Ann Lee (a), ^Jr., Rome."), :misplaced_suffix)
  expect_mistake(`Ann; ^"Bob.`, :unclosed_quote)
  expect_mistake("Ann ^(a; Bob.", :unclosed_note)
  expect_mistake(`^" ".`, :empty_quote)
  expect_mistake("Ann ^().", :empty_note)
  expect_mistake(each("Ann (a^\u{1b}).", "Ann Lee.^\r\rBob Ray."), :control_character)
}

test "wording in lower case is never part of a place, in any script, unless it's quoted" {
  opening =
    each("Ann Lee, ", "Ann Lee, Jr.,", "Ann (a) ,\n", "Ann, Merion, Pa.,[1] ", `Ann, "Rome", `)
  closing = each(".", ", 1920; Bob Ray.", ", Paris (a).")
  for code in 0..0x20000 {
    letter = Char.of(u32(code)) else continue
    match unicode.category(letter).label {
      "Ll" => {
        expect read_paragraph("{opening}{letter}old to Cy Dow{closing}") fails Mistake {
          at: opening.size,
          ..,
        }

        expect timeline_in("{opening}\"{letter}old to Cy Dow\"{closing}") is not none
      }
      "Lu" | "Lt" => expect timeline_in("{opening}{letter}old to Cy Dow{closing}") is not none
      else => {}
    }
  }
}

// Scraps that the convention treats in different ways.
table Scrap | text: Str {
  word      | "Lee"
  name      | "Ann Lee"
  initial   | "J."
  suffix    | "Co."
  space     | " "
  comma     | ", "
  semicolon | "; "
  period    | ". "
  quote     | `"`
  open      | "("
  close     | ")"
  escape    | `\`
  year      | "1901"
  accent    | "é"
  footnote  | "[1]"
}

test "any text is read or refused at a spot inside it" (scraps: List<Scrap>) {
  text = scraps.map(scrap => scrap.text).join("") + "."
  _ = read_paragraph(text) catch mistake {
    expect text.slice(0, mistake.at) is not none
    return
  }
}

// Transfers and gaps

// Entries with punctuation in them, written by hand from CONVENTION.md, and what they have to give.
table Entry | prose: Str                       | owner_name: Str {
  plain     | "Ann Lee"                        | "Ann Lee"
  initials  | "Mrs. J. P. Morgan"              | "Mrs. J. P. Morgan"
  junior    | "Bob Ray, Jr., St. Louis"        | "Bob Ray, Jr."
  company   | "Lee & Co. (closed. Sold; lost)" | "Lee & Co."
  dated     | "Cy, c. 1901-c. 1910?"           | "Cy"
  quoted    | `"Dee; Eve. Fay."`               | "Dee; Eve. Fay."
  escaped   | `"Gus \"; Hal" (a\); b (c. d))`  | `Gus "; Hal`
}

test "the transfers and gaps are exactly the terminators between entries" (
  earlier: List<(Entry, Bool)>,
  last: Entry,
  is_wrapped: Bool,
) {
  var text = "", expected = List<(Text, Then)>()
  for (entry, has_gap) in earlier {
    text.add(entry.prose + if has_gap { ". " } else { "; " })
    expected.push((entry.owner_name, if has_gap { :possible_gap } else { :direct }))
  }

  text.add("{last.prose}.")
  expected.push((last.owner_name, :end))
  owners = read_paragraph(if is_wrapped { text.replace(" ", "\r\n  ") } else { text }).owners
  expect owners.map(owner => ("{owner.name}", owner.then)) == expected
}

// The model shares any mistake that's in CONVENTION.md. So the tests that use this say what a
// paragraph really means, and allow that or a request for quotes, but never another reading.
fn misreading(paragraph: Str, owner_count: Int) -> Text? {
  timeline = read_paragraph(paragraph) catch mistake {
    return if mistake.problem == :unclear_period { none } else { "{paragraph} is refused" }
  }

  found = timeline.owners.size
  if found == owner_count { none } else { "{paragraph} is read as {found}, not {owner_count}" }
}

// Whatever can be in an unquoted word, besides letters, accents and periods.
fn word_punctuation() -> List<Char> {
  var punctuation = List<Char>()
  for code in 0..=0x10ffff {
    c = Char.of(u32(code)) else continue
    if c != '.' and words.is_word_char(c) and unicode.is_punctuation_or_symbol(c) {
      punctuation.push(c)
    }
  }

  punctuation
}

test "no gap is invented after an initial or an abbreviation, whatever punctuation it follows" {
  punctuation = word_punctuation()
  initials: List<Text> = ["J", "S", "V", "É", "E\u{301}"]
  shortened = initials + abbreviations.filter(word => not word.has('.'))
  for opening in ["Ann ", "Ann O", "Ann d", "Ann Holford", "Ann Lee, ", "Ann Lee, Zoë"] {
    for c in punctuation {
      if opening.ends_with(", ") and c == '?' { continue }  // That begins dates, not a place.
      for word in shortened {
        expect misreading("{opening}{c}{word}. Holford.", owner_count: 1) is none
      }
    }
  }
}

test "no gap is invented after a patronymic, whoever the father was" {
  for father in ["Jan", "Pieter", "Harmen", "Clae", "Corneli", "Adriaen", "Daniël"] {
    // These are short for -szoon and -sdochter.
    for ending in ["sz", "szn", "zn", "sdr", "dr"] {
      for opening in ["Pieter ", "Mr. ", "Ann Lee and ", "Ann Lee, Widow of Pieter "] {
        expect misreading("{opening}{father}{ending}. Soutman.", owner_count: 1) is none
      }
    }
  }
}

// Entries that are plainly finished, and whose last word has a period of its own.
fn finished_entries() -> List<Text> {
  others: List<Text> = ["Henry V", "Amartya Sen", "Holford S.A", "Ann, Bond St", "Ann, London W"]
  others + convention.suffixes.flat_map(word => ["Holford {word}", "Ann, Holford {word}"])
}

test "no gap is hidden after a finished entry, whatever word the next owner begins with" {
  set_time_limit(120s)
  entries = finished_entries()
  for opening in abbreviations + convention.after_comma + ["Ann", "J", "van", "?"] {
    for rest in [" Holford", ". Holford", " of London", ". of London", " du Nord", "-Holford"] {
      for entry in entries {
        expect misreading("{entry}. {opening}{rest}, 1901.", owner_count: 2) is none
      }
    }
  }
}

test "no gap is hidden after a whole name, however its surname is spelled" {
  surnames = ["Holford", "d'Arcy", "d’Éon", "duPont", "al-Sabah", "'t Hart", "van Gogh", "王"]
  for surname in surnames {
    place: Text = if words.starts_in_lower_case(surname) { "Villa {surname}" } else { surname }
    for ending in abbreviations + ["S.A", "M.D", "V", "A/S", "K/S", "c/o"] {
      expect misreading("Ann {surname} {ending}. Bob Ray.", owner_count: 2) is none
      expect misreading("Ann, {place} {ending}. Bob Ray.", owner_count: 2) is none
    }
  }
}

test "no gap is hidden after a comma and a name's last word, whatever comes before them" {
  stems = drawing.sample_words + abbreviations

  // Joined initials such as J.P. are only a word with their last period.
  for previous in stems.map(stem => "{stem}.") + stems.filter(stem => word_model.is_word(stem)) {
    for ending in convention.after_comma {
      expect misreading("Ann {previous}, {ending}. Bob Ray.", owner_count: 2) is none
    }
  }
}

// Agreement with the model

// Returns true if both accept the text, and false if both refuse it at the same spot.
fn compare_with_model(text: Str) -> Bool {
  expected = prose_model.owners_in(text) catch refused {
    _ = read_paragraph(text) catch mistake {
      if refused.from <= mistake.at <= refused.to { return false }
      panic("{text} is refused at {mistake.at}, and not from {refused.from} to {refused.to}")
    }

    panic("{text} is accepted, and should be refused at {refused.from}")
  }

  found = read_paragraph(text) catch mistake { panic("{text} is refused at {mistake.at}") }
  expect found.owners == expected
  true
}

fn compare_drawn_text(seed: Int, count: Size, strays: Str, has_footnotes: Bool) {
  var rng = random.new(seed), accepted = 0
  for _ in 0..count {
    var pieces = drawing.draw_paragraph(edit rng)
    if has_footnotes { pieces = drawing.with_footnotes(edit rng, pieces) }
    if compare_with_model(drawing.with_slips(edit rng, pieces, strays)) { accepted += 1 }
  }

  // The comparison would say little if the texts were all of one kind.
  expect 0 < accepted < count
}

test "drawn text is read and refused just as the model has it" (seed: Int) {
  strays = " |\n|.|.|. |,|;|\"|(|)|\\|-|?|7|[|:|\r|\u{85}|\u{a0}|\u{2028}"
  compare_drawn_text(seed, 100, strays, has_footnotes: false)
}

test "a period is read as the model has it, after each kind of word and between any others" {
  set_time_limit(120s)
  opening = each("", "Ann Lee, ", "Ann Lee, Villa ")
  previous =
    each("", "Ann ", "J. ", "Mrs. ", "Mrs ", "St. ", "Ann & ", "van ", "d'Arcy ", "Lt.-Col. ")
  sequels: List<Text> = [
    "",
    ", Rome.",
    "; Bob.",
    " (a).",
    ` "Bob".`,
    " Bob.",
    " 王.",
    " van Gogh.",
    " & Son.",
    " of Rome.",
    " Ltd.",
    " Ltd & Son.",
    " Co. Ltd.",
    " Cie Holford.",
    " Corp. of Rome.",
  ]
  for word in drawing.sample_words {
    for sequel in sequels { _ = compare_with_model("{opening}{previous}{word}.{sequel}") }
  }
}

// Footnote marks

test "a mistake after footnote marks is pointed to where it's written" {
  expect_mistake("Zoë[1] Ray [2][3]; Charles I[4]^.[5] Bob.", :unclear_period)
  expect_mistake("Ann[1]^, [2] 99[3].", :footnote_list)
  expect_mistake("Ann[1] Lee, [2] ^99[3].", :bad_year)
  expect_mistake(`Ann[1] (a)[2] (b^\c)[3].`, :bad_escape)
  expect_mistake(each("Ann [1]^[a].", "Ann[1] ^[100].", "Ann ^[1[2]]."), :bare_character)
  expect_mistake("Ann Lee [1]^", :no_last_period)
  expect_mistake("Ann Lee[1] ^.", :space_before_period)
  expect_mistake(`Ann Lee^. [1]"Bob".`, :no_space_after_period)
  expect_mistake("Ann Lee.^\r[1]\nBob Ray.", :control_character)
}

test "a misplaced footnote mark isn't blamed on the period before it" {
  expect_mistake("Museum, Washington, D.C.\n^[1] See the stock book.", :footnote_begins_line)
  expect_mistake("Ann Lee, London.^[1]Bob Ray.", :footnote_runs_on)
}

test "drawn text with footnote marks is read and refused just as the model has it" (seed: Int) {
  strays = " |\n|.|;|\"|(|)|\\|7|[|]|\r"
  compare_drawn_text(seed, 200, strays, has_footnotes: true)
}

// This doesn't use the model, which would share a mistake in CONVENTION.md.
test "a footnote mark never adds, hides or changes a transfer or a gap" (seed: Int) {
  var rng = random.new(seed)
  for _ in 0..10 {
    text = drawing.draw_paragraph(edit rng).join("")
    plain = timeline_in(text)
    for (start, c) in unicode.char_indices(text) {
      // A mark would take a space with it, and would spoil an escape.
      if c.is_space() or c == '\\' { continue }

      at = start + c.utf8_size()
      marks = ["[42]", " [42]", "\t[7] [42]"][rng.below(3)]
      marked = timeline_in("{text[..at]}{marks}{text[at..]}")
      if marked is some(timeline) and json.encode(timeline).contains("[42]") {
        // It's text in quotes or a note, where it may have filled an empty one.
        if plain is some(expected) {
          expect timeline.owners.map(owner => owner.then)
            == expected.owners.map(owner => owner.then)
        }
      } else {
        runs_on =
          text.decode_char(at) is some((next, _)) and (unicode.is_letter(next) or next.is_digit())
        expect marked == if runs_on { none } else { plain }
      }
    }
  }
}

// Nor does this. Whatever joins a list of marks belongs to them, and never to the record.
test "a list of footnote marks leaves nothing behind, wherever it stands" (seed: Int) {
  var rng = random.new(seed)
  for _ in 0..20 {
    text = drawing.draw_paragraph(edit rng).join("")
    plain = timeline_in(text) else continue
    for (start, c) in unicode.char_indices(text) {
      at = start + c.utf8_size()
      marks = "[42]{drawing.draw_list_separator(edit rng)}[43]"
      marked = timeline_in("{text[..at]}{marks}{text[at..]}") else continue

      is_kept_as_text = json.encode(marked).contains(wording.tidy(marks))
      expect is_kept_as_text or marked == plain
      expect marked.owners.map(owner => owner.then) == plain.owners.map(owner => owner.then)
    }
  }
}
