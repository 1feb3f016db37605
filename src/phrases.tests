import ./convention

// These return what was read, and what was left.
fn name_in(text: Str) -> Text {
  var scanner = scan.new(text)
  name = read_name(edit scanner)
  "{name}|{scanner.rest}"
}

fn place_in(text: Str) -> Text {
  var scanner = scan.new(text)
  place = read_place(edit scanner)
  "{place}|{scanner.rest}"
}

test "initials and abbreviations stay in the name" {
  name = each(
    "J. P. Morgan",
    "Mrs. J.P. Morgan",
    "Mr. and Mrs. Samuel H. Kress",
    "Lt.-Col. É. de St. Croix",
    "I. M. Pei",
    "John D. Rockefeller, Jr.",
    "Thos. Agnew & Sons, Ltd.",
    "M. Knoedler & Co. Inc.",
    "Ann Lee, Ph.D. and Bob Ray",
    "Madame B.",
  )
  rest = each("; Bob Ray.", ", Rome.", " (dealer).")
  expect name_in(name + rest) == "{name}|{rest}"
}

test "a period after a full word is left for the entry" {
  expect name_in("Ann Lee. Bob Ray.") == "Ann Lee|. Bob Ray."
  expect name_in("Ann\n  Lee.") == "Ann Lee|."
  expect name_in("Mr. Smith. Dr. Jones.") == "Mr. Smith|. Dr. Jones."
  expect name_in("Knoedler.") == "Knoedler|."
  expect place_in("Paris, France. Bob Ray.") == "Paris, France|. Bob Ray."
}

test "the last period can also close an abbreviation" {
  expect name_in("Knoedler & Co.") == "Knoedler & Co.|."
  expect place_in("Washington, D.C.") == "Washington, D.C.|."
}

test "a place runs up to the dates" {
  expect place_in("St. Louis, Mo., March 1901.") == "St. Louis, Mo.|, March 1901."
  expect place_in(`"N. Yorks", England, c. 1901.`) == "N. Yorks, England|, c. 1901."
}

test "quotes protect anything" {
  expect name_in(`" 4th Earl;` + "\n" + ` \"Bo\". (x". Bob.`) == `4th Earl; "Bo". (x|. Bob.`
}

test "notes follow one another" {
  var scanner = scan.new(" (a.\n b; (c))(d) ; Bob.")
  expect read_notes(edit scanner) == ["a. b; (c)", "d"]
  expect scanner.rest == " ; Bob."
}

test "a period that could be a gap is never guessed at" {
  text = each(
    "Charles I. Oliver Cromwell.",
    "Knoedler & Co. Ann Lee.",
    "Knoedler & Co. private collection.",
    "Ann Lee, Jr. Bob Ray.",
    "Acme Mfg. Company.",
    "Acme Manuf. Ltd.",
    "Cav. Rossi.",
    "Mrs Theo. Smith.",
    "Amartya Sen. Ann Lee.",
    "Ann Lee.; Bob Ray.",
    "Ann Lee. van Gogh.",
    "Madame B.",
  )
  expect name_in(text) fails Mistake { at: text.find_or_end('.'), problem: :unclear_period }
  expect place_in("Washington, D.C. Ann Lee.") fails Mistake { at: 15, problem: :unclear_period }
  expect name_in("Dr. med. Roth.") fails Mistake { at: 7, problem: :unclear_period }
  expect place_in("Bond St. Ann Lee.") fails Mistake { at: 7, problem: :unclear_period }
}

test "a place never runs on into the next owner" {
  ending = each("London W", "W", "I", "London S.W", "N.Y", "London Dr", "Bond St")
  expect place_in("{ending}. Bob Ray.") fails Mistake { at: ending.size, problem: :unclear_period }
}

test "no abbreviation in CONVENTION.md is ever followed by a gap" {
  for word in convention.abbreviations {
    expect name_in("Acme {word}. Fine Art.") fails Mistake {
      at: 5 + word.size,
      problem: :unclear_period,
    }

    expect place_in("Acme {word}. Fine Art.") fails Mistake {
      at: 5 + word.size,
      problem: :unclear_period,
    }

    expect name_in("Acme {word}.; Bob.") == "Acme {word}.|; Bob."
  }
}

test "each list in CONVENTION.md has its own effect" {
  for title in convention.titles {
    expect name_in("{title}. Holford.") == "{title}. Holford|."
    expect place_in("{title}. Holford.") fails Mistake { at: title.size, problem: :unclear_period }
  }

  for prefix in convention.prefixes {
    expect name_in("{prefix}. Croix.") == "{prefix}. Croix|."
    expect place_in("{prefix}. Croix.") == "{prefix}. Croix|."
  }

  for suffix in convention.suffixes {
    expect name_in("Acme Co. {suffix}.") == "Acme Co. {suffix}.|."
  }

  for joiner in convention.joiners {
    expect name_in("Acme Co. {joiner} Sons.") == "Acme Co. {joiner} Sons|."
  }

  for word in convention.after_comma {
    expect name_in("Henry Ford, {word}., Detroit.") == "Henry Ford, {word}.|, Detroit."
    expect name_in("Henry Ford, {word}, Detroit.") == "Henry Ford, {word}|, Detroit."
    expect place_in("Detroit, {word}.") fails Mistake { at: 9, problem: :misplaced_suffix }
  }
}

test "an initial or an abbreviation right after punctuation isn't taken for a full word" {
  name = each(
    "Thomas O'C. Sloane.",
    "Ann ‘Mme. Rose’ Lee.",
    "possibly ?J. Rose.",
    "Thomas Agnew&Co. Fine Art.",
  )
  expect name_in(name) fails Mistake { at: name.find_or_end('.'), problem: :unclear_period }
  expect place_in("Minneapolis–St. Paul.") fails Mistake { at: 16, problem: :unclear_period }
}

test "a possessive is still a full word" {
  house = each("Christie's", "Christie’s")
  expect name_in("sale at {house}. Bob Ray.") == "sale at {house}|. Bob Ray."
}

test "a suffix that could begin the next owner's name doesn't hide the gap before it" {
  name = each(
    "Knoedler & Co. Cie Générale Transatlantique.",
    "Knoedler & Co. Corp. of London.",
    "Henry V. Ave Maria University.",
  )
  expect name_in(name) fails Mistake { at: name.find_or_end('.'), problem: :unclear_period }
  expect place_in("Washington, D.C. Co Westerik.") fails Mistake {
    at: 15,
    problem: :unclear_period,
  }
}

test "a suffix that ends a name still goes with it" {
  name = each("Lee & Co. Ltd", "Lee Bros. Co. Inc.", "Lee & Co. Inc. and Ray & Co. Ltd & Cy")
  expect name_in("{name}; Bob.") == "{name}|; Bob."
}

test "letters that close a whole name aren't taken for the next owner's initials" {
  name =
    each("Pierre d'Arcy, M.D", "Amartya Sen, M.D", "Galerie d'Orsay S.A", "Bruun Rasmussen A/S")
  expect name_in("{name}. Bob Ray.") fails Mistake { at: name.size, problem: :unclear_period }
}

test "initials and titles still lead after a linking word or a slash" {
  name = each("estate of J.P. Morgan", "sold to Mrs. M.D. Lee", "A. Lee/B. Ray")
  expect name_in("{name}.") == "{name}|."
}

test "a shortened Dutch patronymic isn't taken for a full word" {
  name = each("Pieter Jansz. Saenredam.", "Maria Cornelisdr. Bakker.")
  expect name_in(name) fails Mistake { at: name.find_or_end('.'), problem: :unclear_period }
}
