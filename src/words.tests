import ./convention

fn expect_kind(kind: Kind, samples: Str) {
  for word in samples.words() { expect (word, kind_of(word)) == (word, kind) }
}

test "each kind of word" {
  expect_kind(:initial, "J É E\u{301} v Ж Jean-B")
  expect_kind(:numeral, "I V X")
  expect_kind(:joined_initials, "J.P J.-P D.C S.p.A")
  expect_kind(:title, "Mrs Thos Lt.-Col")
  expect_kind(:prefix, "St")
  expect_kind(:suffix, "Jr Co Ph.D")
  expect_kind(:suspect, "Mfg MRS co d'A 王")
  expect_kind(:short, "Lynn NY VIII Böhm 北京")
  expect_kind(:full, "Smith Christie's")
}

test "an accent that's a character of its own, or an apostrophe, doesn't count as a letter" {
  expect_kind(:suspect, "d'É d'E\u{301}")
  expect_kind(:short, "Théo The\u{301}o d'Ors")
}

test "a period inside a word has to join abbreviations" {
  expect find_stray_period(each("Smith.", "J.P.", "J.-P.", "St.-Germain", "Ph.D.")) is none
  expect find_stray_period("Smith.Jones") == 5
  expect find_stray_period("J.P.Morgan") == 3
  expect find_stray_period("Co..") == 2
  expect find_stray_period(".Smith") == 0
}

test "the word lists are those of CONVENTION.md, with no word more or less" {
  expect titles == Set.of(convention.titles)
  expect prefixes == Set.of(convention.prefixes)
  expect suffixes == Set.of(convention.suffixes)
  expect after_comma == Set.of(convention.after_comma)
  expect joiners == Set.of(convention.joiners)
}
