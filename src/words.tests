test "each kind of word" {
  expect kind_of(each("J", "É", "E\u{301}", "v", "Ж", "Jean-B")) == :initial
  expect kind_of(each("I", "V", "X")) == :numeral
  expect kind_of(each("J.P", "J.-P", "D.C", "S.p.A")) == :joined_initials
  expect kind_of(each("Mrs", "Thos", "Lt.-Col")) == :title
  expect kind_of("St") == :prefix
  expect kind_of(each("Jr", "Co", "Ph.D")) == :suffix
  expect kind_of(each("Mfg", "MRS", "co", "d'A", "王")) == :suspect
  expect kind_of(each("Lynn", "NY", "VIII", "Böhm", "北京")) == :short
  expect kind_of(each("Smith", "Christie's")) == :full
}

test "a period inside a word has to join abbreviations" {
  expect find_stray_period(each("Smith.", "J.P.", "J.-P.", "St.-Germain", "Ph.D.")) is none
  expect find_stray_period("Smith.Jones") == 5
  expect find_stray_period("J.P.Morgan") == 3
  expect find_stray_period("Co..") == 2
  expect find_stray_period(".Smith") == 0
}
