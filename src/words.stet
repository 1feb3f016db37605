// Tells abbreviations from full words, by their spelling alone. CONVENTION.md has these lists too.
import unicode

fn word_set(words: Str) -> Set<Text> { Set.of(words.words().map(word => "{word}")) }

// Titles and shortened forenames, which come before more of a name.
const titles = word_set("""
  Adm Brig Capt Cdr Col Dr Fr Gen Gov Hon Lieut Lt Maj Messrs Mgr Mlle Mlles MM Mme Mmes Mr Mrs
  Ms Msgr Prof Rev Revd Rt Sen Sgt Sig Sra Benj Chas Edw Geo Jas Jos Robt Saml Thos Wm
  """)

// These begin the names of places as well as people.
const prefixes = word_set("Ft Mt St Sta Ste")

// These can end a name or a place.
const suffixes = word_set("Ave Bros Bt Cie Co Corp Esq Inc Jr Ltd Ph.D Rd Sr")

// After a comma, these go on with a name, and don't begin a place.
const after_comma = word_set("Bt Esq II III IV Inc Jr LLC Ltd M.D Ph.D Sr")

// Nobody's entry begins with one of these, so an abbreviation before one isn't the end of an entry.
const joiners = word_set("& and et of")

const listed_in_lower_case =
  Set.of(titles.union(prefixes).union(suffixes).map(word => word.lower_ascii()))

pub type Kind =
  | initial
  | numeral          // I, V or X, which may be an initial or a monarch's number
  | joined_initials  // J.P or D.C
  | title
  | prefix
  | suffix
  | suspect  // not listed, but spelled like an abbreviation
  | short    // a full word of up to four letters, as far as spelling can tell
  | full

fn is_accent(c: Char) -> Bool {
  unicode.category(c) is :nonspacing_mark | :spacing_mark | :enclosing_mark
}

// What an unquoted word can have in it. Digits are left out so that a date can't be swallowed by a
// name, and other punctuation so that nothing can pass for a semicolon or a bracket.
pub fn is_word_char(c: Char) -> Bool {
  claim if c is ' ' | '\t' | '\r' | '\n' | ';' | ',' | '(' | '"' { not result }

  c is '.' | '&' | '\'' | '‘' | '’' | '-' | '–' | '/' | '?' or unicode.is_letter(c) or is_accent(c)
}

fn is_one_letter(text: Str) -> Bool {
  (letter, size) = text.decode_char(0) else return false
  unicode.is_letter(letter) and text[size..].chars.all(c => is_accent(c))
}

pub fn starts_in_lower_case(word: Str) -> Bool {
  word.decode_char(0) is some((c, _)) and unicode.is_lower(c)
}

// A word such as "of" or "van", which leaves a name unfinished. A surname such as d'Arcy doesn't.
pub fn is_link(word: Str) -> Bool {
  word == "&" or (starts_in_lower_case(word) and not word.chars.any(c => unicode.is_upper(c)))
}

fn is_initial(text: Str) -> Bool {
  is_one_letter(text) and text.chars.any(c => unicode.is_upper(c) or unicode.is_lower(c))
}

const vowels = ascii_set("AEIOUYaeiouy")
const patronymic_endings: List<Text> = ["sz", "zn", "dr"]  // as in Pieter Jansz. Saenredam
const part_ends = ascii_set("-./")

// The part of a word that a period after it would abbreviate, such as the Col of Lt.-Col.
fn last_part(word: Str) -> Str {
  word[(word.bytes.find_last_where(b => part_ends.has(b)) else -1) + 1..]
}

fn looks_abbreviated(part: Str) -> Bool {
  has_lower_case = part.chars.any(c => unicode.is_lower(c))
  lacks_vowels = part.is_ascii() and part.find_in(vowels) is none
  ends_in_capital =
    part.char_list().last_where(c => not is_accent(c)) is some(c) and unicode.is_upper(c)
  is_one_letter(part)
    or listed_in_lower_case.has(part.lower_ascii())
    or patronymic_endings.any(ending => part.ends_with(ending))
    or (has_lower_case and (lacks_vowels or ends_in_capital))
}

// The letters after a word's last punctuation, such as the C of O'C or the St of Minneapolis–St.
fn last_letters(word: Str) -> Str {
  unicode.split_suffix_where(word, c => unicode.is_letter(c) or is_accent(c)).1
}

// As in A/S and c/o, whose last letter isn't an initial.
fn is_slashed_pair(word: Str) -> Bool {
  word.cut('/') is (first, some(second)) and is_one_letter(first) and is_one_letter(second)
}

// `word` comes without its last period.
pub fn kind_of(word: Str) -> Kind {
  part = last_part(word)
  if suffixes.has(word) or suffixes.has(part) { return :suffix }
  if titles.has(part) { return :title }
  if prefixes.has(part) { return :prefix }
  if is_initial(part) and not is_slashed_pair(word) {
    if word.has('.') { return :joined_initials }
    return if part is "I" | "V" | "X" { :numeral } else { :initial }
  }

  is_possessive = part.ends_with("'s") or part.ends_with("’s")
  if looks_abbreviated(part) or (not is_possessive and looks_abbreviated(last_letters(part))) {
    return :suspect
  }

  if part.char_list().count(c => unicode.is_letter(c)) <= 4 { :short } else { :full }
}

// Returns the offset of the first period that's wrongly inside `word`, as in Smith.Jones. The right
// ones follow an abbreviation, and come before a hyphen or another initial, as in J.-P. and D.C.
pub fn find_stray_period(word: Str) -> Size? {
  if word.trim_suffix(".") is "Ph.D" | "M.D" { return none }

  for at, byte in word.bytes {
    if byte != '.' or at == word.size - 1 { continue }
    part = last_part(word[..at])
    (next, after_next) = word[at + 1..].cut('.')
    is_joined = next.starts_with("-") or (is_initial(next) and after_next is not none)
    if not is_joined or not (is_initial(part) or titles.has(part) or prefixes.has(part)) {
      return at
    }
  }

  none
}

pub fn extends_name_after_comma(word: Str) -> Bool { after_comma.has(word.trim_suffix(".")) }

pub fn is_joiner(word: Str) -> Bool { joiners.has(word) }

pub fn is_suffix(word: Str) -> Bool { suffixes.has(word.trim_suffix(".")) }
