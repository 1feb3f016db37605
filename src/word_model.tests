// A slow, plain reading of "Periods without quotes" in CONVENTION.md. It takes its word lists from
// there, and shares nothing with the program.
import unicode
import ./convention

fn is_accent(c: Char) -> Bool { unicode.category(c).label.starts_with("M") }

fn letters_of(text: Str) -> List<Char> { text.char_list().filter(c => unicode.is_letter(c)) }

fn without_accents(text: Str) -> List<Char> { text.char_list().filter(c => not is_accent(c)) }

fn is_one_letter(text: Str) -> Bool {
  without_accents(text).size == 1 and text.chars.first() is some(c) and unicode.is_letter(c)
}

fn is_initial(text: Str) -> Bool {
  is_one_letter(text) and letters_of(text).all(c => unicode.is_upper(c) or unicode.is_lower(c))
}

fn begins_in_lower_case(word: Str) -> Bool { word.chars.first() is some(c) and unicode.is_lower(c) }

// "In a word with hyphens or slashes, the last part counts."
fn last_part(word: Str) -> Text {
  if convention.suffixes.has(word) { return word }
  spaced = word.replace("-", " ").replace("/", " ").replace(".", " ")
  spaced.split(' ').last() else ""
}

fn is_title_or_prefix(word: Str) -> Bool {
  (convention.titles + convention.prefixes).has(last_part(word))
}

fn is_listed_suffix(word: Str) -> Bool { convention.suffixes.has(word.trim_suffix(".")) }

pub fn is_allowed(c: Char) -> Bool {
  unicode.is_letter(c) or is_accent(c) or ".&'‘’-–/?".char_list().has(c)
}

// Returns true if `text` can be an unquoted word, with any period that ends it.
pub fn is_word(text: Str) -> Bool {
  if not text.chars.all(c => is_allowed(c)) or text.starts_with(".") { return false }
  if text.trim_suffix(".") is "Ph.D" | "M.D" { return true }

  // There's a period between each of these pieces and the next.
  pieces = text.split('.').list()
  for index in 1..pieces.size {
    is_last = index == pieces.size - 1
    if is_last and pieces[index].is_empty() { break }
    before = last_part(pieces[index - 1])
    if not is_initial(before) and not is_title_or_prefix(before) { return false }
    if not pieces[index].starts_with("-") and (is_last or not is_initial(pieces[index])) {
      return false
    }
  }

  true
}

// Whether `text` is an abbreviation or could well be one, wherever it stands.
fn is_spelled_as_abbreviation(text: Str) -> Bool {
  has_lower_case = text.chars.any(c => unicode.is_lower(c))
  has_vowel = text.lower_ascii().chars.any(c => c is 'a' | 'e' | 'i' | 'o' | 'u' | 'y')
  ends_in_capital = without_accents(text).last() is some(c) and unicode.is_upper(c)
  convention.abbreviations.any(known => known.equals_no_case_ascii(text))
    or is_one_letter(text)
    or text.last_bytes(2) is "sz" | "zn" | "dr"
    or (has_lower_case and ((text.is_ascii() and not has_vowel) or ends_in_capital))
}

fn after_last_punctuation(word: Str) -> Text {
  var letters = ""
  for c in word.chars {
    if unicode.is_letter(c) or is_accent(c) { letters.push_char(c) } else { letters.clear() }
  }

  letters
}

// What comes after a period. A word comes with the word after it, which is empty if there's none.
pub type Sequel = comma | semicolon | note | quote | word(Text, Text) | nothing

pub type Meaning = part_of_word | part_of_word_and_end | gap_or_end | error

// `word` comes without its period, and `previous` is the word before it in the same name or part of
// a place, with any comma that follows it.
pub fn meaning_of_period(word: Str, is_in_name: Bool, previous: Text?, next: Sequel) -> Meaning {
  part = last_part(word)
  is_joined = is_initial(part) and word.contains(".")
  is_suffix = convention.suffixes.has(part)
  around_slash = word.split('/').list()
  has_initial = is_initial(part)
    and not (around_slash.size == 2 and around_slash.all(side => is_one_letter(side)))
  is_known = has_initial or is_title_or_prefix(word) or is_suffix

  follows_title = previous is some(earlier) and is_title_or_prefix(earlier.trim_suffix("."))
  follows_proper_word = previous is some(earlier)
    and earlier != "&"
    and not follows_title
    and (not begins_in_lower_case(earlier)
      or earlier.chars.any(c => unicode.is_upper(c))
      or earlier.ends_with(","))

  is_leading = if has_initial and not is_joined {
    is_in_name and (previous is none or part is not "I" | "V" | "X")
  } else if is_joined or convention.titles.has(part) {
    is_in_name and not follows_proper_word
  } else {
    convention.prefixes.has(part) and not follows_proper_word
  }

  is_possessive = word.replace("’", "'").ends_with("'s")
  could_be_abbreviation = (is_in_name and previous is none)
    or (is_in_name and follows_title and letters_of(part).size <= 4)
    or is_spelled_as_abbreviation(part)
    or (is_spelled_as_abbreviation(after_last_punctuation(word)) and not is_possessive)
  is_full = not is_known and not could_be_abbreviation

  is_in_rule_2 = match next {
    :semicolon | :note => true
    :word(other, _) => convention.joiners.has(other) or is_listed_suffix(other)
    else => false
  }

  does_not_count = next is :word(other, later)
    and is_listed_suffix(other)
    and later is not "" | "&" | "and" | "et"
    and not is_listed_suffix(later)

  is_before_lower_case = next is :word(other, _) and begins_in_lower_case(other)

  // These are the six rules, in order.
  if next is :comma { return :part_of_word }
  if is_known and is_in_rule_2 and not does_not_count { return :part_of_word }
  if is_leading and next is :word(_, _) { return :part_of_word }
  if next is :nothing {
    if is_suffix or (is_joined and not is_leading) { return :part_of_word_and_end }
    return if is_known { :error } else { :gap_or_end }
  }

  if is_full and not is_in_rule_2 and not is_before_lower_case { return :gap_or_end }
  :error
}
