// Reads names, places and notes. Each reader stops right after its own text.
import scan { Scanner }
import ./date_prose
import ./enclosures { Enclosure, enclosed_bytes }
import ./footnotes
import ./mistakes { Mistake, Problem }
import ./periods { Next, Position }
import ./spacing { has_moved_on }
import ./wording { Phrase, is_prose, is_tidy_line }
import ./words

part phrase_proofs

// Reports what's next as `expected`, unless there's something more useful to say about it.
pub fn unexpected(scanner: Scanner, expected: Problem) -> Mistake {
  problem = match scanner.peek() {
    none | some(',' | ';' | '(') => expected
    some('"') => :partly_quoted
    some('0'..='9') => :bare_digit
    some(c) => if words.is_word_char(c) { expected } else { :bare_character }
  }

  Mistake { at: scanner.offset(), problem }
}

fn peek_word(scanner: Scanner) -> Str {
  claim scanner.rest.starts_with(result)
  claim every byte in result.bytes { byte is not ' ' | '\t' | '\r' | '\n' | ';' | ',' | '(' | '"' }
  claim if is_at_word(scanner) { result.size > 0 and result[0] != '.' }
  claim if result.size > 0 and result[0] != '.' { is_at_word(scanner) }

  var ahead = scanner
  size = ahead.eat_chars_while(c => words.is_word_char(c)).size
  scanner.rest[..size]
}

fn is_at_word(scanner: Scanner) -> Bool {
  scanner.peek() is some(c) and c != '.' and words.is_word_char(c)
}

fn read_enclosed(edit scanner: Scanner, enclosure: Enclosure) -> Phrase {
  require scanner.peek_byte() == enclosure.open
  proved require is_prose(scanner.rest)
  claim never panics
  claim if fails Mistake(mistake) { mistake.at <= (old scanner).text.size }
  claim if succeeds { scanner.text == (old scanner).text }
  claim if succeeds {
    has_moved_on(old scanner.rest, scanner.rest) and scanner.rest.size < old scanner.rest.size
  }

  claim every original: Phrase {
    if (old scanner.rest).starts_with(enclosed_bytes(enclosure, original)) {
      succeeds
        and result == original
        and old scanner.rest == enclosed_bytes(enclosure, original) + scanner.rest
    }
  }

  start = scanner.offset()
  (content, size) = enclosure.read(scanner.rest, 0) catch mistake {
    fail Mistake { ..mistake, at: start + mistake.at }
  }

  _ = scanner.eat(scanner.rest[..size])

  text = content.utf8() else panic("removing backslashes leaves valid UTF-8")
  phrase = wording.tidy(text)
  if phrase.is_empty() { fail Mistake { at: start, problem: enclosure.empty } }

  // The check that this is a Phrase is proved never to fail, by `never panics` above.
  // allow(slow-guard): it only goes over this one phrase, so reading still takes linear time.
  phrase
}

// Returns true if a suffix could begin an owner's name, as in Cie Générale or Corp. of London.
// `rest` is the text after it.
fn could_open_name(rest: Str) -> Bool {
  scanner = spacing.past(scan.new(rest))
  word = peek_word(scanner)
  is_at_word(scanner) and (word == "of" or not (words.is_joiner(word) or words.is_suffix(word)))
}

// `rest` is the text after a period.
fn what_follows(rest: Str) -> Next {
  scanner = spacing.past(scan.new(rest))
  word = peek_word(scanner)
  match scanner.peek() {
    none => :end
    some(',') => :comma
    some(';' | '(') => :semicolon_or_note
    some('"') => :quote
    some(_) if words.is_joiner(word) => :joiner
    some(_) if words.is_suffix(word) => {
      if could_open_name(scanner.rest[word.size..]) { :opening_suffix } else { :joiner }
    }
    some(_) if words.starts_in_lower_case(word) => :lower_case
    some(_) => :capital
  }
}

// `previous` comes with its period and its comma, if it has them.
fn position_after(previous: Str?) -> Position {
  word = previous else return :first
  if word.ends_with(",") { return :after_proper_word }
  if words.kind_of(word.trim_suffix(".")) is :title | :prefix { return :after_title }
  if words.is_link(word) { :after_link } else { :after_proper_word }
}

// Reads an unquoted word, with its period if that's part of it. A period that ends the entry is
// left unread.
fn read_word(edit scanner: Scanner, is_in_name: Bool, previous: Str?) -> Text {
  proved require is_prose(scanner.rest) and is_at_word(scanner)
  claim never panics
  claim if fails Mistake(mistake) { mistake.at <= (old scanner).text.size }
  claim if succeeds { scanner.text == (old scanner).text }
  claim if succeeds {
    is_tidy_line(result)
      and has_moved_on(old scanner.rest, scanner.rest)
      and scanner.rest.size < old scanner.rest.size
  }

  start = scanner.offset()
  word: Text = peek_word(scanner)
  if words.find_stray_period(word) is some(at) {
    fail Mistake { at: start + at, problem: :stray_period }
  }

  stem = word.trim_suffix(".")
  _ = scanner.eat(stem)
  after_period = scanner.rest.strip_prefix(".") else return word

  position = position_after(previous)
  match periods.role(words.kind_of(stem), is_in_name, position, what_follows(after_period)) {
    :in_word => _ = scanner.eat(".")
    :in_word_and_ends_record => {}
    :ends_entry => return stem
    :unclear => fail Mistake { at: scanner.offset(), problem: :unclear_period }
  }

  word
}

// Reads a name, or one part of a place, that isn't in quotes.
fn read_bare(edit scanner: Scanner, is_in_name: Bool) -> Phrase {
  proved require is_prose(scanner.rest) and is_at_word(scanner)
  claim never panics
  claim if fails Mistake(mistake) { mistake.at <= (old scanner).text.size }
  claim if succeeds { scanner.text == (old scanner).text }
  claim if succeeds { has_moved_on(old scanner.rest, scanner.rest) }

  var word = read_word(edit scanner, is_in_name, none)
  var text = word
  loop {
    decreases scanner.rest.size
    invariant scanner.text == (old scanner).text
    invariant has_moved_on(old scanner.rest, scanner.rest) and is_tidy_line(text)

    var ahead = spacing.past(scanner)
    if is_at_word(ahead) {
      text.add(" ")
    } else if is_in_name
        and spacing.eat_comma(edit ahead)
        and words.extends_name_after_comma(peek_word(ahead)) {
      text.add(", ")
      word.add(",")
    } else {
      return text
    }

    scanner = ahead
    word = read_word(edit scanner, is_in_name, word)
    text.add(word)
  }
}

pub fn read_name(edit scanner: Scanner) -> Phrase {
  proved require is_prose(scanner.rest)
  claim never panics
  claim if fails Mistake(mistake) { mistake.at <= (old scanner).text.size }
  claim if succeeds { scanner.text == (old scanner).text }
  claim if succeeds { has_moved_on(old scanner.rest, scanner.rest) }
  claim every original: Phrase {
    if (old scanner.rest).starts_with(enclosed_bytes(:quotes, original)) {
      succeeds
        and result == original
        and old scanner.rest == enclosed_bytes(:quotes, original) + scanner.rest
    }
  }

  if scanner.rest.starts_with(`"`) { return read_enclosed(edit scanner, :quotes) }
  if not is_at_word(scanner) { fail unexpected(scanner, :expected_name) }
  read_bare(edit scanner, is_in_name: true)
}

fn read_place_part(edit scanner: Scanner) -> Phrase {
  proved require is_prose(scanner.rest)
  claim never panics
  claim if fails Mistake(mistake) { mistake.at <= (old scanner).text.size }
  claim if succeeds { scanner.text == (old scanner).text }
  claim if succeeds { has_moved_on(old scanner.rest, scanner.rest) }
  claim every original: Phrase {
    if (old scanner.rest).starts_with(enclosed_bytes(:quotes, original)) {
      succeeds
        and result == original
        and old scanner.rest == enclosed_bytes(:quotes, original) + scanner.rest
    }
  }

  if scanner.rest.starts_with(`"`) { return read_enclosed(edit scanner, :quotes) }
  if not is_at_word(scanner) { fail unexpected(scanner, :expected_place) }
  if words.extends_name_after_comma(peek_word(scanner)) {
    fail Mistake { at: scanner.offset(), problem: :misplaced_suffix }
  }

  // Wording such as "sold" or "or possibly Bob Ray" would lose its meaning as a place.
  if words.starts_in_lower_case(scanner.rest) {
    fail Mistake { at: scanner.offset(), problem: :lower_case_place }
  }

  read_bare(edit scanner, is_in_name: false)
}

// A place goes on past its commas, as in "Paris, France", until the dates begin.
pub fn read_place(edit scanner: Scanner) -> Phrase {
  proved require is_prose(scanner.rest)
  claim never panics
  claim if fails Mistake(mistake) { mistake.at <= (old scanner).text.size }
  claim if succeeds { scanner.text == (old scanner).text }
  claim if succeeds { has_moved_on(old scanner.rest, scanner.rest) }
  claim every original: Phrase {
    if is_place_next(old scanner.rest, original) {
      succeeds
        and result == original
        and old scanner.rest == enclosed_bytes(:quotes, original) + scanner.rest
    }
  }

  var place: Text = read_place_part(edit scanner)
  loop {
    decreases scanner.rest.size
    invariant scanner.text == (old scanner).text
    invariant has_moved_on(old scanner.rest, scanner.rest)
    invariant every original: Phrase {
      if is_place_next(old scanner.rest, original) {
        place == original and old scanner.rest == enclosed_bytes(:quotes, original) + scanner.rest
      }
    }

    var ahead = scanner
    if not spacing.eat_comma(edit ahead) or date_prose.is_at_dates(ahead) { return place }
    scanner = ahead
    place.add(", {read_place_part(edit scanner)}")
  }
}

pub fn read_notes(edit scanner: Scanner) -> List<Phrase> {
  proved require is_prose(scanner.rest)
  claim never panics
  claim if fails Mistake(mistake) { mistake.at <= (old scanner).text.size }
  claim if succeeds { scanner.text == (old scanner).text }
  claim if succeeds { has_moved_on(old scanner.rest, scanner.rest) }
  claim every originals: List<Phrase> {
    if are_notes_next(old scanner.rest, originals) {
      succeeds and result == originals and old scanner.rest == notes_bytes(originals) + scanner.rest
    }
  }

  var notes = List<Phrase>()
  while spacing.past(scanner).rest.starts_with("(") {
    decreases scanner.rest.size
    invariant every originals: List<Phrase> {
      if are_notes_next(old scanner.rest, originals) {
        notes.size <= originals.size
          and notes == originals[..notes.size]
          and scanner.rest
            == notes_bytes(originals[notes.size..])
              + (old scanner.rest).bytes[notes_bytes(originals).size..]
      }
    }

    _ = spacing.skip(edit scanner)
    notes.push(read_enclosed(edit scanner, :parentheses))
  }

  notes
}
