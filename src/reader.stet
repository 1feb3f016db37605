// Reads a paragraph of prose as a timeline.
import scan { Scanner }
import unicode
import ./date_prose
import ./dates { Date }
import ./mistakes { Mistake }
import ./phrases
import ./spacing
import ./timelines { Owner, Then, Timeline }
import ./wording { Phrase }

// A carriage return without a line feed is refused, since blank lines made of those would be taken
// for spaces, and two records would be joined.
fn refuse_control_characters(paragraph: Str) {
  for (at, c) in unicode.char_indices(paragraph) {
    if wording.is_control(c) and c is not '\t' | '\n' and not paragraph[at..].starts_with("\r\n") {
      fail Mistake { at, problem: :control_character }
    }
  }
}

// Reads the mark that ends an owner's entry, and the white space after it.
fn read_mark(edit scanner: Scanner) -> Then {
  spec mark = spacing.past(old scanner).peek_byte()
  claim if succeeds {
    (result == :direct) == (mark == ';') and (result != :direct) == (mark == '.')
  }

  claim if succeeds and result == :end { scanner.is_at_end() }
  claim if mark == ';' { succeeds }

  entry_end = scanner.offset()
  is_spaced = spacing.skip(edit scanner)
  at = scanner.offset()
  if scanner.eat(";") {
    _ = spacing.skip(edit scanner)
    return :direct
  }

  if scanner.is_at_end() { fail Mistake { at: entry_end, problem: :no_last_period } }
  if not scanner.eat(".") { fail phrases.unexpected(scanner, :expected_mark) }
  if is_spaced { fail Mistake { at, problem: :space_before_period } }

  has_space_after = spacing.skip(edit scanner)
  if scanner.is_at_end() { return :end }
  if not has_space_after { fail Mistake { at, problem: :no_space_after_period } }
  :possible_gap
}

fn read_owner(edit scanner: Scanner) -> Owner {
  name = phrases.read_name(edit scanner)
  var name_notes = List<Phrase>(), place_notes = List<Phrase>()
  var place: Phrase? = none, acquired: Date? = none, released: Date? = none

  // The latest notes only turn out to belong to the name or the place when another part follows.
  var notes = phrases.read_notes(edit scanner)
  var has_more = spacing.eat_comma(edit scanner)
  if has_more { name_notes = notes }

  if has_more and not date_prose.is_at_dates(scanner) {
    place = phrases.read_place(edit scanner)
    notes = phrases.read_notes(edit scanner)
    has_more = spacing.eat_comma(edit scanner)
    if has_more { place_notes = notes }
  }

  if has_more {
    (first, last) = date_prose.read_dates(edit scanner)
    acquired = first
    released = last
    notes = phrases.read_notes(edit scanner)
  }

  then = read_mark(edit scanner)
  Owner { name, name_notes, place, place_notes, acquired, released, notes, then }
}

pub fn read_paragraph(paragraph: Str) -> Timeline {
  refuse_control_characters(paragraph)

  var scanner = spacing.past(scan.new(paragraph)), owners = List<Owner>()
  while owners.last()?.then != :end { owners.push(read_owner(edit scanner)) }
  Timeline { owners }
}
