// Reads a paragraph of prose as a timeline.
import scan { Scanner }
import unicode
import ./date_prose
import ./dates { Date }
import ./enclosures { enclosed_bytes }
import ./footnotes
import ./mistakes { Mistake }
import ./phrases { are_notes_next, notes_bytes }
import ./spacing { has_moved_on }
import ./timelines { Owner, Then, Timeline }
import ./wording { Phrase, is_line, is_piece, is_prose }

part reader_proofs

// A carriage return without a line feed is refused, since blank lines made of those would be taken
// for spaces, and two records would be joined.
fn refuse_control_characters(paragraph: Str) {
  claim if is_line(paragraph) { succeeds }
  claim if succeeds { is_prose(paragraph) }

  for (at, c) in unicode.char_indices(paragraph) {
    if wording.is_control(c) and c is not '\t' | '\n' and not paragraph[at..].starts_with("\r\n") {
      fail Mistake { at, problem: :control_character }
    }
  }
}

// Reads the semicolon or the period that ends an owner's entry, and the white space after it.
fn read_terminator(edit scanner: Scanner) -> Then {
  claim if succeeds {
    has_moved_on(old scanner.rest, scanner.rest) and scanner.rest.size < old scanner.rest.size
  }

  spec terminator = spacing.past(old scanner).peek_byte()
  claim if succeeds {
    (result == :direct) == (terminator == ';') and (result != :direct) == (terminator == '.')
  }

  claim if succeeds and result == :end { scanner.is_at_end() }
  claim if terminator == ';' { succeeds }
  claim every then: Then {
    if is_terminator_next(old scanner.rest, then) {
      succeeds and result == then and old scanner.rest == terminator_bytes(then) + scanner.rest
    }
  }

  entry_end = scanner.offset()
  is_spaced = spacing.skip(edit scanner)
  at = scanner.offset()
  if scanner.eat(";") {
    _ = spacing.skip(edit scanner)
    return :direct
  }

  if scanner.is_at_end() { fail Mistake { at: entry_end, problem: :no_last_period } }
  if not scanner.eat(".") { fail phrases.unexpected(scanner, :expected_terminator) }
  if is_spaced { fail Mistake { at, problem: :space_before_period } }

  has_space_after = spacing.skip(edit scanner)
  if scanner.is_at_end() { return :end }
  if not has_space_after { fail Mistake { at, problem: :no_space_after_period } }
  :possible_gap
}

fn read_owner(edit scanner: Scanner) -> Owner {
  proved require is_prose(scanner.rest)
  claim never panics
  claim if fails Mistake(mistake) { mistake.at <= (old scanner).text.size }
  claim if succeeds { scanner.text == (old scanner).text }
  claim if succeeds {
    has_moved_on(old scanner.rest, scanner.rest) and scanner.rest.size < old scanner.rest.size
  }

  claim every owner: Owner {
    if is_entry_next(old scanner.rest, owner) {
      succeeds and result == owner and old scanner.rest == entry_bytes(owner) + scanner.rest
    }
  }

  spec rest = scanner.rest.bytes
  prove every owner: Owner {
    if is_entry_next(rest, owner) { has_stages(rest, owner) }
  } by {
    entry_has_stages(rest, owner)
  }

  name = phrases.read_name(edit scanner)
  var name_notes = List<Phrase>(), place_notes = List<Phrase>()
  var place: Phrase? = none, acquired: Date? = none, released: Date? = none

  // The latest notes only turn out to belong to the name or the place when another part follows.
  var notes = phrases.read_notes(edit scanner)
  var has_more = spacing.eat_comma(edit scanner)
  if has_more { name_notes = notes }
  prove every owner: Owner {
    if is_entry_next(rest, owner) {
      name == owner.name
        and name_notes == owner.name_notes
        and has_more == (owner.place is not none or has_dates(owner))
        and (has_more or notes == owner.notes)
        and scanner.rest
          == if has_more {
            stages_of(rest, owner).place[2..]
          } else {
            stages_of(rest, owner).terminator
          }
    }
  }

  if has_more and not date_prose.is_at_dates(scanner) {
    place = phrases.read_place(edit scanner)
    notes = phrases.read_notes(edit scanner)
    has_more = spacing.eat_comma(edit scanner)
    if has_more { place_notes = notes }
  }

  prove every owner: Owner {
    if is_entry_next(rest, owner) {
      place == owner.place
        and place_notes == owner.place_notes
        and has_more == has_dates(owner)
        and (has_more or notes == owner.notes)
        and scanner.rest
          == if has_more {
            stages_of(rest, owner).dates[2..]
          } else {
            stages_of(rest, owner).terminator
          }
    }
  }

  if has_more {
    (first, last) = date_prose.read_dates(edit scanner)
    acquired = first
    released = last
    notes = phrases.read_notes(edit scanner)
  }

  prove every owner: Owner {
    if is_entry_next(rest, owner) {
      acquired == owner.acquired
        and released == owner.released
        and notes == owner.notes
        and scanner.rest == stages_of(rest, owner).terminator
    }
  }

  then = read_terminator(edit scanner)
  Owner { name, name_notes, place, place_notes, acquired, released, notes, then }
}

// Reads a paragraph that has had its footnote marks dropped.
fn read_entries(paragraph: Str) -> Timeline {
  proved require is_prose(paragraph)
  claim never panics
  claim terminates
  claim if fails Mistake(mistake) { mistake.at <= paragraph.size }
  claim every timeline: Timeline {
    if paragraph == paragraph_bytes(timeline.owners) { succeeds and result == timeline }
  }

  var scanner = spacing.past(scan.new(paragraph)), owners = List<Owner>()
  while owners.last()?.then != :end {
    decreases scanner.rest.size
    invariant scanner.text == paragraph and is_prose(scanner.rest)
    invariant every at in 0..owners.size - 1 { owners[at].then != :end }
    invariant every timeline: Timeline {
      if paragraph == paragraph_bytes(timeline.owners) {
        owners.size <= timeline.owners.size
          and owners == timeline.owners[..owners.size]
          and scanner.rest == paragraph_bytes(timeline.owners[owners.size..])
      }
    }

    owners.push(read_owner(edit scanner))
  }

  Timeline { owners }
}

pub fn read_paragraph(paragraph: Str) -> Timeline {
  // No text crashes it or keeps it going forever.
  claim never panics
  claim terminates

  // A mistake is never pointed to beyond the end of its paragraph.
  claim if fails Mistake(mistake) { mistake.at <= paragraph.size }

  claim every timeline: Timeline {
    if paragraph == paragraph_bytes(timeline.owners) { succeeds and result == timeline }
  }

  prove every timeline: Timeline {
    if paragraph == paragraph_bytes(timeline.owners) {
      is_line(paragraph) and footnotes.is_unmarked(paragraph)
    }
  } by {
    paragraph_is_a_piece(timeline.owners)
    paragraph_is_unmarked(timeline.owners)
  }

  // This comes first, or dropping a mark could bring a carriage return and a line feed together.
  refuse_control_characters(paragraph)

  cuts = footnotes.find_cuts(paragraph)
  if cuts.is_empty() { return read_entries(paragraph) }

  read_entries(footnotes.without(paragraph, cuts)) catch mistake {
    fail Mistake { ..mistake, at: footnotes.offset_before_cuts(mistake.at, cuts) }
  }
}
