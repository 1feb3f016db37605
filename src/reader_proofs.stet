// The spelling of a timeline with every name and place in quotes, for the claims that it reads
// back.
part of reader

pub spec fn terminator_bytes(then: Then) -> [u8] {
  match then {
    :direct => "; "
    :possible_gap => ". "
    :end => "."
  }
}

pub spec fn place_bytes(owner: Owner) -> [u8] {
  place = owner.place else return []
  ", " + enclosed_bytes(:quotes, place) + notes_bytes(owner.place_notes)
}

spec fn has_dates(owner: Owner) -> Bool { owner.acquired is not none or owner.released is not none }

pub spec fn dates_part_bytes(owner: Owner) -> [u8] {
  if not has_dates(owner) { return [] }
  ", " + date_prose.dates_bytes(owner.acquired, owner.released)
}

pub spec fn entry_bytes(owner: Owner) -> [u8] {
  opaque

  claim result.starts_with(`"`)

  enclosed_bytes(:quotes, owner.name)
    + notes_bytes(owner.name_notes)
    + place_bytes(owner)
    + dates_part_bytes(owner)
    + notes_bytes(owner.notes)
    + terminator_bytes(owner.then)
}

pub spec fn paragraph_bytes(owners: [Owner]) -> [u8] {
  claim if owners.is_empty() { result.is_empty() } else { result.starts_with(`"`) }

  owner = owners.first() else return []
  entry_bytes(owner) + paragraph_bytes(owners[1..])
}

// What follows an entry's terminator: nothing after the last, and a quoted name after any other.
spec fn can_follow(then: Then, later: [u8]) -> Bool {
  if then == :end { later.is_empty() } else { later.starts_with(`"`) }
}

spec fn is_terminator_next(rest: [u8], then: Then) -> Bool {
  rest.starts_with(terminator_bytes(then)) and can_follow(then, rest[terminator_bytes(then).size..])
}

spec fn is_entry_next(rest: [u8], owner: Owner) -> Bool {
  rest.starts_with(entry_bytes(owner)) and can_follow(owner.then, rest[entry_bytes(owner).size..])
}

// What's left to read at each stage of an entry.
spec data Stages {
  name_notes: List<u8>,
  place: List<u8>,
  dates: List<u8>,
  notes: List<u8>,
  terminator: List<u8>,
}

spec fn stages_of(rest: [u8], owner: Owner) -> Stages {
  later = rest[min(entry_bytes(owner).size, rest.size)..]
  terminator = terminator_bytes(owner.then) + later
  notes = notes_bytes(owner.notes) + terminator
  dates = dates_part_bytes(owner) + notes
  place = place_bytes(owner) + dates
  Stages { name_notes: notes_bytes(owner.name_notes) + place, place, dates, notes, terminator }
}

// At each stage, what comes next is what that part's reader claims to read back.
spec fn has_stages(rest: [u8], owner: Owner) -> Bool {
  left = stages_of(rest, owner)
  has_more = has_dates(owner) or owner.place is not none
  rest == enclosed_bytes(:quotes, owner.name) + left.name_notes
    and are_notes_next(left.name_notes, if has_more { owner.name_notes } else { owner.notes })
    and (owner.place is none
      or (owner.place is some(place)
        and phrases.is_place_next(left.place[2..], place)
        and are_notes_next(
          notes_bytes(owner.place_notes) + left.dates,
          if has_dates(owner) { owner.place_notes } else { owner.notes },
        )))
    and (not has_dates(owner)
      or (date_prose.are_dates_next(left.dates[2..], owner.acquired, owner.released)
        and date_prose.begins_dates(left.dates[2..])
        and not spacing.is_blank_next(left.dates[2..])))
    and are_notes_next(left.notes, owner.notes)
    and is_terminator_next(left.terminator, owner.then)
}

proof fn entry_has_stages(rest: [u8], owner: Owner) {
  require is_entry_next(rest, owner)
  claim has_stages(rest, owner)

  left = stages_of(rest, owner)
  prove date_prose.ends_dates(left.notes)
  if has_dates(owner) {
    date_prose.dates_begin(left.dates[2..], owner.acquired, owner.released)
  }
}

proof fn entry_is_a_piece(owner: Owner) {
  claim is_piece(entry_bytes(owner))

  // Each kind of part is one, and so is what comes between them.
  enclosures.enclosing_keeps_a_line(:quotes, owner.name)
  phrases.notes_are_a_piece(owner.name_notes)
  if owner.place is some(place) { enclosures.enclosing_keeps_a_line(:quotes, place) }
  date_prose.dates_are_a_piece(owner.acquired, owner.released)
  prove is_piece(", ") and is_piece([]) and is_piece(terminator_bytes(owner.then))
}

// So the reader finds no control character to refuse.
proof fn paragraph_is_a_piece(owners: [Owner]) {
  claim is_piece(paragraph_bytes(owners))

  if owners.first() is some(owner) {
    entry_is_a_piece(owner)
    paragraph_is_a_piece(owners[1..])
  }
}

proof fn place_is_passed_over(owner: Owner, later: [u8]) {
  claim footnotes.is_passed_over(place_bytes(owner), later)

  if owner.place is some(place) {
    from_notes = notes_bytes(owner.place_notes) + later
    footnotes.enclosed_is_passed_over(:quotes, place, from_notes)
    phrases.notes_are_passed_over(owner.place_notes, later)
  }
}

proof fn entry_is_passed_over(owner: Owner, later: [u8]) {
  claim footnotes.is_passed_over(entry_bytes(owner), later)

  // Each part is, from the last to the first.
  from_terminator = terminator_bytes(owner.then) + later
  from_notes = notes_bytes(owner.notes) + from_terminator
  from_dates = dates_part_bytes(owner) + from_notes
  from_place = place_bytes(owner) + from_dates
  footnotes.plain_is_passed_over(terminator_bytes(owner.then), later)
  phrases.notes_are_passed_over(owner.notes, from_terminator)
  date_prose.dates_are_plain(owner.acquired, owner.released)
  footnotes.plain_is_passed_over(dates_part_bytes(owner), from_notes)
  place_is_passed_over(owner, from_dates)
  phrases.notes_are_passed_over(owner.name_notes, from_place)
  footnotes.enclosed_is_passed_over(:quotes, owner.name, notes_bytes(owner.name_notes) + from_place)
}

// So the reader drops nothing from it, whatever its names and notes hold.
proof fn paragraph_is_unmarked(owners: [Owner]) {
  claim footnotes.is_unmarked(paragraph_bytes(owners))

  if owners.first() is some(owner) {
    entry_is_passed_over(owner, paragraph_bytes(owners[1..]))
    paragraph_is_unmarked(owners[1..])
  }
}
