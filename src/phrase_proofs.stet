// The standard spelling of quoted places and of notes, for the claims that they read back.
part of phrases

pub spec fn notes_bytes(notes: [Phrase]) -> [u8] {
  note = notes.first() else return []
  " " + enclosed_bytes(:parentheses, note) + notes_bytes(notes[1..])
}

// Whether another part of the entry comes next, or its end.
pub spec fn ends_part(later: [u8]) -> Bool { later.size > 0 and later[0] is ',' | ';' | '.' }

pub spec fn are_notes_next(rest: [u8], notes: [Phrase]) -> Bool {
  rest.starts_with(notes_bytes(notes)) and ends_part(rest[notes_bytes(notes).size..])
}

// Whether a note, the dates or the end of the entry comes next.
pub spec fn ends_place(later: [u8]) -> Bool {
  date_prose.ends_dates(later) or (later.starts_with(", ") and date_prose.begins_dates(later[2..]))
}

pub spec fn is_place_next(rest: [u8], place: [u8]) -> Bool {
  quoted = enclosed_bytes(:quotes, place)
  rest.starts_with(quoted) and ends_place(rest[quoted.size..])
}

pub proof fn notes_are_a_piece(notes: [Phrase]) {
  claim wording.is_piece(notes_bytes(notes))
    and (notes.is_empty() or notes_bytes(notes).ends_with(")"))

  if notes.first() is some(note) {
    notes_are_a_piece(notes[1..])
    enclosures.enclosing_keeps_a_line(:parentheses, note)
  }
}

pub proof fn notes_are_passed_over(notes: [Phrase], later: [u8]) {
  claim footnotes.is_passed_over(notes_bytes(notes), later)

  if notes.first() is some(note) {
    after_note = notes_bytes(notes[1..]) + later
    footnotes.enclosed_is_passed_over(:parentheses, note, after_note)
    notes_are_passed_over(notes[1..], later)
  }
}
