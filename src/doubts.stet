// Tells from an entry's wording whether its owner may never have had the work.
import ./footnotes
import ./timelines { Owner }
import ./wording { Phrase }

const doubt_words: List<Text> = ["?", "possibly", "probably"]

pub fn is_in_doubt(owner: Owner) -> Bool {
  name = owner.name.lower_ascii()
  doubt_words.any(word => name.contains(word))
    or has_doubt_note(owner.name_notes)
    or has_doubt_note(owner.place_notes)
    or has_doubt_note(owner.notes)
}

fn has_doubt_note(notes: [Phrase]) -> Bool {
  // Most notes have no brackets, and needn't be copied.
  notes.any(note => {
    is_doubt_word(note)
      or (note.has('[') and is_doubt_word(footnotes.note_without_marks(note).trim()))
  })
}

fn is_doubt_word(text: [u8]) -> Bool { doubt_words.any(word => text.equals_no_case_ascii(word)) }
