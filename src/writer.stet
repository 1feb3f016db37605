// Writes a timeline as a paragraph of prose.
import ./date_prose
import ./enclosures { Enclosure }
import ./reader
import ./timelines { Owner, Then, Timeline }
import ./wording { Phrase }

fn enclosed(enclosure: Enclosure, phrase: Str) -> Text {
  enclosure.write(phrase).into_text() else panic("adding backslashes leaves valid UTF-8")
}

fn notes_text(notes: [Phrase]) -> Text {
  notes.map(note => " {enclosed(:parentheses, note)}").join("")
}

// The choices of what to put in quotes, from the best to the one that always works.
table Quoting | has_name: Bool | has_place: Bool {
  neither     | false          | false
  just_name   | true           | false
  just_place  | false          | true
  both        | true           | true
}

// Returns an owner's entry, with the mark that ends it.
fn entry_text(owner: Owner, quoting: Quoting) -> Text {
  var text: Text = if quoting.has_name { enclosed(:quotes, owner.name) } else { owner.name }
  text.add(notes_text(owner.name_notes))
  if owner.place is some(place) {
    text.add(", ")
    text.add(if quoting.has_place { enclosed(:quotes, place) } else { place })
    text.add(notes_text(owner.place_notes))
  }

  if date_prose.dates_text(owner.acquired, owner.released) is some(dates) { text.add(", {dates}") }
  text.add(notes_text(owner.notes))
  text.add(match owner.then {
    :direct => "; "
    :possible_gap => ". "
    :end => if text.ends_with(".") { "" } else { "." }
  })

  text
}

pub fn reads_as(paragraph: Str, owners: [Owner]) -> Bool {
  timeline = reader.read_paragraph(paragraph) catch _ { return false }
  timeline.owners == owners
}

// A neighbor for trying an entry out. Being unquoted, it's as easy to run into as any real one.
const stand_in: Phrase = "Ann Lee"

// Returns true if `entry` is read as `owner`, and stays apart from the entries around it.
fn is_safe(entry: Str, owner: Owner, follows_gap: Bool) -> Bool {
  var paragraph = "", owners = List<Owner>()
  if follows_gap {
    paragraph.add("{stand_in}. ")
    owners.push(Owner { name: stand_in, then: :possible_gap })
  }

  paragraph.add(entry)
  owners.push(owner)
  if owner.then != :end {
    paragraph.add("{stand_in}.")
    owners.push(Owner { name: stand_in, then: :end })
  }

  reads_as(paragraph, owners)
}

// The reader is asked what needs quotes, so that its rules aren't kept in two places.
fn best_entry(owner: Owner, follows_gap: Bool) -> Text {
  for quoting in Quoting.all {
    entry = entry_text(owner, quoting)
    if is_safe(entry, owner, follows_gap) { return entry }
  }

  panic("quotes protect any name and any place")
}

pub fn write_paragraph(timeline: Timeline) -> Text {
  claim reads_as(result, timeline.owners)

  var paragraph = "", follows_gap = false
  for owner in timeline.owners {
    paragraph.add(best_entry(owner, follows_gap))
    follows_gap = owner.then == :possible_gap
  }

  // It's better to stop than to print a different history.
  if not reads_as(paragraph, timeline.owners) { panic("the prose doesn't read back the same") }
  paragraph
}
