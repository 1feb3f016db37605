// Writes a timeline as a paragraph of prose.
import ./date_prose
import ./enclosures { Enclosure, enclosed_bytes }
import ./phrases { notes_bytes }
import ./reader { entry_bytes, paragraph_bytes }
import ./timelines { Owner, Then, Timeline }
import ./wording { Phrase }

fn enclosed(enclosure: Enclosure, phrase: Str) -> Text {
  claim result == enclosed_bytes(enclosure, phrase)

  enclosure.write(phrase).into_text() else panic("adding backslashes leaves valid UTF-8")
}

fn notes_text(notes: [Phrase]) -> Text {
  claim result == notes_bytes(notes)

  var text = ""
  for note in notes { text.add(" {enclosed(:parentheses, note)}") }
  text
}

// The choices of what to put in quotes, from the best to the one that always works.
table Quoting | has_name: Bool | has_place: Bool {
  neither     | false          | false
  just_name   | true           | false
  just_place  | false          | true
  both        | true           | true
}

// Returns an owner's entry, with its terminator.
fn entry_text(owner: Owner, quoting: Quoting) -> Text {
  claim if quoting == :both { result == entry_bytes(owner) }

  // A quoted entry never ends with a period of its own.
  proof date_prose.dates_are_a_piece(owner.acquired, owner.released)
  proof phrases.notes_are_a_piece(owner.notes)

  var text: Text = if quoting.has_name { enclosed(:quotes, owner.name) } else { owner.name }
  text.add(notes_text(owner.name_notes))
  if owner.place is some(place) {
    text.add(", ")
    text.add(if quoting.has_place { enclosed(:quotes, place) } else { place })
    text.add(notes_text(owner.place_notes))
  }

  if date_prose.dates_text(owner.acquired, owner.released) is some(dates) { text.add(", {dates}") }
  text.add(notes_text(owner.notes))
  text.add(match owner.then {
    :direct => "; "
    :possible_gap => ". "
    :end => if text.ends_with(".") { "" } else { "." }
  })

  text
}

pub fn reads_as(paragraph: Str, owners: [Owner]) -> Bool {
  timeline = reader.read_paragraph(paragraph) catch _ { return false }
  timeline.owners == owners
}

// A neighbor for trying an entry out. Being unquoted, it's as easy to run into as any real one.
const stand_in: Phrase = "Ann Lee"

// Returns true if `entry` is read as `owner`, and stays apart from the entries around it.
fn is_safe(entry: Str, owner: Owner, follows_gap: Bool) -> Bool {
  var paragraph = "", owners = List<Owner>()
  if follows_gap {
    paragraph.add("{stand_in}. ")
    owners.push(Owner { name: stand_in, then: :possible_gap })
  }

  paragraph.add(entry)
  owners.push(owner)
  if owner.then != :end {
    paragraph.add("{stand_in}.")
    owners.push(Owner { name: stand_in, then: :end })
  }

  reads_as(paragraph, owners)
}

// The reader is asked what needs quotes, so that its rules aren't kept in two places.
fn best_entry(owner: Owner, follows_gap: Bool) -> Text {
  for quoting in [Quoting.neither, :just_name, :just_place] {
    entry = entry_text(owner, quoting)
    if is_safe(entry, owner, follows_gap) { return entry }
  }

  entry_text(owner, :both)
}

fn lightly_quoted(owners: [Owner]) -> Text {
  var paragraph = "", follows_gap = false
  for owner in owners {
    paragraph.add(best_entry(owner, follows_gap))
    follows_gap = owner.then == :possible_gap
  }

  paragraph
}

fn fully_quoted(owners: [Owner]) -> Text {
  claim result == paragraph_bytes(owners)

  var paragraph = ""
  for at, owner in owners {
    invariant paragraph.bytes + paragraph_bytes(owners[at..]) == paragraph_bytes(owners)

    paragraph.add(entry_text(owner, :both))
  }

  paragraph
}

pub fn write_paragraph(timeline: Timeline) -> Text {
  claim result == paragraph_bytes(timeline.owners) or reads_as(result, timeline.owners)
  claim never panics
  claim terminates

  // Entries were only tried beside a stand-in. No real neighbor is known to do worse, but if one
  // did, quotes around everything are proved to work.
  paragraph = lightly_quoted(timeline.owners)
  if reads_as(paragraph, timeline.owners) { paragraph } else { fully_quoted(timeline.owners) }
}

// Every timeline is written as prose that's read back the same.
pub fn reads_back(timeline: Timeline) -> Bool {
  claim succeeds and result

  reader.read_paragraph(write_paragraph(timeline)) == timeline
}
