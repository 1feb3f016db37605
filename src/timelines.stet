// Ownership timelines. These types hold only what prose can say, so every timeline can be written.
import json { Json }
import ./dates { Date }
import ./wording { Phrase }

// What came after an owner: a semicolon, a period, or the end of the record.
pub type Then = direct | possible_gap | end

// A note stays beside the part that it follows, since "(?)" or "(1850-1920)" would mean something
// else in another spot. Those after the last part are always in `notes`.
pub data Owner {
  name: Phrase,
  name_notes: List<Phrase> = [],
  place: Phrase? = none,
  place_notes: List<Phrase> = [],
  acquired: Date? = none,
  released: Date? = none,
  notes: List<Phrase> = [],
  then: Then,
}
  where name_notes.is_empty() or place is not none or acquired is not none or released is not none,
    "can only have name_notes with a place or a date, so use notes",
    place_notes.is_empty()
      or (place is not none and (acquired is not none or released is not none)),
    "can only have place_notes with a place and a date, so use notes",
    not dates.runs_backward(acquired, released), "has a released date before its acquired date"

fn ends_once(owners: [Owner]) -> Bool {
  claim result
    == (owners.size > 0
      and every at, owner in owners { (owner.then == :end) == (at == owners.size - 1) })

  owners.last()?.then == :end and owners.count(owner => owner.then == :end) == 1
}

pub type Owners = List<Owner>
  where ends_once(it), `must finish with an owner whose "then" is "end", and have no other`

pub data Timeline { owners: Owners }

pub Owner is Json { omits_defaults = true }
pub Timeline is Json

// Returns all that `parse` prints.
pub fn to_json(timelines: List<Timeline>) -> Text {
  // Nothing is lost, whether it's read by `write` or by a reader that skips unknown fields.
  claim from_json(result) == timelines
  claim json.try_decode<List<Timeline>>(result) == timelines

  var text = json.pretty(json.encode(timelines))
  text.add("\n")

  // `from_json` would refuse one. `encode` is proved to write none, but `pretty` doesn't say so.
  if json.has_lone_surrogate(text) { panic("indenting doesn't split a surrogate pair") }
  text
}

// An unknown field is refused, or a misspelled "uncertain" would make a date certain.
pub fn from_json(source: Str) -> List<Timeline> { json.decode_strict<List<Timeline>>(source) }
