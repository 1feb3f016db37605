import random
import ./dates { Date }
import ./drawing
import ./prose_model

fn rewritten(paragraph: Str) -> Text { write_paragraph(reader.read_paragraph(paragraph)) }

test "prose in the standard form is written as it was, with no more quotes than it needs" {
  paragraph = each(
    "Mrs. J. P. Morgan (1842-1924), Paris, France (?), c. 1901–1910? (lot 4; p. 12) (gift); Bob.",
    "Ann Lee. Knoedler & Co.; John D. Rockefeller, Jr., by 1950. Museum, Washington, D.C.",
    `Charles I, 1640; "Charles I". "Knoedler & Co.". Ann Lee. "van Gogh"; van Gogh; "Madame B.".`,
    `"Ann Lee, Rome", Rome; Bob, "1901"; "A;B", "by the sea"; Cy, "Jr.".`,
    `"Ann \"Nan\" \\ Lee" (1\) first) (a (b) "c").`,
    `Charles I, London. Ann Lee, "Washington, D.C.". "Acme Co".`,
    `Ann Lee. "van Gogh", Paris (a), 1890. "& Sons", 1901. "Ltd. Editions" (b).`,
    `"Ann [1]", "[2] Rome" (gift[3]) ([4]).`,
  )
  expect rewritten(paragraph) == paragraph
}

test "other prose is put in the standard form" {
  expect rewritten("\"Ann Lee\" ,Rome,from ca.1901 until 1910(gift) ;\nBob.")
    == "Ann Lee, Rome, c. 1901–1910 (gift); Bob."
}

test "the check refuses prose that says something else" {
  owners = reader.read_paragraph("Ann Lee, 1901?; Bob.").owners
  expect not reads_as(
    each("Ann Lee, 1901; Bob.", "Ann Lee, 1901?. Bob.", "Ann Lee, 1901?.", ""),
    owners,
  )
}

// Everything that has a meaning in the convention, to build awkward names from.
const scraps: List<Text> = """
  Lee Ann van J J. I. X D.C. Mrs. St. Co. Co Jr. Ltd. Ph.D. Mfg. & and , . ; ( ) " \\ - ? [ é 王
  1901 March by until from c. \u{feff} [1]
  """.words()
  .map(word => "{word}")

data Scrap { choice: u8, is_spaced: Bool }
data Wording { first: u8, rest: List<Scrap> }

fn Wording.phrase(self) -> Phrase {
  var text = scraps[Int(@first) % scraps.size]
  for scrap in @rest {
    if scrap.is_spaced { text.add(" ") }
    text.add(scraps[Int(scrap.choice) % scraps.size])
  }

  text
}

data Draft {
  name: Wording,
  name_notes: List<Wording>,
  place: Wording?,
  place_notes: List<Wording>,
  acquired: Date?,
  released: Date?,
  notes: List<Wording>,
}

fn phrases_if(is_allowed: Bool, wordings: [Wording]) -> List<Phrase> {
  if is_allowed { wordings.map(wording => wording.phrase()) } else { [] }
}

fn Draft.owner(self, then: Then) -> Owner {
  has_place = @place is not none
  has_dates = @acquired is not none or @released is not none
  Owner {
    name: @name.phrase(),
    name_notes: phrases_if(has_place or has_dates, @name_notes),
    place: @place.map(wording => wording.phrase()),
    place_notes: phrases_if(has_place and has_dates, @place_notes),
    acquired: @acquired,
    released: if dates.runs_backward(@acquired, @released) { none } else { @released },
    notes: phrases_if(true, @notes),
    then,
  }
}

// The writer asks the reader what needs quotes, so the model has to agree with both.
fn expect_round_trip(timeline: Timeline) {
  paragraph = write_paragraph(timeline)
  expect reader.read_paragraph(paragraph) == timeline
  expect prose_model.owners_in(paragraph) == timeline.owners

  // The last resort is never needed, and it too means what it should.
  expect paragraph == lightly_quoted(timeline.owners)
  expect prose_model.owners_in(fully_quoted(timeline.owners)) == timeline.owners
  expect timelines.from_json(timelines.to_json([timeline])) == [timeline]
}

test "any timeline reads back the same" (earlier: List<(Draft, Bool)>, last: Draft) {
  owners =
    earlier.map(((draft, has_gap)) => draft.owner(if has_gap { :possible_gap } else { :direct }))
  expect_round_trip(Timeline { owners: owners + [last.owner(:end)] })
}

test "whatever is read from drawn text can be written" (seed: Int) {
  var rng = random.new(seed)
  for _ in 0..50 {
    text = drawing.draw_paragraph(edit rng).join("")
    expect_round_trip(reader.read_paragraph(text) catch _ { continue })
  }
}

test "any text can be a name, a place or a note" (phrase: Phrase) {
  expect_round_trip(Timeline {
    owners: [Owner { name: phrase, place: phrase, notes: [phrase], then: :end }],
  })
}

test "a character that can't be seen is still text" {
  unseen: Phrase = each("\u{feff}", "\u{a0}", "\u{3000}")
  expect_round_trip(Timeline { owners: [Owner { name: unseen, notes: [unseen], then: :end }] })
}

// Entries are tried out beside a stand-in, so this checks that real neighbors do no worse.
test "every pair of awkward words survives on each side of a gap" {
  set_time_limit(120s)
  before = each("", "Ann ")
  after = each("", " Lee")
  for ending in scraps {
    for opening in scraps {
      first: Phrase = before + ending
      next = Owner { name: opening + after, then: :end }
      expect_round_trip(Timeline { owners: [Owner { name: first, then: :possible_gap }, next] })
      expect_round_trip(Timeline {
        owners: [Owner { name: "Bob", place: first, then: :possible_gap }, next],
      })
    }
  }
}
