// Footnote marks, such as [1], which are dropped from a paragraph before it's read.
import unicode
import ./enclosures { Enclosure, enclosed_bytes }
import ./mistakes { Mistake }
import ./spacing
import ./wording { is_prose }

part footnote_proofs

const indent = ascii_set(" \t")

// Returns the size of the mark that `rest` begins with.
fn mark_size(rest: [u8]) -> Size? {
  claim if result is some(size) { size <= rest.size and is_mark(rest[..size]) }
  claim (result is not none) == is_mark_next(rest)

  match rest {
    ['[', '1'..='9', ']', ..] => 3
    ['[', '1'..='9', '0'..='9', ']', ..] => 4
    else => none
  }
}

// Returns how far on from the start of `rest` the next mark could be. What looks like one in quotes
// or a note is text, or a timeline that has such text couldn't be written.
fn step_size(rest: [u8]) -> Size {
  require rest.size > 0
  claim result == next_step(rest)

  enclosure: Enclosure = match rest[0] {
    '"' => :quotes
    '(' => :parentheses
    else => return 1
  }

  // The reader will stop at a faulty one and report it, so nothing after it matters.
  (_, size) = enclosure.read(rest, 0) catch _ { return rest.size }
  size
}

// The bytes to drop for one mark, which take in the spaces and tabs just before it.
pub data Cut { start: Size, end: Size }

fn cut_for(paragraph: Str, at: Size, end: Size) -> Cut {
  proved require at <= end <= paragraph.size and is_mark(paragraph.bytes[at..end])
  claim if succeeds { is_cut(paragraph, result) and result.end == end }

  before = paragraph[..at].trim_end_chars(indent)
  if before.is_empty() or before.ends_with("\n") {
    fail Mistake { at, problem: :footnote_begins_line }
  }

  if paragraph.decode_char(end) is some((c, _)) and (unicode.is_letter(c) or unicode.is_digit(c)) {
    fail Mistake { at, problem: :footnote_runs_on }
  }

  Cut { start: before.size, end }
}

// Refuses a list such as [1],[2] or [1]-[3], whose punctuation would be left behind and read as
// part of the record. `end` is just past a mark.
fn refuse_list(paragraph: [u8], end: Size) {
  require end <= paragraph.size
  claim if fails Mistake(mistake) { mistake.at <= paragraph.size }

  at = paragraph.skip(end, spacing.blank)
  some((',' | '-' | '–' | '/' | '&', size)) = paragraph.decode_char(at) else return
  next = paragraph.skip(at + size, spacing.blank)
  if mark_size(paragraph[next..]) is not none { fail Mistake { at, problem: :footnote_list } }
}

// Returns a cut for each mark, in order. `paragraph` has to begin at the start of a line.
pub fn find_cuts(paragraph: Str) -> List<Cut> {
  claim never panics
  claim terminates
  claim if succeeds { are_cuts(paragraph, result) }
  claim if is_unmarked(paragraph) { succeeds and result.is_empty() }

  // Most paragraphs have no brackets, and needn't have their quotes and notes read twice.
  if not paragraph.has('[') { return [] }

  var cuts = List<Cut>(), at = 0
  while at < paragraph.size {
    decreases paragraph.size - at
    invariant 0 <= at <= paragraph.size and are_cuts(paragraph, cuts)
    invariant if cuts.last() is some(cut) { cut.end <= at }
    invariant if is_unmarked(paragraph) { cuts.is_empty() and is_unmarked(paragraph.bytes[at..]) }

    if mark_size(paragraph.bytes[at..]) is some(size) {
      cuts.push(cut_for(paragraph, at, at + size))
      at += size
      refuse_list(paragraph, at)
    } else {
      at += step_size(paragraph.bytes[at..])
    }
  }

  cuts
}

pub fn without(paragraph: Str, cuts: [Cut]) -> Text {
  proved require are_cuts(paragraph, cuts)
  claim never panics
  claim if is_prose(paragraph) { is_prose(result) }
  claim result.size == paragraph.size - size_of(cuts)

  // No period, semicolon, letter or line break is lost, added or moved past another.
  claim substance(result) == substance(paragraph)

  var text = "", from = 0
  for cut in cuts {
    invariant if is_prose(paragraph) { is_prose(text) }
    invariant substance(text) == substance(paragraph.bytes[..from])

    text.add(paragraph[from..cut.start])
    from = cut.end
  }

  text.add(paragraph[from..])
  text
}

// Turns an offset into the text without its marks into one into the paragraph. Where a mark was
// dropped, that's just after it.
pub fn offset_before_cuts(offset: Size, cuts: [Cut]) -> Size {
  proved require every cut in cuts { cut.start <= cut.end }
  proved require offset + size_of(cuts) <= Size.largest()
  claim never panics
  claim result <= offset + size_of(cuts)

  var at = offset
  for index, cut in cuts {
    invariant at <= offset + size_of(cuts[..index])

    if cut.start <= at { at += cut.end - cut.start }
  }

  at
}

// Returns a note's text with its marks set aside. None is misplaced there, and every space stays.
pub fn note_without_marks(note: [u8]) -> List<u8> {
  claim never panics
  claim terminates

  var kept = List<u8>(), at = 0
  while at < note.size {
    decreases note.size - at

    if mark_size(note[at..]) is some(size) {
      at += size
    } else {
      kept.push(note[at])
      at += 1
    }
  }

  kept
}
