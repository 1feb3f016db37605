// Says what may be dropped from a paragraph, and which text has nothing to drop.
part of footnotes

spec fn is_mark(text: [u8]) -> Bool {
  3 <= text.size <= 4
    and text[0] == '['
    and text[text.size - 1] == ']'
    and text[1] != '0'
    and every at in 1..text.size - 1 { '0' <= text[at] <= '9' }
}

spec fn is_mark_next(rest: [u8]) -> Bool {
  (rest.size >= 3 and is_mark(rest[..3])) or (rest.size >= 4 and is_mark(rest[..4]))
}

// Whether `cut` holds spaces and tabs, then one mark, and nothing else.
spec fn is_cut(paragraph: [u8], cut: Cut) -> Bool {
  cut.start + 3 <= cut.end <= paragraph.size and {
    mark = if paragraph[cut.end - 3] == '[' { cut.end - 3 } else { cut.end - 4 }
    cut.start <= mark
      and is_mark(paragraph[mark..cut.end])
      and every at in cut.start..mark { paragraph[at] is ' ' | '\t' }
  }
}

pub spec fn are_cuts(paragraph: [u8], cuts: [Cut]) -> Bool {
  (every cut in cuts { is_cut(paragraph, cut) })
    and every at in 1..cuts.size { cuts[at - 1].end <= cuts[at].start }
}

pub spec fn size_of(cuts: [Cut]) -> Int { cuts.sum(cut => cut.end - cut.start) }

// The bytes of a kind that no cut has in it.
spec fn substance(text: [u8]) -> [u8] {
  text.filter(byte => byte is not ' ' | '\t' | '[' | ']' | '0'..='9')
}

// Text that opens no quotes, note or mark.
pub spec fn is_plain(text: [u8]) -> Bool {
  every byte in text { byte is not '"' | '(' | '[' }
}

spec fn next_step(rest: [u8]) -> Int {
  require rest.size > 0
  claim 1 <= result <= rest.size

  match rest[0] {
    '"' => enclosures.extent(:quotes, rest)
    '(' => enclosures.extent(:parentheses, rest)
    else => 1
  }
}

// Whether there's no mark in `rest`, outside its quotes and notes.
pub spec fn is_unmarked(rest: [u8]) -> Bool {
  rest.is_empty() or (not is_mark_next(rest) and is_unmarked(rest[next_step(rest)..]))
}

// Whether `text` has no mark, and closes all that it opens, so that `later` is read as it is alone.
pub spec fn is_passed_over(text: [u8], later: [u8]) -> Bool {
  is_unmarked(text + later) == is_unmarked(later)
}

pub proof fn plain_is_passed_over(text: [u8], later: [u8]) {
  require is_plain(text)
  claim is_passed_over(text, later)

  if text.size > 0 { plain_is_passed_over(text[1..], later) }
}

pub proof fn enclosed_is_passed_over(enclosure: Enclosure, content: [u8], later: [u8]) {
  claim is_passed_over(enclosed_bytes(enclosure, content), later)

  enclosures.extent_of_enclosed(enclosure, content, later)
}
